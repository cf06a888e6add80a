// The words that claims and proofs share, about a diagram's boxes and wires. None of this is
// compiled.

part of wiring

// The source is an input or an output of one of the first `before` boxes, and has the type `wire`.
spec fn carries<Label: Equal + Copy + Owned, Type: Equal + Copy + Owned>(
  inputs: [Type],
  boxes: [PlacedBox<Label, Type>],
  before: Int,
  source: Source,
  wire: Type,
) -> Bool {
  match source {
    :input(port) => port < inputs.size and is_same_type(inputs[port], wire)
    :output(from) => from.box < before
      and from.box < boxes.size
      and from.port < boxes[from.box].outputs.size
      and is_same_type(boxes[from.box].outputs[from.port], wire)
  }
}

// The types are one value, or `==` leads from one to the other. That's just `==` for an Int or a
// Text. But importers prove this for their own types, where a NaN doesn't equal itself, and the
// prover can't always show that a Map's `==` is transitive.
internal spec fn is_same_type<Type: Equal + Copy + Owned>(a: Type, b: Type) -> Bool {
  opaque

  any trail: Trail<Type> { trail.leads(a, b) }
}

spec data Trail<Type: Equal + Copy + Owned> { types: List<Type> }

spec fn Trail.leads(self, from: Type, to: Type) -> Bool {
  @types.size > 0
    and identical(@types[0], from)
    and identical(@types[@types.size - 1], to)
    and every at in 1..@types.size {
      is_equal_type(@types[at - 1], @types[at]) or is_equal_type(@types[at], @types[at - 1])
    }
}

// `a == b` returns true. An importer's `==` may panic or never end, and the prover can't use a fact
// that might not have an answer, so whatever importers have to prove compares types by this.
spec fn is_equal_type<Type: Equal + Copy + Owned>(a: Type, b: Type) -> Bool {
  types_match(a, b) returns _ and types_match(a, b)
}

spec fn are_equal_types<Type: Equal + Copy + Owned>(a: [Type], b: [Type]) -> Bool {
  a.size == b.size and every port, wire in a { is_equal_type(wire, b[port]) }
}

// There's one source for each of `types`, which carries it.
spec fn are_sources_of<Label: Equal + Copy + Owned, Type: Equal + Copy + Owned>(
  inputs: [Type],
  boxes: [PlacedBox<Label, Type>],
  before: Int,
  sources: [Source],
  types: [Type],
) -> Bool {
  sources.size == types.size
    and every port, source in sources { carries(inputs, boxes, before, source, types[port]) }
}

// Each box gets the types that it takes, from the inputs and the boxes before it.
spec fn are_fed<Label: Equal + Copy + Owned, Type: Equal + Copy + Owned>(
  inputs: [Type],
  boxes: [PlacedBox<Label, Type>],
) -> Bool {
  every at, box in boxes { are_sources_of(inputs, boxes, at, box.sources, box.inputs) }
}

spec fn is_source<Label: Equal + Copy + Owned, Type: Equal + Copy + Owned>(
  input_count: Int,
  boxes: [PlacedBox<Label, Type>],
  source: Source,
) -> Bool {
  match source {
    :input(port) => port < input_count
    :output(from) => from.box < boxes.size and from.port < boxes[from.box].outputs.size
  }
}

// How many boxes have to be there before a source is.
spec fn rank(source: Source) -> Int {
  if source is :output(from) { from.box + 1 } else { 0 }
}

// How many of the boxes' input ports are wired to a source.
spec fn wires_from<Label: Equal + Copy + Owned, Type: Equal + Copy + Owned>(
  boxes: [PlacedBox<Label, Type>],
  source: Source,
) -> Int {
  boxes.sum(box => box.sources.count_of(source))
}

// `after` is what `source` becomes when its diagram is attached after `offset` boxes.
spec fn becomes(source: Source, feeds: [Source], offset: Int, after: Source) -> Bool {
  match source {
    :input(port) => port < feeds.size and feeds[port] == after
    :output(from) => after is :output(to) and to.box == offset + from.box and to.port == from.port
  }
}

spec fn all_become(sources: [Source], feeds: [Source], offset: Int, after: [Source]) -> Bool {
  after.size == sources.size
    and every port, source in sources { becomes(source, feeds, offset, after[port]) }
}

// `after` is `before`, followed by the boxes of a part whose inputs are wired to `feeds`.
spec fn is_attached<Label: Equal + Copy + Owned, Type: Equal + Copy + Owned>(
  before: [PlacedBox<Label, Type>],
  part: [PlacedBox<Label, Type>],
  feeds: [Source],
  after: [PlacedBox<Label, Type>],
) -> Bool {
  after.size == before.size + part.size
    and (every at, box in before { identical(after[at], box) })
    and every at in before.size..after.size {
      box = part[at - before.size]
      identical(after[at].kind, box.kind)
        and identical(after[at].inputs, box.inputs)
        and identical(after[at].outputs, box.outputs)
        and all_become(box.sources, feeds, before.size, after[at].sources)
    }
}

// The boxes have the very same kind and port types, however they're wired.
spec fn PlacedBox.is_declared_as(self, other: PlacedBox<Label, Type>) -> Bool {
  identical(@kind, other.kind)
    and identical(@inputs, other.inputs)
    and identical(@outputs, other.outputs)
}

// The diagram is one box, with each port wired to the diagram's own port of the same number.
spec fn Diagram.is_just(self, kind: Kind<Label>, inputs: [Type], outputs: [Type]) -> Bool {
  @boxes is [box]
    and identical(box.kind, kind)
    and identical(box.inputs, inputs)
    and identical(box.outputs, outputs)
    and identical(@inputs, inputs)
    and identical(@outputs, outputs)
    and (every port, source in box.sources { source == :input(port) })
    and every port, source in @sources { source == :output(BoxPort { box: 0, port }) }
}

// There are no boxes, and the inputs of `bottom` lead to the first outputs.
spec fn Diagram.is_crossing_of(self, top: [Type], bottom: [Type]) -> Bool {
  identical(@inputs, top + bottom)
    and identical(@outputs, bottom + top)
    and @boxes.is_empty()
    and every port, source in @sources {
      source is :input(from)
        and from == if port < bottom.size { top.size + port } else { port - bottom.size }
    }
}

// The boxes of `next` follow those of `first`. A wire that left input n of `next` now starts where
// the wire to output n of `first` did, and no other wire changes.
spec fn Diagram.is_chain_of(self, first: Diagram<Label, Type>, next: Diagram<Label, Type>) -> Bool {
  identical(@inputs, first.inputs)
    and identical(@outputs, next.outputs)
    and is_attached(first.boxes, next.boxes, first.sources, @boxes)
    and all_become(next.sources, first.sources, first.boxes.size, @sources)
}

// The wires of `above` don't change, and those of `below` only get new numbers.
spec fn Diagram.is_stack_of(
  self,
  above: Diagram<Label, Type>,
  below: Diagram<Label, Type>,
) -> Bool {
  new_inputs = inputs_from(above.inputs.size, below.inputs.size)
  identical(@inputs, above.inputs + below.inputs)
    and identical(@outputs, above.outputs + below.outputs)
    and is_attached(above.boxes, below.boxes, new_inputs, @boxes)
    and above.sources.is_prefix_of(@sources)
    and all_become(below.sources, new_inputs, above.boxes.size, @sources[above.sources.size..])
}

spec fn inputs_from(first: Int, count: Int) -> [Source] {
  require first >= 0, count >= 0, first + count <= Size.largest()

  range_list(0, count).map(port => Source.input(first + port))
}

// A box that copies has one input and two outputs of its type, and one that discards has just the
// input.
spec fn has_its_ports<Label: Equal + Copy + Owned, Type: Equal + Copy + Owned>(
  kind: Kind<Label>,
  inputs: [Type],
  outputs: [Type],
) -> Bool {
  match kind {
    :labeled(_) => true
    :duplicate => inputs.size == 1 and identical(outputs, inputs + inputs)
    :discard => inputs.size == 1 and outputs.is_empty()
  }
}

// Where the wires to a node start. The nodes are the boxes and then the border, whose arriving
// wires are the diagram's outputs.
internal spec fn Diagram.sources_at(self, node: Int) -> [Source] {
  if 0 <= node < @boxes.size { @boxes[node].sources } else { @sources }
}
