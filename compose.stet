// Chaining and stacking. Both add to the diagram on the left, so `flow = flow.then(step)` takes
// time for the step alone.

part of wiring

// The first port at which two lists of types differ. A type is none if its list has no such port.
pub data Mismatch<Type: Equal + Copy + Owned> { port: Size, given: Type?, wanted: Type? }

Mismatch<Type: Shown> is Shown {
  fn text(self) -> Text {
    given = if @given is some(wire) { "{wire}" } else { "no wire" }
    wanted = if @wanted is some(wire) { "{wire}" } else { "no wire" }
    "port {@port} has {given} where {wanted} is wanted"
  }
}

// Joins this diagram's outputs to the inputs of `next`. A Mismatch's `given` is the output's type,
// and its `wanted` is the input's.
pub fn Diagram.then(take self, next: Diagram<Label, Type>) -> Diagram<Label, Type>
    fails Mismatch<Type> {
  claim fails == (old @outputs != next.inputs)
  claim if fails mismatch { is_first_mismatch(mismatch, old @outputs, next.inputs) }
  claim if succeeds { result.is_chain_of(old self, next) }

  if first_mismatch(@outputs, next.inputs) is some(mismatch) { fail mismatch }

  // The types match across the join. Int and Text don't need this step, but an importer's may.
  prove every port, wire in @outputs { is_same_type(wire, next.inputs[port]) }
  @sources = attach(edit @boxes, next, @sources)
  @outputs = next.outputs
  self
}

// Stacks `below` under this diagram, with no wire between them. Its ports come after this one's.
pub fn Diagram.beside(take self, below: Diagram<Label, Type>) -> Diagram<Label, Type> {
  claim result.is_stack_of(old self, below)

  feeds = input_sources(@inputs.size, below.inputs.size)
  @sources += attach(edit @boxes, below, feeds)
  @inputs += below.inputs
  @outputs += below.outputs
  self
}

fn first_mismatch<Type: Equal + Copy + Owned>(given: [Type], wanted: [Type]) -> Mismatch<Type>? {
  claim (result is none) == are_equal_types(given, wanted)
  claim if result is some(mismatch) { is_first_mismatch(mismatch, given, wanted) }

  for port in 0..max(given.size, wanted.size) {
    if port >= given.size or port >= wanted.size or not types_match(given[port], wanted[port]) {
      return Mismatch { port, given: given.get(port), wanted: wanted.get(port) }
    }
  }

  none
}

// This is a function so that `is_equal_type` can ask whether it returns.
fn types_match<Type: Equal + Copy + Owned>(a: Type, b: Type) -> Bool { a == b }

// Adds the boxes of `part` after `boxes`, with `feeds` wired to its inputs, and returns where its
// outputs then start. Every way of combining diagrams goes through here.
fn attach<Label: Equal + Copy + Owned, Type: Equal + Copy + Owned>(
  edit boxes: List<PlacedBox<Label, Type>>,
  part: Diagram<Label, Type>,
  feeds: [Source],
) -> List<Source> {
  proved require feeds.size == part.inputs.size
  claim is_attached(old boxes, part.boxes, feeds, boxes)
  claim all_become(part.sources, feeds, old boxes.size, result)

  // Each feed and each new output gets one more destination, counting the result as destinations.
  claim every source: Source {
    wires_from(boxes, source) + result.count_of(source) - wires_from(old boxes, source)
      == feeds.count_of(source)
        + Int(is_source(0, boxes, source) and not is_source(0, old boxes, source))
  } by {
    attaching_keeps_wires(old boxes, part, feeds, boxes, result, source)
  }

  offset = boxes.size
  for box in part.boxes {
    sources = box.sources.map(source => attached(source, feeds, offset))
    boxes.push(PlacedBox { ..box, sources })
  }

  part.sources.map(source => attached(source, feeds, offset))
}

// What a source of a part becomes when the part is attached after `offset` boxes.
fn attached(source: Source, feeds: [Source], offset: Size) -> Source {
  match source {
    :input(port) => feeds[port]
    :output(from) => :output(BoxPort { box: offset + from.box, port: from.port })
  }
}

// The lists agree before the port and differ at it, and the Mismatch says what each has there.
spec fn is_first_mismatch<Type: Equal + Copy + Owned>(
  mismatch: Mismatch<Type>,
  given: [Type],
  wanted: [Type],
) -> Bool {
  port = mismatch.port
  port <= given.size
    and port <= wanted.size
    and (every i in 0..port { is_equal_type(given[i], wanted[i]) })
    and (if port < given.size and port < wanted.size {
      not is_equal_type(given[port], wanted[port])
    } else {
      given.size != wanted.size
    })
    and identical(mismatch.given, given.get(port))
    and identical(mismatch.wanted, wanted.get(port))
}
