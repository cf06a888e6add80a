// What holds of a routing while it's being made. None of this is compiled.

part of wiring

// Each input has a place where it's listed, or none if it isn't.
spec fn are_places_in(ports: [Int], places: [Size?]) -> Bool {
  every input, place in places {
    if place is some(at) { ports.get(at) == input } else { not ports.has(input) }
  }
}

// The source is that input, or an output of a box that copies it.
spec fn leads_from(input: Int, copied: [Size], source: Source) -> Bool {
  match source {
    :input(port) => port == input
    :output(from) => from.box < copied.size and from.port < 2 and copied[from.box] == input
  }
}

// Each of the first boxes copies the input that's listed for it in `copied`.
spec fn are_copies<Label: Equal + Copy + Owned, Type: Equal + Copy + Owned>(
  types: [Type],
  boxes: [PlacedBox<Label, Type>],
  copied: [Size],
) -> Bool {
  copied.size <= boxes.size and every at, input in copied {
    box = boxes[at]
    input < types.size
      and box.kind is :duplicate
      and identical(box.inputs, [types[input]])
      and identical(box.outputs, [types[input], types[input]])
      and box.sources.size == 1
      and rank(box.sources[0]) <= at
      and leads_from(input, copied, box.sources[0])
  }
}

// Each box from `first` on discards a wire of its type.
spec fn are_discards<Label: Equal + Copy + Owned, Type: Equal + Copy + Owned>(
  types: [Type],
  boxes: [PlacedBox<Label, Type>],
  first: Size,
) -> Bool {
  every at in first..boxes.size {
    box = boxes[at]
    box.kind is :discard
      and has_its_ports(box.kind, box.inputs, box.outputs)
      and are_sources_of(types, boxes, at, box.sources, box.inputs)
  }
}

// Each output of a box has one destination. So has each input that has a place, or is among the
// first `ended`, and nothing else has any.
spec fn are_wired_once<Label: Equal + Copy + Owned, Type: Equal + Copy + Owned>(
  boxes: [PlacedBox<Label, Type>],
  sources: [Source],
  places: [Size?],
  ended: Int,
) -> Bool {
  every source: Source {
    is_wired = match source {
      :input(port) => port < places.size and (port < ended or places[port] is not none)
      :output(_) => is_source(0, boxes, source)
    }

    wires_from(boxes, source) + sources.count_of(source) == Int(is_wired)
  }
}

proof fn Diagram.copies_have_origins(self, copied: [Size], count: Int) {
  require are_copies(@inputs, @boxes, copied), 0 <= count <= copied.size
  claim every at in 0..count { @origin(@boxes[at].sources[0]) == :input(copied[at]) }
  decreases count

  if count > 0 { @copies_have_origins(copied, count - 1) }
}

// With no boxes, each input's one destination is an output.
internal proof fn Diagram.lists_each_input_once(self, ports: [Int]) {
  require @boxes.is_empty(), @sources.size == ports.size
  require every place, source in @sources { source is :input(port) and port == ports[place] }
  claim only_reorders(ports, @inputs.size)

  @has_no_shared_sources()
  prove every port in 0..@inputs.size { ports.has(port) } by { @has_a_destination(:input(port)) }
}
