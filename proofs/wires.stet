// What follows from each source having one destination, for any proof that needs it. None of this
// is compiled.

part of wiring

// The sources of all the input ports of some boxes.
spec fn box_sources<Label: Equal + Copy + Owned, Type: Equal + Copy + Owned>(
  boxes: [PlacedBox<Label, Type>],
) -> [Source] {
  claim every source: Source { result.count_of(source) == wires_from(boxes, source) }

  last = boxes.last() else return []
  box_sources(boxes[..boxes.size - 1]) + last.sources
}

// No two destinations share a source.
internal proof fn Diagram.has_no_shared_sources(self) {
  claim every a in 0..@boxes.size + 1 {
    every b in 0..@boxes.size + 1 {
      every a_port, source in @sources_at(a) {
        every b_port, other in @sources_at(b) {
          if source == other { a == b and a_port == b_port }
        }
      }
    }
  }
}

// No source is left unwired.
internal proof fn Diagram.has_a_destination(self, source: Source) {
  require is_source(@inputs.size, @boxes, source)
  claim any node in 0..@boxes.size + 1 { @sources_at(node).has(source) }
}
