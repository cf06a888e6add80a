// Comparing by `==`. This says what it means for diagrams to be equal, and equality/ finds out.

part of wiring

// Diagrams are equal if they make the same connections, whatever the order of their `boxes`.
pub Diagram<Label, Type> is Equal {
  fn equals(self, other: Self) -> Bool {
    claim result == @connects_as(other)
    claim if @is_written_as(other) { result }  // `is_written_as` says why this is needed too.

    @matching(other) is not none
  }
}

// For each of `boxes`, the position of the box that plays its part in `other`. This is none if the
// diagrams aren't equal.
pub fn Diagram.matching(self, other: Diagram<Label, Type>) -> List<Size>? {
  claim if result is some(partners) {
    @inputs == other.inputs and @outputs == other.outputs and @renumbers_to(other, partners)
  }

  claim if @connects_as(other) { result is not none }
  claim never panics except [graph.starts_of]
  claim terminates
  claim if @is_written_as(other) { result is not none }

  if not @has_same_ports(other) { return none }
  if @boxes.size != other.boxes.size { return none }

  // Diagrams that are written alike are renumbered by leaving each box where it is.
  spec in_order = range_list(0, @boxes.size).map(at => Size(at))
  prove if @is_written_as(other) { @renumbers_to(other, in_order) }

  // A label may hold a diagram, so comparing a pair of boxes here as well as in `pair_boxes`
  // would double the time for each level of nesting.
  pairing.pair_boxes(self, other)
}

// The diagrams have the same ports, and make the same connections between the same boxes.
spec fn Diagram.connects_as(self, other: Diagram<Label, Type>) -> Bool {
  @inputs == other.inputs
    and @outputs == other.outputs
    and any partners: List<Size> { @renumbers_to(other, partners) }
}

// Each box has a partner of its own in `other`, which is declared and wired as it is, and no box
// there is left over. The outputs are wired in the same way too.
internal spec fn Diagram.renumbers_to(self, other: Diagram<Label, Type>, partners: [Size]) -> Bool {
  partners.size == @boxes.size
    and has_each_once(partners, other.boxes.size)
    and same_ends(@sources, other.sources, partners)
    and every at, box in @boxes {
      partner = other.boxes[partners[at]]
      box.kind == partner.kind
        and box.inputs == partner.inputs
        and box.outputs == partner.outputs
        and same_ends(box.sources, partner.sources, partners)
    }
}

// The diagrams have the same boxes and wires in the same order.
//
// That implies `connects_as`, but the claims about it have to stay. To use `connects_as`, a proof
// has to come up with a renumbering, which Stet doesn't find by itself and an importer can't name.
// Without them, regrouping isn't proved to keep equality, in proved.stet or in an importer.
//
// With `@boxes == other.boxes` here, Stet can't prove any claim of a function that compares
// diagrams whose labels hold diagrams.
spec fn Diagram.is_written_as(self, other: Diagram<Label, Type>) -> Bool {
  @inputs == other.inputs
    and @outputs == other.outputs
    and @sources == other.sources
    and @boxes.size == other.boxes.size
    and every at, box in @boxes { box == other.boxes[at] }
}
