// Comparing diagrams. search.stet proposes which box is which, and `is_matching` has the last word.

part of wiring

// Diagrams are equal if they make the same connections, whatever the order of their `boxes`.
pub Diagram<Label, Type> is Equal {
  fn equals(self, other: Self) -> Bool {
    claim result == @connects_as(other)
    claim if @is_written_as(other) { result }

    @matching(other) is not none
  }
}

// For each of `boxes`, the position of the box that plays its part in `other`. This is none if the
// diagrams aren't equal.
pub fn Diagram.matching(self, other: Diagram<Label, Type>) -> List<Size>? {
  claim if result is some(partners) {
    @inputs == other.inputs and @outputs == other.outputs and @renumbers_to(other, partners)
  }

  claim if @connects_as(other) { result is not none }
  claim never panics except [search.starts_of]
  claim terminates
  claim if @is_written_as(other) { result is not none }

  if @inputs != other.inputs or @outputs != other.outputs { return none }
  if @boxes.size != other.boxes.size { return none }

  // Regrouping keeps the boxes in order, so it needs no search.
  in_order = List.filled_by(@boxes.size, at => Size(at))
  if @is_matching(other, in_order) { return in_order }

  partners = try search.find_partners(self, other)
  if not @is_matching(other, partners) { panic("the search pairs only boxes that match") }
  partners
}

// Whether renumbering the boxes by `partners` gives the boxes and wires of `other`.
fn Diagram.is_matching(self, other: Diagram<Label, Type>, partners: [Size]) -> Bool {
  claim result == @renumbers_to(other, partners)

  if partners.size != @boxes.size or not is_reordering(partners, other.boxes.size) { return false }

  for at, box in @boxes {
    partner = other.boxes[partners[at]]
    if not box.is_like(partner) or not are_renumbered(box.sources, partner.sources, partners) {
      return false
    }
  }

  are_renumbered(@sources, other.sources, partners)
}

// Whether `positions` has each number below `count` exactly once.
fn is_reordering(positions: [Size], count: Size) -> Bool {
  claim result == has_each_once(positions, count)

  if positions.size != count { return false }

  var is_seen = List.filled(count, false)
  for position in positions {
    if position >= count or is_seen[position] { return false }
    is_seen[position] = true
  }

  true
}

// Whether two boxes were declared in the same way, however they're wired.
internal fn PlacedBox.is_like(self, other: PlacedBox<Label, Type>) -> Bool {
  @kind == other.kind and @inputs == other.inputs and @outputs == other.outputs
}

fn are_renumbered(ours: [Source], theirs: [Source], partners: [Size]) -> Bool {
  claim result == same_ends(ours, theirs, partners)

  if ours.size != theirs.size { return false }

  for port, source in ours {
    renumbered: Source = match source {
      :input(_) => source
      :output(from) => :output(BoxPort { ..from, box: partners[from.box] })
    }

    if renumbered != theirs[port] { return false }
  }

  true
}

// The diagrams have the same ports, and make the same connections between the same boxes.
spec fn Diagram.connects_as(self, other: Diagram<Label, Type>) -> Bool {
  @inputs == other.inputs
    and @outputs == other.outputs
    and any partners: List<Size> { @renumbers_to(other, partners) }
}

// Each box has a partner of its own in `other`, which is declared and wired as it is, and no box
// there is left over. The outputs are wired in the same way too.
internal spec fn Diagram.renumbers_to(self, other: Diagram<Label, Type>, partners: [Size]) -> Bool {
  partners.size == @boxes.size
    and has_each_once(partners, other.boxes.size)
    and same_ends(@sources, other.sources, partners)
    and every at, box in @boxes {
      partner = other.boxes[partners[at]]
      box.kind == partner.kind
        and box.inputs == partner.inputs
        and box.outputs == partner.outputs
        and same_ends(box.sources, partner.sources, partners)
    }
}

spec fn has_each_once(positions: [Size], count: Int) -> Bool {
  positions.size == count and every j, position in positions {
    position < count and every i in 0..j { positions[i] != position }
  }
}

internal spec fn same_ends(ours: [Source], theirs: [Source], partners: [Size]) -> Bool {
  ours.size == theirs.size and every port, source in ours {
    match source {
      :input(_) => theirs[port] == source
      :output(from) =>
        theirs[port] is :output(to) and partners.get(from.box) == to.box and from.port == to.port
    }
  }
}

// The diagrams have the same boxes and wires in the same order.
spec fn Diagram.is_written_as(self, other: Diagram<Label, Type>) -> Bool {
  @inputs == other.inputs
    and @outputs == other.outputs
    and @boxes == other.boxes
    and @sources == other.sources
}
