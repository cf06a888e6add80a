// What follows from being the same flow, for the laws in proved.stet. None of this is compiled.

part of wiring

// The partners of just the steps.
spec fn Diagram.of_steps(self, partners: [Size]) -> [Size?] {
  require partners.size == @boxes.size

  range_list(0, @boxes.size).map(at => if @boxes[at].is_step() { some(partners[at]) } else { none })
}

// Partners' wires lead back through partners, so their origins are partners too.
proof fn Diagram.keeps_origins(
  self,
  other: Diagram<Label, Type>,
  partners: [Size],
  ours: Source,
  theirs: Source,
) {
  require @renumbers_to(other, partners), same_ends([ours], [theirs], partners)
  claim same_ends([@origin(ours)], [other.origin(theirs)], partners)
  decreases rank(ours)

  if ours is :output(from) and theirs is :output(to) and @boxes[from.box].kind is :duplicate {
    @keeps_origins(other, partners, @boxes[from.box].sources[0], other.boxes[to.box].sources[0])
  }
}

proof fn Diagram.keeps_all_origins(
  self,
  other: Diagram<Label, Type>,
  partners: [Size],
  ours: [Source],
  theirs: [Source],
) {
  require @renumbers_to(other, partners), same_ends(ours, theirs, partners)
  require every source in ours { is_source(@inputs.size, @boxes, source) }
  claim @same_origins(ours, other, theirs, @of_steps(partners))

  prove every port, source in ours {
    match @origin(source) {
      :input(input) => other.origin(theirs[port]) == :input(input)
      :output(from) => other.origin(theirs[port]) is :output(to)
        and partners.get(from.box) == to.box
        and from.port == to.port
    }
  } by {
    @keeps_origins(other, partners, source, theirs[port])
  }
}

internal proof fn Diagram.renumbering_pairs_steps(
  self,
  other: Diagram<Label, Type>,
  partners: [Size],
) {
  spec matching = @of_steps(partners)

  require @renumbers_to(other, partners)

  claim @pairs_steps_with(other, matching)

  @keeps_all_origins(other, partners, @sources, other.sources)
  prove every at, box in @boxes {
    @same_origins(box.sources, other, other.boxes[partners[at]].sources, matching)
  }

  pigeonhole_in_range(partners, partner => partner, 0, partners.size)
}

// Each of the first `count` boxes is in the same flow stage as its partner, if it has one.
internal proof fn Diagram.partners_share_stages(
  self,
  other: Diagram<Label, Type>,
  matching: [Size?],
  count: Int,
) {
  spec ours = @stages_by_origin()
  spec theirs = other.stages_by_origin()

  require @pairs_steps_with(other, matching), 0 <= count <= @boxes.size

  claim every at in 0..count {
    if matching[at] is some(partner) { ours[at] == theirs[partner] }
  }

  decreases count

  if count == 0 { return }
  @partners_share_stages(other, matching, count - 1)
}
