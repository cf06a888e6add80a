// Why boxes can slide past each other, and through a crossing. None of this is compiled.
//
// Either way of writing the diagram has the same runs of boxes, and two of those change places.

part of wiring

// The new positions of four runs of boxes when the middle two change places.
spec fn is_swap(partners: [Size], before: Int, first: Int, second: Int, after: Int) -> Bool {
  partners.size == before + first + second + after
    and every at, partner in partners { partner == swapped(at, before, first, second) }
}

spec fn swapped(at: Int, before: Int, first: Int, second: Int) -> Int {
  if at < before or at >= before + first + second { return at }
  if at < before + first { at + second } else { at - first }
}

spec fn swap_of(before: Size, first: Size, second: Size, after: Size) -> [Size] {
  opaque

  require before + first + second + after <= Size.max_items()
  claim is_swap(result, before, first, second, after)

  range_list(0, before + first + second + after).map(at => Size(swapped(at, before, first, second)))
}

// The box at `at` is declared and wired as its partner is.
spec fn Diagram.renumbers_box(
  self,
  other: Diagram<Label, Type>,
  partners: [Size],
  at: Int,
) -> Bool {
  0 <= at < @boxes.size
    and partners.get(at) is some(partner)
    and partner < other.boxes.size
    and @boxes[at].is_declared_as(other.boxes[partner])
    and same_ends(@boxes[at].sources, other.boxes[partner].sources, partners)
}

// `upper` chains a and b, `lower` chains c and d, `left` stacks a and c, and `right` stacks b and
// d.
internal spec data Square<Label: Equal + Copy + Owned, Type: Equal + Copy + Owned> {
  a: Diagram<Label, Type>,
  b: Diagram<Label, Type>,
  c: Diagram<Label, Type>,
  d: Diagram<Label, Type>,
  upper: Diagram<Label, Type>,
  lower: Diagram<Label, Type>,
  left: Diagram<Label, Type>,
  right: Diagram<Label, Type>,
  stacked_first: Diagram<Label, Type>,
  chained_first: Diagram<Label, Type>,
}

spec fn Square.is_valid(self) -> Bool {
  @a.outputs == @b.inputs
    and @c.outputs == @d.inputs
    and @upper.is_chain_of(@a, @b)
    and @lower.is_chain_of(@c, @d)
    and @left.is_stack_of(@a, @c)
    and @right.is_stack_of(@b, @d)
    and @stacked_first.is_chain_of(@left, @right)
    and @chained_first.is_stack_of(@upper, @lower)
}

spec fn Square.is_renumbered_by(self, partners: [Size]) -> Bool {
  @is_valid() and is_swap(partners, @a.boxes.size, @c.boxes.size, @b.boxes.size, @d.boxes.size)
}

proof fn Square.renumbers_a_box(self, partners: [Size], at: Int) {
  require @is_renumbered_by(partners), 0 <= at < partners.size
  claim @stacked_first.renumbers_box(@chained_first, partners, at)

  in_right = at - @left.boxes.size
  if at < @a.boxes.size {
    prove same_ends(@a.boxes[at].sources, @a.boxes[at].sources, partners)
    prove @stacked_first.renumbers_box(@chained_first, partners, at)
  } else if at < @left.boxes.size {
    prove identical(@lower.boxes[at - @a.boxes.size], @c.boxes[at - @a.boxes.size])
    prove @stacked_first.renumbers_box(@chained_first, partners, at)
  } else if in_right < @b.boxes.size {
    prove identical(@right.boxes[in_right], @b.boxes[in_right])
    prove identical(@chained_first.boxes[partners[at]], @upper.boxes[@a.boxes.size + in_right])
    prove @stacked_first.renumbers_box(@chained_first, partners, at)
  } else {
    in_d = in_right - @b.boxes.size
    @renumbers_wires_of_d(
      partners,
      @d.boxes[in_d].sources,
      @right.boxes[in_right].sources,
      @lower.boxes[@c.boxes.size + in_d].sources,
      @stacked_first.boxes[at].sources,
      @chained_first.boxes[at].sources,
    )
    prove @stacked_first.renumbers_box(@chained_first, partners, at)
  }
}

// Some sources of d, after each of the two steps of each way to attach it.
proof fn Square.renumbers_wires_of_d(
  self,
  partners: [Size],
  sources: [Source],
  in_right: [Source],
  in_lower: [Source],
  ours: [Source],
  theirs: [Source],
) {
  require @is_renumbered_by(partners), every source in sources { rank(source) <= @d.boxes.size }
  require all_become(sources, inputs_from(@b.inputs.size, @d.inputs.size), @b.boxes.size, in_right)
  require all_become(in_right, @left.sources, @left.boxes.size, ours)
  require all_become(sources, @c.sources, @c.boxes.size, in_lower)
  require all_become(
    in_lower,
    inputs_from(@a.inputs.size, @c.inputs.size),
    @upper.boxes.size,
    theirs,
  )
  claim same_ends(ours, theirs, partners)

  prove every port, source in @c.sources {
    becomes(
      source,
      inputs_from(@a.inputs.size, @c.inputs.size),
      @a.boxes.size,
      @left.sources[@a.sources.size + port],
    )
  }
}

internal proof fn Square.commutes(self) {
  require @is_valid(), @stacked_first.boxes.size <= Size.max_items()
  claim @stacked_first.connects_as(@chained_first)

  partners = swap_of(@a.boxes.size, @c.boxes.size, @b.boxes.size, @d.boxes.size)
  prove every at in 0..partners.size {
    @stacked_first.renumbers_box(@chained_first, partners, at)
  } by {
    @renumbers_a_box(partners, at)
  }

  above = @b.sources.size
  prove same_ends(@stacked_first.sources[..above], @chained_first.sources[..above], partners)
  @renumbers_wires_of_d(
    partners,
    @d.sources,
    @right.sources[above..],
    @lower.sources,
    @stacked_first.sources[above..],
    @chained_first.sources[above..],
  )
  prove same_ends(@stacked_first.sources, @chained_first.sources, partners)
  prove @stacked_first.renumbers_to(@chained_first, partners)
}

// `ab` and `ba` stack a and b in each order, and each is joined to a crossing.
internal spec data Slide<Label: Equal + Copy + Owned, Type: Equal + Copy + Owned> {
  a: Diagram<Label, Type>,
  b: Diagram<Label, Type>,
  ab: Diagram<Label, Type>,
  ba: Diagram<Label, Type>,
  inputs_crossed: Diagram<Label, Type>,
  outputs_crossed: Diagram<Label, Type>,
  crossed_first: Diagram<Label, Type>,
  crossed_last: Diagram<Label, Type>,
}

spec fn Slide.is_valid(self) -> Bool {
  @ab.is_stack_of(@a, @b)
    and @ba.is_stack_of(@b, @a)
    and @inputs_crossed.is_crossing_of(@a.inputs, @b.inputs)
    and @outputs_crossed.is_crossing_of(@a.outputs, @b.outputs)
    and @crossed_first.is_chain_of(@inputs_crossed, @ba)
    and @crossed_last.is_chain_of(@ab, @outputs_crossed)
}

spec fn Slide.is_renumbered_by(self, partners: [Size]) -> Bool {
  @is_valid() and is_swap(partners, 0, @a.boxes.size, @b.boxes.size, 0)
}

proof fn Slide.renumbers_a_box(self, partners: [Size], at: Int) {
  require @is_renumbered_by(partners), 0 <= at < partners.size
  claim @crossed_last.renumbers_box(@crossed_first, partners, at)

  prove identical(@crossed_last.boxes[at], @ab.boxes[at])

  if at < @a.boxes.size {
    prove identical(@ab.boxes[at], @a.boxes[at])
    prove @crossed_last.renumbers_box(@crossed_first, partners, at)
  } else {
    prove identical(@ba.boxes[partners[at]], @b.boxes[at - @a.boxes.size])
    prove @crossed_last.renumbers_box(@crossed_first, partners, at)
  }
}

internal proof fn Slide.commutes(self) {
  require @is_valid(), @crossed_last.boxes.size <= Size.max_items()
  claim @crossed_last.connects_as(@crossed_first)

  partners = swap_of(0, @a.boxes.size, @b.boxes.size, 0)
  prove every at in 0..partners.size {
    @crossed_last.renumbers_box(@crossed_first, partners, at)
  } by {
    @renumbers_a_box(partners, at)
  }

  above = @b.sources.size
  prove same_ends(@crossed_last.sources[..above], @crossed_first.sources[..above], partners)
  prove every port, source in @a.sources {
    becomes(
      source,
      inputs_from(@b.inputs.size, @a.inputs.size),
      @b.boxes.size,
      @ba.sources[above + port],
    )
  }

  prove same_ends(@a.sources, @crossed_first.sources[above..], partners)
  prove same_ends(@crossed_last.sources, @crossed_first.sources, partners)
  prove @crossed_last.renumbers_to(@crossed_first, partners)
}
