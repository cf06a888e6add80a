// What `==` knows about the pairs that it has made. None of this is compiled.

part of pairing

// Each node that has a partner has as many wires, and shares it with no other.
spec fn is_pairing(ours: [GraphNode], theirs: [GraphNode], partners: [Size?]) -> Bool {
  theirs.size == ours.size and partners.size == ours.size and every at, found in partners {
    if found is some(partner) {
      partner < theirs.size
        and ours[at].is_like(theirs[partner])
        and every other in 0..partners.size { partners[other] != partner or other == at }
    }
  }
}

// `is_taken` marks the partners, and nothing else.
spec fn marks_partners(is_taken: [Bool], partners: [Size?]) -> Bool {
  is_taken.size == partners.size and every node, taken in is_taken { taken == partners.has(node) }
}

// If a node has a partner, its neighbors are paired with the partner's, slot for slot.
spec fn is_followed(ours: [GraphNode], theirs: [GraphNode], partners: [Size?], at: Int) -> Bool {
  require is_pairing(ours, theirs, partners), 0 <= at < ours.size

  partner = partners[at] else return true
  every slot, link in ours[at].links {
    link.node < partners.size
      and partners[link.node] == theirs[partner].links[slot].node
      and link.slot == theirs[partner].links[slot].slot
  }
}

// Only whole groups are paired.
spec fn is_closed(ours: [GraphNode], theirs: [GraphNode], partners: [Size?]) -> Bool {
  is_pairing(ours, theirs, partners)
    and every at in 0..ours.size { is_followed(ours, theirs, partners, at) }
}

// `after` has all the pairs of `before`.
spec fn keeps_pairs(before: [Size?], after: [Size?]) -> Bool {
  after.size == before.size
    and every at, partner in before { partner is none or after[at] == partner }
}

// `after` is `before` with the new pairs in `paired`.
spec fn adds_pairs(before: [Size?], paired: [(Size, Size)], after: [Size?]) -> Bool {
  keeps_pairs(before, after)
    and (every pair in paired {
      pair.0 < before.size and before[pair.0] is none and after[pair.0] == pair.1
    })
    and every at, partner in after {
      partner == before[at] or any pair in paired { pair.0 == at }
    }
}

// `after` is `before` with the partners in `paired` taken, all of which were free.
spec fn takes_partners(before: [Bool], paired: [(Size, Size)], after: [Bool]) -> Bool {
  after.size == before.size
    and (every pair in paired {
      pair.1 < before.size and not before[pair.1] and after[pair.1]
    })
    and every at, taken in after {
      taken == before[at] or any pair in paired { pair.1 == at }
    }
}

// Each pair after the first was reached by a wire from an earlier one.
spec fn is_one_group(ours: [GraphNode], paired: [(Size, Size)]) -> Bool {
  every later in 1..paired.size {
    any earlier in 0..later { are_neighbors(ours, paired[earlier].0, paired[later].0) }
  }
}

spec fn are_neighbors(nodes: [GraphNode], a: Size, b: Size) -> Bool {
  a < nodes.size and any link in nodes[a].links { link.node == b }
}

// The solution has all the pairs that have been made.
spec fn finishes(
  ours: [GraphNode],
  theirs: [GraphNode],
  partners: [Size?],
  solution: [Size],
) -> Bool {
  is_solution(ours, theirs, solution)
    and solution.size == partners.size
    and every at, partner in partners { partner is none or partner == solution[at] }
}

spec fn Pairing.is_finished_by<Label: Equal + Copy + Owned, Type: Equal + Copy + Owned>(
  self,
  solution: [Size],
  boxes: Boxes<Label, Type>,
) -> Bool {
  finishes(@ours.nodes, @theirs.nodes, @partners, solution) and boxes.are_alike_in(solution)
}

// The nodes stand for these boxes, and each box that has a partner is like it.
spec fn Pairing.is_valid<Label: Equal + Copy + Owned, Type: Equal + Copy + Owned>(
  self,
  boxes: Boxes<Label, Type>,
) -> Bool {
  has_ports_of(@ours.nodes, boxes.ours)
    and has_ports_of(@theirs.nodes, boxes.theirs)
    and is_pairing(@ours.nodes, @theirs.nodes, @partners)
    and marks_partners(@is_taken, @partners)
    and every at in 0..@border() {
      if @partners[at] is some(partner) { boxes.are_alike(at, partner) }
    }
}

spec fn Pairing.has_whole_groups<Label: Equal + Copy + Owned, Type: Equal + Copy + Owned>(
  self,
  boxes: Boxes<Label, Type>,
) -> Bool {
  @is_valid(boxes) and is_closed(@ours.nodes, @theirs.nodes, @partners)
}

spec fn Pairing.border(self) -> Int { @partners.size - 1 }
spec fn Pairing.has_border(self) -> Bool { @partners[@border()] == @border() }
spec fn Pairing.unpaired(self) -> Int { @partners.count(partner => partner is none) }

spec fn Pairing.is_ready_for_islands<Label: Equal + Copy + Owned, Type: Equal + Copy + Owned>(
  self,
  boxes: Boxes<Label, Type>,
) -> Bool {
  @has_whole_groups(boxes) and @has_border()
}

// The first group starts from the two borders, and each later one from two boxes that are alike.
spec fn Pairing.is_ready_for_group<Label: Equal + Copy + Owned, Type: Equal + Copy + Owned>(
  self,
  root: Size,
  candidate: Size,
  boxes: Boxes<Label, Type>,
) -> Bool {
  @has_whole_groups(boxes)
    and if @has_border() {
      boxes.are_alike(root, candidate)
    } else {
      root == @border()
        and candidate == @border()
        and @ours.nodes[root].is_like(@theirs.nodes[root])
    }
}
