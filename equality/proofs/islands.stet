// Why an island can take the first partner that fits. None of this is compiled.
//
// Say that a solution gives the island some other partner. Then it gives the one that was chosen to
// a second island, which is just like the first, so the two can swap.

part of pairing

// The swap only works if alike boxes form classes.
spec fn Pairing.can_finish<Label: Equal + Copy + Owned, Type: Equal + Copy + Owned>(
  self,
  boxes: Boxes<Label, Type>,
) -> Bool {
  boxes.form_classes() and any solution: List<Size> { @is_finished_by(solution, boxes) }
}

// One more whole group has been paired, and `solution` had all the pairs before that.
spec data IslandSwap {
  before: Pairing,
  paired: List<(Size, Size)>,
  after: Pairing,
  solution: List<Size>,
}

spec fn IslandSwap.is_valid(self) -> Bool {
  identical(@before.ours, @after.ours)
    and identical(@before.theirs, @after.theirs)
    and is_closed(@before.ours.nodes, @before.theirs.nodes, @before.partners)
    and is_closed(@after.ours.nodes, @after.theirs.nodes, @after.partners)
    and @before.has_border()
    and adds_pairs(@before.partners, @paired, @after.partners)
    and is_one_group(@after.ours.nodes, @paired)
    and finishes(@before.ours.nodes, @before.theirs.nodes, @before.partners, @solution)
}

// The node that's now paired with the partner that the solution has for `node`.
spec fn IslandSwap.rival(self, node: Int) -> Int? {
  require @is_valid(), 0 <= node < @solution.size
  claim if result is some(rival) {
    0 <= rival < @solution.size and @after.partners[rival] == @solution[node]
  }

  claim every other, partner in @after.partners {
    (partner == @solution[node]) == (result == other)
  }

  @after.partners.find(@solution[node])
}

// A node that has lost its partner to a rival takes the one that the solution had for the rival.
spec fn IslandSwap.new_partner(self, node: Int) -> Size {
  require @is_valid(), 0 <= node < @solution.size

  if @after.partners[node] is some(partner) { return partner }
  @solution[@rival(node) else node]
}

// Neighbors have rivals that are neighbors, or else neither has one.
proof fn IslandSwap.rivals_follow_wires(self, node: Int, slot: Int) {
  spec nodes = @after.ours.nodes

  require @is_valid(), 0 <= node < nodes.size, 0 <= slot < nodes[node].links.size

  claim (@after.partners[node] is none) == (@after.partners[nodes[node].links[slot].node] is none)
  claim if @rival(node) is some(rival) {
    nodes[rival].is_like(nodes[node])
      and @rival(nodes[node].links[slot].node) == nodes[rival].links[slot].node
      and nodes[node].links[slot].slot == nodes[rival].links[slot].slot
  } else {
    @rival(nodes[node].links[slot].node) is none
  }

  link = nodes[node].links[slot]
  prove leads_to(nodes, link, node, slot)
  prove is_followed(nodes, @after.theirs.nodes, @after.partners, node),
    is_followed(nodes, @after.theirs.nodes, @after.partners, link.node)
  if @rival(node) is some(rival) {
    prove is_followed(nodes, @after.theirs.nodes, @after.partners, rival)
  }

  if @rival(link.node) is some(rival) {
    prove @after.partners[nodes[rival].links[link.slot].node] == @solution[node]
  }
}

// `node` is the rival of a node that has no partner yet.
spec fn IslandSwap.displaces(self, node: Int) -> Bool {
  require @is_valid()

  any other in 0..@solution.size { @after.partners[other] is none and @rival(other) == node }
}

proof fn IslandSwap.neighbors_displace_alike(self, node: Size, slot: Int) {
  spec nodes = @after.ours.nodes

  require @is_valid(), node < nodes.size, 0 <= slot < nodes[node].links.size, @displaces(node)

  claim @displaces(nodes[node].links[slot].node)

  if range_list(0, nodes.size)
        .find_where(other => @after.partners[other] is none and @rival(other) == node)
      is some(other) {
    @rivals_follow_wires(other, slot)
  }
}

// The new group is connected, so either all of it displaces other nodes or none of it does.
proof fn IslandSwap.group_displaces_alike(self, later: Int) {
  require @is_valid(), 0 <= later < @paired.size
  claim @displaces(@paired[later].0) == @displaces(@paired[0].0)
  decreases later

  nodes = @after.ours.nodes
  node = @paired[later].0
  if later > 0
      and @paired[..later].find_where(pair => are_neighbors(nodes, pair.0, node)) is some(earlier) {
    @group_displaces_alike(earlier)
    from = @paired[earlier].0
    if nodes[from].links.find_where(link => link.node == node) is some(slot) {
      link = nodes[from].links[slot]
      prove leads_to(nodes, link, from, slot)
      if @displaces(from) { @neighbors_displace_alike(from, slot) }
      if @displaces(node) { @neighbors_displace_alike(node, link.slot) }
    }
  }
}

// The partner that a displaced node moves to is free.
proof fn IslandSwap.rival_has_no_rival(self, node: Int, rival: Int) {
  require @is_valid(),
    0 <= node < @solution.size,
    @after.partners[node] is none,
    @rival(node) == rival
  claim @rival(rival) is none

  if @rival(rival) is some(third) {
    prove @before.partners[third] is none, not @displaces(third)
    if @paired.find_where(pair => pair.0 == rival) is some(at) { @group_displaces_alike(at) }
    if @paired.find_where(pair => pair.0 == third) is some(at) { @group_displaces_alike(at) }
  }
}

proof fn IslandSwap.new_partners_differ(self, a: Int, b: Int) {
  require @is_valid(), 0 <= a < @solution.size, 0 <= b < @solution.size, a != b
  claim @new_partner(a) != @new_partner(b)

  if @after.partners[a] is none and @rival(a) is some(rival) { @rival_has_no_rival(a, rival) }
  if @after.partners[b] is none and @rival(b) is some(rival) { @rival_has_no_rival(b, rival) }
}

proof fn IslandSwap.new_partner_fits(self, node: Int) {
  spec ours = @after.ours.nodes
  spec theirs = @after.theirs.nodes

  require @is_valid(), 0 <= node < @solution.size

  claim @new_partner(node) < theirs.size, ours[node].is_like(theirs[@new_partner(node)])
  claim every slot, link in ours[node].links {
    @new_partner(link.node) == theirs[@new_partner(node)].links[slot].node
      and link.slot == theirs[@new_partner(node)].links[slot].slot
  } by {
    @rivals_follow_wires(node, slot)
  }
}

// A displaced box is like its old partner, and so is its rival, whose old partner it takes.
proof fn IslandSwap.new_partner_is_alike<Label: Equal + Copy + Owned, Type: Equal + Copy + Owned>(
  self,
  node: Size,
  boxes: Boxes<Label, Type>,
) {
  require @is_valid(), @after.is_valid(boxes), boxes.form_classes(), boxes.are_alike_in(@solution)
  require node < @after.border()
  claim boxes.are_alike(node, @new_partner(node))
}

proof fn IslandSwap.keeps_a_solution<Label: Equal + Copy + Owned, Type: Equal + Copy + Owned>(
  self,
  boxes: Boxes<Label, Type>,
) {
  require @is_valid(), @solution.size <= Size.max_items()
  require @after.is_valid(boxes), boxes.form_classes(), boxes.are_alike_in(@solution)
  claim @after.can_finish(boxes)

  swapped = range_list(0, @solution.size).map(node => @new_partner(node))
  prove every a, partner in swapped {
    every b in 0..swapped.size { swapped[b] != partner or b == a }
  } by {
    if a != b { @new_partners_differ(a, b) }
  }

  prove every node, partner in swapped {
    partner < swapped.size
      and @after.ours.nodes[node].is_like(@after.theirs.nodes[partner])
      and every slot, link in @after.ours.nodes[node].links {
        swapped.get(link.node) == @after.theirs.nodes[partner].links[slot].node
          and link.slot == @after.theirs.nodes[partner].links[slot].slot
      }
  } by {
    @new_partner_fits(node)
  }

  prove every node in 0..@after.border() { boxes.are_alike(node, swapped[node]) } by {
    // This is where the classes come in.
    @new_partner_is_alike(node, boxes)
  }
}

// Only nodes are listed.
spec fn lists_nodes(candidates: Map<u64, List<Size>>, count: Int) -> Bool {
  every _, similar in candidates {
    every node in similar { node < count }
  }
}

// Each of their nodes that's still free is listed under its fingerprint.
spec fn lists_free_nodes(
  candidates: Map<u64, List<Size>>,
  fingerprints: [u64],
  is_taken: [Bool],
  from: Int,
) -> Bool {
  require 0 <= from, fingerprints.size == is_taken.size, is_taken.size <= Size.max_items()

  every node in from..is_taken.size {
    is_taken[node] or (candidates.get(fingerprints[node]) is some(similar) and similar.has(node))
  }
}
