// Pairs the boxes of two diagrams for `==`, which finds which box of one is which box of the other.
//
// A port has only one wire, so pairing two boxes decides the partners of all their neighbors, and
// so of every box that's connected to them. The diagram's own ports act as one more box, the
// border, whose partner is known. Only an island, a group with no path to the border, needs any
// guessing.
//
// The claims show that this finds a renumbering whenever there is one. A renumbering is a
// *solution* of the two graphs (proofs/renumbering.stet), and if there's any solution, then after
// each group there's still one that has all the pairs so far (proofs/islands.stet).
//
// An importer that has any claim proves each `proved require` and type's claim again, with all the
// steps of the functions that have to meet them. That would fail if its labels' `==` might give no
// answer. So a function that compares boxes owes neither, and no `ProofOnly` depends on `==`. Each
// is safe on its plain `require`s, and claims the rest only if the pairing `is_ready` for it.

import ../wiring { Diagram, PlacedBox, same_ends }
import ./fingerprints { box_fingerprints, same_fingerprints }
import ./graph {
  Graph, GraphNode, draws, graph_of, is_slot_of, is_solution, leads_to, slot_is_filled, starts_of,
}

part proofs/likeness, proofs/pairing, proofs/islands, proofs/renumbering

type Pairing { ours: Graph, theirs: Graph, partners: List<Size?>, is_taken: List<Bool> }
  where ours.starts.size == theirs.starts.size == partners.size + 1, is_taken.size == partners.size

// The graphs have only the wires, and these say what's at each node.
data Boxes<Label: Equal + Copy + Owned, Type: Equal + Copy + Owned> {
  ours: [PlacedBox<Label, Type>],
  theirs: [PlacedBox<Label, Type>],
}

// The border isn't a box, and is like none. This is the inner loop for islands that look alike.
inline fn Boxes.are_alike(self, a: Size, b: Size) -> Bool {
  a < @ours.size and b < @theirs.size and @ours[a].is_like(@theirs[b])
}

// The partner in `theirs` of each box in `ours`, or none if they can't all be paired.
pub fn pair_boxes<Label: Equal + Copy + Owned, Type: Equal + Copy + Owned>(
  ours: Diagram<Label, Type>,
  theirs: Diagram<Label, Type>,
) -> List<Size>? {
  require ours.boxes().size == theirs.boxes().size
  require ours.inputs().size == theirs.inputs().size
    and ours.outputs().size == theirs.outputs().size
  claim never panics except [starts_of]
  claim terminates
  claim if result is some(partners) { ours.renumbers_to(theirs, partners) }
  claim every partners: List<Size> {
    if ours.renumbers_to(theirs, partners) { result is not none }
  } by {
    // Only never missing a match needs a law of `==`.
    Boxes { ours: ours.boxes(), theirs: theirs.boxes() }.always_form_classes()
  }

  border = ours.boxes().size
  boxes = Boxes { ours: ours.boxes(), theirs: theirs.boxes() }
  var pairing = Pairing {
    ours: graph_of(ours),
    theirs: graph_of(theirs),
    partners: List.filled(border + 1, none),
    is_taken: List.filled(border + 1, false),
  }

  prove every partners: List<Size> {
    if ours.renumbers_to(theirs, partners) { pairing.is_finished_by(with_border(partners), boxes) }
  } by {
    renumberings_are_solutions(ours, theirs, pairing.ours.nodes, pairing.theirs.nodes, partners)
  }

  if not pairing.pair_group(border, border, boxes) { return none }
  if not pairing.pair_islands(boxes) { return none }
  found = pairing.partners[..border].map(partner => partner else panic("every box has been paired"))
  proof renumberings_are_solutions(ours, theirs, pairing.ours.nodes, pairing.theirs.nodes, found)
  found
}

// An island can take the first partner that fits, since any others that fit are just like it. Each
// is tried from its rarest box, and only against boxes with the same fingerprint.
fn Pairing.pair_islands<Label: Equal + Copy + Owned, Type: Equal + Copy + Owned>(
  edit self,
  boxes: Boxes<Label, Type>,
) -> Bool {
  spec is_ready = (old self).is_ready_for_islands(boxes)

  require @partners.size == boxes.ours.size + 1, @partners[boxes.ours.size] is not none
  claim never panics
  claim terminates
  claim if result {
    every partner in @partners { partner is not none }
  }

  claim if is_ready and result { @has_whole_groups(boxes) and @has_border() }
  claim if is_ready and (old self).can_finish(boxes) { result }

  var roots = List<Size>()
  for node, partner in @partners {
    invariant roots.size <= node, every root in roots { root < node }

    if partner is none { roots.push(node) }
  }

  if roots.is_empty() { return true }

  // Each list has its first box at the end, where it's tried first and is cheap to remove.
  var candidates = Map<u64, List<Size>>()
  their_fingerprints = box_fingerprints(@theirs)
  for node, fingerprint in reverse their_fingerprints {
    invariant lists_free_nodes(candidates, their_fingerprints, @is_taken, node)

    if not @is_taken[node] { candidates.get_or_insert(fingerprint, []).push(node) }
  }

  fingerprints = box_fingerprints(@ours)
  roots.sort_by_int(root => candidates.get(fingerprints[root])?.size else 0)
  prove every node, partner in @partners { partner is not none or roots.has(node) }
  for turn, root in roots {
    invariant keeps_pairs(old @partners, @partners), lists_nodes(candidates, @partners.size)
    invariant every node in roots { node < @partners.size }
    invariant every done in roots[..turn] { @partners[done] is not none }
    invariant if is_ready { @has_whole_groups(boxes) }
    invariant if is_ready {
      lists_free_nodes(candidates, their_fingerprints, @is_taken, 0)
    }

    invariant if is_ready and (old self).can_finish(boxes) { @can_finish(boxes) }

    if @partners[root] is not none { continue }

    prove every solution: List<Size> {
      if is_ready and @is_finished_by(solution, boxes) {
        candidates.get(fingerprints[root]) is some(listed) and listed.has(solution[root])
      }
    } by {
      same_fingerprints(@ours.nodes, @theirs.nodes, solution, fingerprints, their_fingerprints)
    }

    edit similar = candidates.get(fingerprints[root]) else return false
    if not @pair_island(root, edit similar, boxes) { return false }
  }

  true
}

// Pairs the island of `root` by the last of `similar` that fits, which is then taken off the list.
fn Pairing.pair_island<Label: Equal + Copy + Owned, Type: Equal + Copy + Owned>(
  edit self,
  root: Size,
  edit similar: List<Size>,
  boxes: Boxes<Label, Type>,
) -> Bool {
  spec is_ready = (old self).is_ready_for_islands(boxes)

  require root < boxes.ours.size, @partners[root] is none
  claim terminates
  claim every node in similar { (old similar).has(node) }
  claim keeps_pairs(old @partners, @partners)
  claim if result { @partners[root] is not none }
  claim if is_ready { @has_whole_groups(boxes) }
  claim if is_ready and (old self).can_finish(boxes) { @can_finish(boxes) }

  // No free node leaves the list, and it only gives up if no solution has a partner there.
  claim every node in old similar { @is_taken.get(node) == true or similar.has(node) }
  claim every solution: List<Size> {
    if is_ready
        and (old self).is_finished_by(solution, boxes)
        and (old similar).has(solution[root]) {
      result
    }
  }

  while similar.last() is some(node) and @is_taken[node] {
    invariant every listed in old similar { @is_taken.get(listed) == true or similar.has(listed) }

    _ = similar.pop()
  }

  for at, node in reverse similar {
    invariant @partners == old @partners, @is_taken == old @is_taken
    invariant every solution: List<Size> {
      if is_ready and (old self).is_finished_by(solution, boxes) {
        not similar[at..].has(solution[root])
      }
    }

    if not @is_taken[node] and boxes.are_alike(root, node) and @pair_group(root, node, boxes) {
      _ = similar.remove(at)
      return true
    }
  }

  false
}

// Pairs two nodes that are alike, and then all that's connected to them. If their groups differ, it
// returns false and leaves the pairs as they were.
fn Pairing.pair_group<Label: Equal + Copy + Owned, Type: Equal + Copy + Owned>(
  edit self,
  root: Size,
  candidate: Size,
  boxes: Boxes<Label, Type>,
) -> Bool {
  spec is_ready = (old self).is_ready_for_group(root, candidate, boxes)

  // Backing out would free a node that another group holds.
  require @partners[root] is none, not @is_taken[candidate]
  claim never panics
  claim terminates
  claim if is_ready { @has_whole_groups(boxes) }
  claim if result {
    keeps_pairs(old @partners, @partners)
      and @partners[root] == candidate
      and @is_taken[candidate]
      and every node, taken in old @is_taken { @is_taken[node] or not taken }
  } else {
    @partners == old @partners and @is_taken == old @is_taken
  }

  // Taking an island's first fit never rules out finishing.
  claim if is_ready and (old self).has_border() and (old self).can_finish(boxes) {
    @can_finish(boxes)
  }

  // It only gives up if no solution has this pair.
  claim every solution: List<Size> {
    if is_ready and (old self).is_finished_by(solution, boxes) and solution[root] == candidate {
      result and @is_finished_by(solution, boxes)
    }
  }

  var paired: List<(Size, Size)> = [(root, candidate)], done: Size = 0
  @partners[root] = candidate
  @is_taken[candidate] = true

  while done < paired.size {
    invariant adds_pairs(old @partners, paired, @partners), is_one_group(@ours.nodes, paired)
    invariant takes_partners(old @is_taken, paired, @is_taken)
    invariant if is_ready {
      @is_valid(boxes) and every pair in paired[..done] {
        is_followed(@ours.nodes, @theirs.nodes, @partners, pair.0)
      }
    }

    // A port has one wire, so each new pair is forced by the first.
    invariant every solution: List<Size> {
      if is_ready and (old self).is_finished_by(solution, boxes) and solution[root] == candidate {
        @is_finished_by(solution, boxes)
      }
    }

    decreases @unpaired() + paired.size - done

    if not @pair_neighbors(paired[done], edit paired, boxes) { break }
    done += 1
  }

  prove adds_pairs(old @partners, paired, @partners)
  if done == paired.size {
    prove if is_ready { @has_whole_groups(boxes) }
    prove every solution: List<Size> {
      if is_ready
          and boxes.form_classes()
          and (old self).has_border()
          and (old self).is_finished_by(solution, boxes) {
        @can_finish(boxes)
      }
    } by {
      IslandSwap { before: old self, paired, after: self, solution }.keeps_a_solution(boxes)
    }

    return true
  }

  spec tried = self
  for undone, (node, partner) in paired {
    invariant every at, found in @partners {
      found == if paired[..undone].any(pair => pair.0 == at) { none } else { tried.partners[at] }
    }

    invariant every at, taken in @is_taken {
      taken == (tried.is_taken[at] and not paired[..undone].any(pair => pair.1 == at))
    }

    @partners[node] = none
    @is_taken[partner] = false
  }

  prove @partners == old @partners
  prove @is_taken == old @is_taken
  false
}

// Follows each wire of a pair of nodes, and adds the new pairs that it finds to `paired`.
fn Pairing.pair_neighbors<Label: Equal + Copy + Owned, Type: Equal + Copy + Owned>(
  edit self,
  pair: (Size, Size),
  edit paired: List<(Size, Size)>,
  boxes: Boxes<Label, Type>,
) -> Bool {
  spec nodes = old @ours.nodes
  spec before = old @partners
  spec is_ready = (old self).is_valid(boxes) and (old self).has_border()

  require @partners[pair.0] == pair.1, pair.1 < @partners.size
  claim never panics
  claim (old paired).is_prefix_of(paired), adds_pairs(before, paired[old paired.size..], @partners)
  claim takes_partners(old @is_taken, paired[old paired.size..], @is_taken)
  claim every new in old paired.size..paired.size { are_neighbors(nodes, pair.0, paired[new].0) }
  claim @unpaired() + paired.size == (old self).unpaired() + old paired.size
  claim if is_ready { @is_valid(boxes) }
  claim if is_ready and result { is_followed(nodes, @theirs.nodes, @partners, pair.0) }
  claim every solution: List<Size> {
    if is_ready and (old self).is_finished_by(solution, boxes) {
      result and @is_finished_by(solution, boxes)
    }
  }

  our_links = @ours.links_of(pair.0)
  their_links = @theirs.links_of(pair.1)
  if our_links.size != their_links.size { return false }

  for slot, ours in our_links {
    // The pairs so far are what the claims say of them all.
    invariant takes_partners(old @is_taken, paired[old paired.size..], @is_taken)
    invariant if is_ready { @is_valid(boxes) }
    invariant (old paired).is_prefix_of(paired),
      adds_pairs(before, paired[old paired.size..], @partners)

    invariant every solution: List<Size> {
      if is_ready and (old self).is_finished_by(solution, boxes) {
        @is_finished_by(solution, boxes)
      }
    }

    theirs = their_links[slot]
    if ours.slot != theirs.slot { return false }

    if @partners[ours.node] is some(partner) {
      if partner != theirs.node { return false }
    } else {
      if @is_taken[theirs.node] or not boxes.are_alike(ours.node, theirs.node) { return false }
      @partners[ours.node] = theirs.node
      @is_taken[theirs.node] = true
      paired.push((ours.node, theirs.node))
    }
  }

  true
}
