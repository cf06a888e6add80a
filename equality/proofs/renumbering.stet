// Why renumbering a diagram's boxes is the same as solving its graph. None of this is compiled.

part of pairing

// Two diagrams with as many boxes and ports, and their graphs.
spec data Drawings<Label: Equal + Copy + Owned, Type: Equal + Copy + Owned> {
  ours: Diagram<Label, Type>,
  theirs: Diagram<Label, Type>,
  our_nodes: List<GraphNode>,
  their_nodes: List<GraphNode>,
}

spec fn Drawings.is_valid(self) -> Bool {
  draws(@our_nodes, @ours)
    and draws(@their_nodes, @theirs)
    and @ours.boxes().size == @theirs.boxes().size
    and @ours.inputs().size == @theirs.inputs().size
    and @ours.outputs().size == @theirs.outputs().size
}

spec fn Drawings.boxes(self) -> Boxes<Label, Type> {
  Boxes { ours: @ours.boxes(), theirs: @theirs.boxes() }
}

// The border is its own partner.
spec fn with_border(partners: [Size]) -> [Size] {
  require partners.size <= Size.largest()

  partners + [Size(partners.size)]
}

// A slot and its partner's lead to nodes that are partners, and to the same slot there.
spec fn Drawings.agree_at(self, solution: [Size], node: Int, slot: Int) -> Bool {
  require 0 <= node < @our_nodes.size, 0 <= slot < @our_nodes[node].links.size

  link = @our_nodes[node].links[slot]
  solution.get(node) is some(partner)
    and partner < @their_nodes.size
    and slot < @their_nodes[partner].links.size
    and solution.get(link.node) == @their_nodes[partner].links[slot].node
    and link.slot == @their_nodes[partner].links[slot].slot
}

proof fn Drawings.arriving_wire_agrees(self, partners: [Size], node: Int, slot: Int) {
  require @is_valid(), @ours.renumbers_to(@theirs, partners)
  require 0 <= node < @our_nodes.size, 0 <= slot < @our_nodes[node].arriving
  claim @agree_at(with_border(partners), node, slot)
}

proof fn Drawings.wire_agrees(self, partners: [Size], node: Int, slot: Int) {
  require @is_valid(), @ours.renumbers_to(@theirs, partners)
  require 0 <= node < @our_nodes.size, 0 <= slot < @our_nodes[node].links.size
  claim @agree_at(with_border(partners), node, slot)

  // A leaving wire is an arriving one, seen from its other end.
  if slot >= @our_nodes[node].arriving {
    slot_is_filled(@our_nodes, @ours, node, slot)
    link = @our_nodes[node].links[slot]
    @arriving_wire_agrees(partners, link.node, link.slot)
  }
}

proof fn Drawings.renumbering_solves(self, partners: [Size]) {
  require @is_valid(), @ours.renumbers_to(@theirs, partners)
  claim is_solution(@our_nodes, @their_nodes, with_border(partners))

  solution = with_border(partners)

  prove every node, ours in @our_nodes {
    every slot in 0..ours.links.size { @agree_at(solution, node, slot) }
  } by {
    @wire_agrees(partners, node, slot)
  }
}

proof fn Drawings.solved_node_has_same_ends(self, partners: [Size], node: Int) {
  require @is_valid(),
    partners.size == @ours.boxes().size,
    is_solution(@our_nodes, @their_nodes, with_border(partners)),
    0 <= node <= partners.size
  claim same_ends(@ours.sources_at(node), @theirs.sources_at(with_border(partners)[node]), partners)

  solution = with_border(partners)
  partner = solution[node]
  prove every slot, source in @ours.sources_at(node) {
    @agree_at(solution, node, slot)
      and is_slot_of(@ours, source, @our_nodes[node].links[slot])
      and is_slot_of(@theirs, @theirs.sources_at(partner)[slot], @their_nodes[partner].links[slot])
  }
}

proof fn Drawings.solution_renumbers(self, partners: [Size]) {
  require @is_valid(),
    partners.size == @ours.boxes().size,
    is_solution(@our_nodes, @their_nodes, with_border(partners))
  require @boxes().are_alike_in(partners)
  claim @ours.renumbers_to(@theirs, partners)

  @solved_node_has_same_ends(partners, partners.size)
}

// `pair_boxes` calls this, since to make a Drawings itself it would owe the diagrams' claims.
proof fn renumberings_are_solutions<Label: Equal + Copy + Owned, Type: Equal + Copy + Owned>(
  ours: Diagram<Label, Type>,
  theirs: Diagram<Label, Type>,
  our_nodes: [GraphNode],
  their_nodes: [GraphNode],
  partners: [Size],
) {
  spec drawings = Drawings { ours, theirs, our_nodes, their_nodes }

  require drawings.is_valid(), partners.size == ours.boxes().size

  claim ours.renumbers_to(theirs, partners)
    == (is_solution(our_nodes, their_nodes, with_border(partners))
      and drawings.boxes().are_alike_in(partners))

  if ours.renumbers_to(theirs, partners) { drawings.renumbering_solves(partners) }
  if is_solution(our_nodes, their_nodes, with_border(partners))
      and drawings.boxes().are_alike_in(partners) {
    drawings.solution_renumbers(partners)
  }
}
