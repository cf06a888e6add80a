// Why pairing the steps of two diagrams is the same as renumbering their nets. None of this is
// compiled.

part of wiring

// The boxes of the first `count` nodes have their partners' positions, and the rest have none.
spec fn places_partners(
  matching: [Size?],
  ours: Net,
  theirs: Net,
  partners: [Size],
  count: Int,
) -> Bool {
  count <= ours.positions.size
    and count <= partners.size
    and (every node in 0..count {
      ours.positions[node] < matching.size
        and partners[node] < theirs.positions.size
        and matching[ours.positions[node]] == theirs.positions[partners[node]]
    })
    and every at, partner in matching {
      partner is none or any node in 0..count { ours.positions[node] == at }
    }
}

// The node of each node's partner. The borders are each other's.
spec fn by_node(matching: [Size?], ours: Net, theirs: Net) -> [Size] {
  range_list(0, ours.nodes.size).map(node => partner_node(matching, ours, theirs, node))
}

spec fn partner_node(matching: [Size?], ours: Net, theirs: Net, node: Int) -> Size {
  if ours.positions.get(node) is some(at) and at < matching.size and matching[at] is some(partner) {
    theirs.positions.find(partner) else theirs.positions.size
  } else {
    theirs.positions.size
  }
}

// Where the wires to a node start.
spec fn Diagram.sources_of(self, net: Net, node: Int) -> [Source] {
  @sources_at(net.positions.get(node) else @boxes.size)
}

// Both directions rest on this: the nets' wires agree just when the diagrams' origins do.
proof fn origins_renumber<Label: Equal + Copy + Owned, Type: Equal + Copy + Owned>(
  a: Diagram<Label, Type>,
  b: Diagram<Label, Type>,
  ours: Net,
  theirs: Net,
  partners: [Size],
  matching: [Size?],
  node: Size,
) {
  require ours.draws(a), theirs.draws(b), partners.size == ours.nodes.size
  require places_partners(matching, ours, theirs, partners, ours.positions.size)
  require node < partners.size, partners[node] < theirs.nodes.size
  claim same_ends(ours.nodes[node].origins, theirs.nodes[partners[node]].origins, partners)
    == a.same_origins(a.sources_of(ours, node), b, b.sources_of(theirs, partners[node]), matching)

  prove name_origins(ours.nodes[node].origins, a, a.sources_of(ours, node), ours.positions)
  prove name_origins(
    theirs.nodes[partners[node]].origins,
    b,
    b.sources_of(theirs, partners[node]),
    theirs.positions,
  )
}

proof fn renumberings_pair_steps<Label: Equal + Copy + Owned, Type: Equal + Copy + Owned>(
  a: Diagram<Label, Type>,
  b: Diagram<Label, Type>,
  ours: Net,
  theirs: Net,
  partners: [Size],
  matching: [Size?],
) {
  require ours.draws(a), theirs.draws(b), matching.size == a.boxes.size
  require Steps { boxes: a.boxes, net: ours }.renumbers_to(
    Steps { boxes: b.boxes, net: theirs },
    partners,
  )
  require places_partners(matching, ours, theirs, partners, ours.positions.size)
  claim a.pairs_steps_with(b, matching)

  prove every node, partner in partners {
    a.same_origins(a.sources_of(ours, node), b, b.sources_of(theirs, partner), matching)
  } by {
    origins_renumber(a, b, ours, theirs, partners, matching, node)
  }

  pigeonhole_in_range(partners, partner => partner, 0, partners.size)
  prove every at, box in b.boxes { box.is_step() == matching.has(at) } by {
    if theirs.positions.find(at) is some(partner) and partners.find(partner) is some(node) {
      prove matching[ours.positions[node]] == at
    }
  }
}

proof fn pairings_renumber_steps<Label: Equal + Copy + Owned, Type: Equal + Copy + Owned>(
  a: Diagram<Label, Type>,
  b: Diagram<Label, Type>,
  ours: Net,
  theirs: Net,
  matching: [Size?],
) {
  spec partners = by_node(matching, ours, theirs)

  require ours.draws(a), theirs.draws(b), a.pairs_steps_with(b, matching)

  claim Steps { boxes: a.boxes, net: ours }.renumbers_to(
    Steps { boxes: b.boxes, net: theirs },
    partners,
  )

  prove every node, at in ours.positions {
    partners[node] < theirs.positions.size and matching[at] == theirs.positions[partners[node]]
  }

  // Each of their nodes is a partner, so there are as many.
  prove every node in 0..theirs.nodes.size { partners.has(node) } by {
    if theirs.positions.get(node) is some(at)
        and matching.find(at) is some(own)
        and ours.positions.find(own) is some(step) {
      prove partners[step] == node
    } else {
      prove partners[ours.positions.size] == node
    }
  }

  pigeonhole_in_range(partners, partner => partner, 0, theirs.nodes.size)
  pigeonhole(range_list(0, theirs.nodes.size), node => Size(node), partners)
  prove every node, partner in partners {
    same_ends(ours.nodes[node].origins, theirs.nodes[partner].origins, partners)
  } by {
    origins_renumber(a, b, ours, theirs, partners, matching, node)
  }
}
