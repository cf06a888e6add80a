// How a Graph stands for a diagram. None of this is compiled.

part of graph

// A box or the border. The first `arriving` of the links are the wires that arrive.
pub spec data GraphNode { arriving: Int, links: List<Link> }

// Each link leads to a slot that leads back.
pub spec fn is_graph(nodes: [GraphNode]) -> Bool {
  nodes.size > 0 and every at, node in nodes {
    every slot, link in node.links { leads_to(nodes, link, at, slot) }
  }
}

// The far end of the wire at `end` is that slot of that node.
pub spec fn leads_to(nodes: [GraphNode], end: Link, node: Int, slot: Int) -> Bool {
  end.node < nodes.size
    and end.slot < nodes[end.node].links.size
    and nodes[end.node].links[end.slot].node == node
    and nodes[end.node].links[end.slot].slot == slot
}

// A box comes after the boxes that feed it, and before those that it feeds.
pub spec fn is_ordered(nodes: [GraphNode]) -> Bool {
  every at in 0..nodes.size - 1 {
    every slot, link in nodes[at].links {
      link.node == nodes.size - 1
        or if slot < nodes[at].arriving { link.node < at } else { link.node > at }
    }
  }
}

// How many wires arrive at a node and leave it.
spec fn slot_count<Label: Equal + Copy + Owned, Type: Equal + Copy + Owned>(
  diagram: Diagram<Label, Type>,
  node: Int,
) -> Int {
  diagram.sources_at(node).size
    + if 0 <= node < diagram.boxes().size {
      diagram.boxes()[node].outputs.size
    } else {
      diagram.inputs().size
    }
}

// `link` is the slot by which a wire leaves `source`.
pub spec fn is_slot_of<Label: Equal + Copy + Owned, Type: Equal + Copy + Owned>(
  diagram: Diagram<Label, Type>,
  source: Source,
  link: Link,
) -> Bool {
  link.slot < slot_count(diagram, link.node) and match source {
    :input(port) =>
      link.node == diagram.boxes().size and link.slot == diagram.sources_at(link.node).size + port
    :output(from) => link.node == from.box
      and from.box < diagram.boxes().size
      and link.slot == diagram.sources_at(link.node).size + from.port
  }
}

// The nodes have a slot for each port of the diagram, and each wire links the slots at its ends.
pub spec fn draws<Label: Equal + Copy + Owned, Type: Equal + Copy + Owned>(
  nodes: [GraphNode],
  diagram: Diagram<Label, Type>,
) -> Bool {
  nodes.size == diagram.boxes().size + 1 and every at, node in nodes {
    node.arriving == diagram.sources_at(at).size
      and node.links.size == slot_count(diagram, at)
      and every slot, source in diagram.sources_at(at) {
        is_slot_of(diagram, source, node.links[slot])
          and leads_to(nodes, node.links[slot], at, slot)
      }
  }
}

// Each leaving slot is the far end of an arriving one.
spec fn is_filled(nodes: [GraphNode]) -> Bool {
  every at, node in nodes {
    every slot, link in node.links {
      if slot >= node.arriving {
        leads_to(nodes, link, at, slot) and link.slot < nodes[link.node].arriving
      }
    }
  }
}

pub proof fn slot_is_filled<Label: Equal + Copy + Owned, Type: Equal + Copy + Owned>(
  nodes: [GraphNode],
  diagram: Diagram<Label, Type>,
  at: Int,
  slot: Int,
) {
  require draws(nodes, diagram),
    0 <= at < nodes.size,
    nodes[at].arriving <= slot < nodes[at].links.size
  claim leads_to(nodes, nodes[at].links[slot], at, slot),
    nodes[at].links[slot].slot < nodes[nodes[at].links[slot].node].arriving

  port = slot - nodes[at].arriving
  source = if at == diagram.boxes().size {
    Source.input(port)
  } else {
    Source.output(BoxPort { box: at, port })
  }

  diagram.has_a_destination(source)
}

proof fn drawing_is_a_graph<Label: Equal + Copy + Owned, Type: Equal + Copy + Owned>(
  nodes: [GraphNode],
  diagram: Diagram<Label, Type>,
) {
  require draws(nodes, diagram)
  claim is_filled(nodes), is_graph(nodes), is_ordered(nodes)

  prove every at, node in nodes {
    every slot, link in node.links {
      if slot >= node.arriving {
        leads_to(nodes, link, at, slot) and link.slot < nodes[link.node].arriving
      }
    }
  } by {
    slot_is_filled(nodes, diagram, at, slot)
  }
}

// Each node has a run of its own in a list of links, with room for its slots.
spec fn lays_out<Label: Equal + Copy + Owned, Type: Equal + Copy + Owned>(
  starts: [Size],
  diagram: Diagram<Label, Type>,
) -> Bool {
  every node, start in starts {
    (node == 0 or start == starts[node - 1] + slot_count(diagram, node - 1))
      and every earlier in 0..node { starts[earlier] <= start }
  }
}

spec fn nodes_of<Label: Equal + Copy + Owned, Type: Equal + Copy + Owned>(
  diagram: Diagram<Label, Type>,
  starts: [Size],
  links: [Link],
) -> [GraphNode] {
  opaque

  require starts.size > 0, lays_out(starts, diagram), starts[starts.size - 1] == links.size
  claim result.size == starts.size - 1
  claim every at, node in result {
    node.arriving == diagram.sources_at(at).size and node.links == links[starts[at]..starts[at + 1]]
  }

  range_list(0, starts.size - 1).map(at => GraphNode {
    arriving: diagram.sources_at(at).size,
    links: links[starts[at]..starts[at + 1]],
  })
}

// The first `count` wires that arrive at a node have been linked at both ends.
spec fn is_linked<Label: Equal + Copy + Owned, Type: Equal + Copy + Owned>(
  nodes: [GraphNode],
  diagram: Diagram<Label, Type>,
  at: Int,
  count: Int,
) -> Bool {
  0 <= at < nodes.size
    and count <= nodes[at].links.size
    and count <= diagram.sources_at(at).size
    and every slot in 0..count {
      link = nodes[at].links[slot]
      is_slot_of(diagram, diagram.sources_at(at)[slot], link) and leads_to(nodes, link, at, slot)
    }
}

// `after` is `before` with a wire between the slots `a` and `b`.
spec fn is_connected(before: [GraphNode], a: Link, b: Link, after: [GraphNode]) -> Bool {
  after.size == before.size and every at, node in after {
    node.links.size == before[at].links.size and every slot, link in node.links {
      link
        == if at == b.node and slot == b.slot {
          a
        } else if at == a.node and slot == a.slot {
          b
        } else {
          before[at].links[slot]
        }
    }
  }
}

// No two wires share a slot, so linking one leaves those before it alone.
proof fn connecting_keeps_links<Label: Equal + Copy + Owned, Type: Equal + Copy + Owned>(
  diagram: Diagram<Label, Type>,
  before: [GraphNode],
  from: Link,
  to: Link,
  after: [GraphNode],
) {
  require before.size == diagram.boxes().size + 1,
    every at, node in before { node.links.size == slot_count(diagram, at) }
  require to.node < before.size,
    to.slot < diagram.sources_at(to.node).size,
    is_slot_of(diagram, diagram.sources_at(to.node)[to.slot], from)
  require is_connected(before, from, to, after)
  require is_linked(before, diagram, to.node, to.slot),
    every at in 0..to.node { is_linked(before, diagram, at, diagram.sources_at(at).size) }
  claim is_linked(after, diagram, to.node, to.slot + 1),
    every at in 0..to.node { is_linked(after, diagram, at, diagram.sources_at(at).size) }

  diagram.has_no_shared_sources()
}

// The nodes have as many wires on each side. What their boxes are is in proofs/likeness.stet.
pub spec fn GraphNode.is_like(self, other: GraphNode) -> Bool {
  @arriving == other.arriving and @links.size == other.links.size
}

// Renumbering our nodes by `partners` gives theirs, and the border stays the border.
pub spec fn is_solution(ours: [GraphNode], theirs: [GraphNode], partners: [Size]) -> Bool {
  ours.size == theirs.size
    and partners.size == ours.size
    and partners.last() == ours.size - 1
    and every at, partner in partners {
      partner < theirs.size
        and (every other in 0..partners.size { partners[other] != partner or other == at })
        and ours[at].is_like(theirs[partner])
        and every slot, link in ours[at].links {
          partners.get(link.node) == theirs[partner].links[slot].node
            and link.slot == theirs[partner].links[slot].slot
        }
    }
}
