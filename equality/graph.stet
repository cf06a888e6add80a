// The wiring of a diagram for `==`: a graph with no labels, whose wires can be followed both ways.

import ../wiring { BoxPort, Diagram, Source }

part proofs/graph

// The far end of a wire. A node is a box or the border, and `slot` counts the node's arriving wires
// and then its leaving ones.
pub data Link { node: Size, slot: Size }

// The links of every node, one node after another. The border comes after the boxes. `nodes` has
// the same links as a list for each node, which is easier for the proofs.
pub type Graph {
  pub readonly starts: List<Size>,
  links: List<Link>,
  pub readonly nodes: ProofOnly<List<GraphNode>>,
}
  claim @starts.size == @nodes.size + 1, is_graph(@nodes), is_ordered(@nodes)
  claim every at, node in @nodes {
    @starts[at] <= @starts[at + 1] <= @links.size
      and node.links == @links[@starts[at]..@starts[at + 1]]
  }

pub fn graph_of<Label: Equal + Copy + Owned, Type: Equal + Copy + Owned>(
  diagram: Diagram<Label, Type>,
) -> Graph {
  claim never panics except [starts_of]
  claim draws(result.nodes, diagram)

  starts = starts_of(diagram)
  border = diagram.boxes().size

  // Each wire overwrites the links at both of its ends.
  var links = List.filled(starts[border + 1], Link { node: 0, slot: 0 })
  for node in 0..border + 1 {
    sources = if node == border { diagram.sources()[..] } else { diagram.boxes()[node].sources[..] }
    for slot, source in sources {
      invariant is_linked(nodes_of(diagram, starts, links), diagram, node, slot)

      spec before = nodes_of(diagram, starts, links)
      from = link_to(diagram, source)
      to = Link { node, slot }
      prove is_slot_of(diagram, source, from)
      links[starts[from.node] + from.slot] = to
      links[starts[node] + slot] = from
      proof connecting_keeps_links(diagram, before, from, to, nodes_of(diagram, starts, links))
    }
  }

  spec nodes = nodes_of(diagram, starts, links)
  proof drawing_is_a_graph(nodes, diagram)
  Graph { starts, links, nodes: proof_only(nodes) }
}

// Where each node's links start, and then where the last one's end. Its total is all that can
// overflow in comparing, so it's `pub` for the claims that say so.
pub fn starts_of<Label: Equal + Copy + Owned, Type: Equal + Copy + Owned>(
  diagram: Diagram<Label, Type>,
) -> List<Size> {
  claim result.size == diagram.boxes().size + 2, lays_out(result, diagram)

  var starts: List<Size> = [0], total: Size = 0
  for at, box in diagram.boxes() {
    invariant starts.size == at + 1, starts[at] == total, lays_out(starts, diagram)

    total += box.inputs.size + box.outputs.size
    starts.push(total)
  }

  total += diagram.outputs().size + diagram.inputs().size
  starts.push(total)
  starts
}

fn link_to<Label: Equal + Copy + Owned, Type: Equal + Copy + Owned>(
  diagram: Diagram<Label, Type>,
  source: Source,
) -> Link {
  match source {
    :input(port) => Link { node: diagram.boxes().size, slot: diagram.outputs().size + port }
    :output(from) => Link {
      node: from.box,
      slot: diagram.boxes()[from.box].inputs.size + from.port,
    }
  }
}

pub fn Graph.links_of(self, node: Size) -> [Link] {
  claim node < @nodes.size and result == @nodes[node].links

  @links[@starts[node]..@starts[node + 1]]
}
