// A hash of the wiring around each box of a graph, which doesn't depend on how they're numbered:
// however they're ordered, a box comes after the neighbors that feed it and before the rest. Labels
// and types are left out, since they may have nothing but `==`.

import splitmix
import ./graph { Graph, GraphNode, is_graph, is_ordered, is_solution }

part proofs/fingerprints

pub fn box_fingerprints(graph: Graph) -> List<u64> {
  claim never panics
  claim has_come_back(graph.nodes, 0, result)

  border = graph.starts.size - 2
  var hashes = List.filled(border + 1, u64(0))
  for node in 0..border {
    invariant has_gone_forward(graph.nodes, node, hashes)

    hashes[node] = hash_of_neighbors(graph, node, hashes)
  }

  for node in reverse 0..border {
    invariant has_come_back(graph.nodes, node, hashes)

    hashes[node] = hash_of_neighbors(graph, node, hashes)
  }

  hashes
}

fn hash_of_neighbors(graph: Graph, node: Size, hashes: [u64]) -> u64 {
  spec is_forward = has_gone_forward(graph.nodes, node, hashes)
  spec is_backward = has_come_back(graph.nodes, node + 1, hashes)

  proved require node < graph.nodes.size - 1, hashes.size == graph.nodes.size
  claim never panics
  claim if is_forward {
    result == forward_hash(graph.nodes, node, graph.nodes[node].links.size)
  }

  claim if is_backward {
    result == backward_hash(graph.nodes, node, graph.nodes[node].links.size)
  }

  var hash = hashes[node]
  for link in graph.links_of(node) { hash = with_link(hash, link.slot, hashes[link.node]) }

  hash
}

fn with_link(hash: u64, slot: Size, neighbor: u64) -> u64 {
  splitmix.mix(splitmix.mix(hash +% u64(slot) +% 1) ^ neighbor)
}
