// Why a box has the same fingerprint as its partner. None of this is compiled.

part of fingerprints

// A box's hash after the first `count` of its links, on the way forward and on the way back.
spec fn forward_hash(nodes: [GraphNode], at: Int, count: Int) -> u64 {
  require is_graph(nodes), 0 <= at < nodes.size, 0 <= count <= nodes[at].links.size
  decreases (at, count)

  if count == 0 { return 0 }
  link = nodes[at].links[count - 1]
  neighbor = if link.node < at {
    forward_hash(nodes, link.node, nodes[link.node].links.size)
  } else {
    0
  }

  with_link(forward_hash(nodes, at, count - 1), link.slot, neighbor)
}

spec fn backward_hash(nodes: [GraphNode], at: Int, count: Int) -> u64 {
  require is_graph(nodes), 0 <= at < nodes.size, 0 <= count <= nodes[at].links.size
  decreases (nodes.size - at, count)

  if count == 0 { return forward_hash(nodes, at, nodes[at].links.size) }
  link = nodes[at].links[count - 1]
  neighbor = if link.node == nodes.size - 1 {
    0
  } else if link.node > at {
    backward_hash(nodes, link.node, nodes[link.node].links.size)
  } else {
    forward_hash(nodes, link.node, nodes[link.node].links.size)
  }

  with_link(backward_hash(nodes, at, count - 1), link.slot, neighbor)
}

// The boxes before `done` have their hashes from the way forward, and the rest have none yet.
spec fn has_gone_forward(nodes: [GraphNode], done: Int, hashes: [u64]) -> Bool {
  is_graph(nodes) and hashes.size == nodes.size and done < nodes.size and every at, hash in hashes {
    hash == if at < done { forward_hash(nodes, at, nodes[at].links.size) } else { 0 }
  }
}

// The boxes from `done` on have their fingerprints.
spec fn has_come_back(nodes: [GraphNode], done: Int, hashes: [u64]) -> Bool {
  is_graph(nodes) and hashes.size == nodes.size and every at, hash in hashes {
    count = nodes[at].links.size
    hash
      == if at == nodes.size - 1 {
        0
      } else if at < done {
        forward_hash(nodes, at, count)
      } else {
        backward_hash(nodes, at, count)
      }
  }
}

// Both graphs keep their boxes in order, and a solution renumbers one to the other.
spec fn is_ordered_solution(ours: [GraphNode], theirs: [GraphNode], partners: [Size]) -> Bool {
  is_graph(ours)
    and is_graph(theirs)
    and is_ordered(ours)
    and is_ordered(theirs)
    and is_solution(ours, theirs, partners)
}

proof fn same_forward_hash(
  ours: [GraphNode],
  theirs: [GraphNode],
  partners: [Size],
  at: Int,
  count: Int,
) {
  require is_ordered_solution(ours, theirs, partners),
    0 <= at < ours.size - 1,
    0 <= count <= ours[at].links.size
  claim forward_hash(ours, at, count) == forward_hash(theirs, partners[at], count)
  decreases (at, count)

  if count > 0 {
    same_forward_hash(ours, theirs, partners, at, count - 1)
    link = ours[at].links[count - 1]
    if link.node < at {
      same_forward_hash(ours, theirs, partners, link.node, ours[link.node].links.size)
    }
  }
}

proof fn same_backward_hash(
  ours: [GraphNode],
  theirs: [GraphNode],
  partners: [Size],
  at: Int,
  count: Int,
) {
  require is_ordered_solution(ours, theirs, partners),
    0 <= at < ours.size - 1,
    0 <= count <= ours[at].links.size
  claim backward_hash(ours, at, count) == backward_hash(theirs, partners[at], count)
  decreases (ours.size - at, count)

  if count == 0 {
    same_forward_hash(ours, theirs, partners, at, ours[at].links.size)
  } else {
    same_backward_hash(ours, theirs, partners, at, count - 1)
    link = ours[at].links[count - 1]
    if link.node < ours.size - 1 {
      if link.node > at {
        same_backward_hash(ours, theirs, partners, link.node, ours[link.node].links.size)
      }
    }
  }
}

pub proof fn same_fingerprints(
  ours: [GraphNode],
  theirs: [GraphNode],
  partners: [Size],
  our_hashes: [u64],
  their_hashes: [u64],
) {
  require is_ordered_solution(ours, theirs, partners),
    has_come_back(ours, 0, our_hashes),
    has_come_back(theirs, 0, their_hashes)
  claim every at, partner in partners { our_hashes[at] == their_hashes[partner] } by {
    if at < ours.size - 1 {
      same_backward_hash(ours, theirs, partners, at, ours[at].links.size)
    }
  }
}
