// A net with a mark on each node, which is all that the search knows of its step.

import ./net { Net, is_rising }

// Nodes can only be partners if they have the same mark.
pub data Mark { class: Size, fingerprint: u64 }

pub data Marked { net: read Net, marks: List<Mark> } where marks.size == net.nodes.size

// The partners have the same marks and origins.
pub spec fn Marked.renumbers_to(self, other: Marked, partners: [Size]) -> Bool {
  @net.renumbers_to(other.net, partners)
    and every node, mark in @marks { mark == other.marks[partners[node]] }
}

pub fn Marked.of(net: Net, classes: [Size], fingerprints: [u64]) -> Marked {
  marks = List.filled_by(classes.size, node => Mark {
    class: classes[node],
    fingerprint: fingerprints[node],
  })

  Marked { net, marks }
}

// The nodes that have each mark, in rising order.
pub fn Marked.nodes_by_mark(self) -> Map<Mark, List<Size>> {
  claim lists_by_mark(result, @marks, @marks.size)

  var by_mark = Map<Mark, List<Size>>()
  for node, mark in @marks {
    invariant lists_by_mark(by_mark, @marks, node)

    by_mark.get_or_insert(mark, []).push(node)
  }

  by_mark
}

// Each of the first `count` nodes is listed under its mark.
pub spec fn lists_by_mark(lists: Map<Mark, List<Size>>, marks: [Mark], count: Int) -> Bool {
  count <= marks.size
    and (every _, listed in lists { is_rising(listed, count) })
    and every node in 0..count { lists.get(marks[node]) is some(listed) and listed.has(node) }
}
