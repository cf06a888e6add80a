// Finds the *twins* in a net, which are nodes with the same mark and the same origins.

import ../wiring { Source }
import ./marks { Mark, Marked }

// `first_of` has the first of each node's twins, which may be the node itself.
pub type Twins { pub readonly first_of: List<Size> }

pub fn Twins.of(marked: Marked, by_mark: Map<Mark, List<Size>>) -> Twins {
  claim never panics
  claim result.are_those_of(marked)

  var seen = Map<(Mark, List<Source>), Size>(), firsts = List<Size>()
  for node, mark in marked.marks {
    invariant firsts.size == node
    invariant every key, first in seen {
      first < node
        and firsts[first] == first
        and key == (marked.marks[first], marked.net.nodes[first].origins)
    }

    invariant every done, first in firsts {
      first < node and are_twins(marked, done, first) and firsts[first] == first
    }

    // Most marks belong to one node, whose origins needn't be copied into the Map.
    if by_mark.get(mark)?.size == 1 {
      firsts.push(node)
    } else {
      firsts.push(seen.get_or_insert((mark, marked.net.nodes[node].origins), node))
    }
  }

  Twins { first_of: firsts }
}

// Each node's first twin is a twin of it, and is its own first twin.
pub spec fn Twins.are_those_of(self, marked: Marked) -> Bool {
  @first_of.size == marked.marks.size and every node, first in @first_of {
    are_twins(marked, node, first) and @first_of[first] == first
  }
}

pub spec fn are_twins(marked: Marked, node: Int, other: Int) -> Bool {
  0 <= node < marked.marks.size
    and 0 <= other < marked.marks.size
    and marked.marks[node] == marked.marks[other]
    and marked.net.nodes[node].origins == marked.net.nodes[other].origins
}
