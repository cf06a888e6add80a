// Finds the *twins* in a net, which are nodes with the same mark and the same origins.

import ../wiring { Source }
import ./marks { Mark, Marked }

pub type Twins { firsts: List<Size> }

pub fn Twins.of(marked: Marked, by_mark: Map<Mark, List<Size>>) -> Twins {
  claim never panics
  claim result.are_those_of(marked)

  var seen = Map<(Mark, List<Source>), Size>(), firsts = List<Size>()
  for node, mark in marked.marks {
    invariant firsts.size == node
    invariant every key, first in seen {
      first < node
        and firsts[first] == first
        and key == (marked.marks[first], marked.net.nodes[first].origins)
    }

    invariant every done, first in firsts {
      first < node and are_twins(marked, done, first) and firsts[first] == first
    }

    // Most marks belong to one node, whose origins needn't be copied into the Map.
    if by_mark.get(mark)?.size == 1 {
      firsts.push(node)
    } else {
      firsts.push(seen.get_or_insert((mark, marked.net.nodes[node].origins), node))
    }
  }

  Twins { firsts }
}

// How many nodes the net has.
pub fn Twins.count(self) -> Size { @firsts.size }

// The first of a node's twins, which may be itself.
pub fn Twins.first_of(self, node: Size) -> Size { @firsts[node] }

// Each node's first twin is a twin of it, and is its own first twin.
pub spec fn Twins.are_those_of(self, marked: Marked) -> Bool {
  @firsts.size == marked.marks.size
    and every node, first in @firsts { are_twins(marked, node, first) and @firsts[first] == first }
}

pub spec fn are_twins(marked: Marked, node: Int, other: Int) -> Bool {
  0 <= node < marked.marks.size
    and 0 <= other < marked.marks.size
    and marked.marks[node] == marked.marks[other]
    and marked.net.nodes[node].origins == marked.net.nodes[other].origins
}
