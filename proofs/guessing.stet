// What the search for flows knows about the pairs that it has made. None of this is compiled.

part of flow_search

spec fn Search.is_solution(self, partners: [Size]) -> Bool { @ours.renumbers_to(@theirs, partners) }

// Each of the first `count` nodes is listed under its mark.
spec fn lists_by_mark(lists: Map<Mark, List<Size>>, marks: [Mark], count: Int) -> Bool {
  count <= marks.size
    and (every _, listed in lists { is_rising(listed, count) })
    and every node in 0..count { lists.get(marks[node]) is some(listed) and listed.has(node) }
}

// The origins are the same input, or the same port of nodes that were paired by this turn.
spec fn are_paired(pairs: Pairs, ours: Source, theirs: Source, turn: Int) -> Bool {
  match ours {
    :input(_) => ours == theirs
    :output(from) => theirs is :output(to)
      and from.port == to.port
      and pairs.is_before(from.box, turn + 1)
      and pairs.partners[from.box] == to.box
  }
}

// If a node has a partner, their origins were paired in the same turn or an earlier one.
spec fn Search.is_followed(self, pairs: Pairs, node: Int) -> Bool {
  require pairs.partners.size == @count(), 0 <= node < @count()

  partner = pairs.partners[node] else return true
  ours = @ours.net.nodes[node].origins
  theirs = @theirs.net.nodes[partner].origins
  ours.size == theirs.size
    and every port, origin in ours { are_paired(pairs, origin, theirs[port], pairs.turns[node]) }
}

spec fn Search.keeps_marks(self, pairs: Pairs) -> Bool {
  pairs.partners.size == @count() and every node, found in pairs.partners {
    if found is some(partner) { @ours.marks[node] == @theirs.marks[partner] }
  }
}

spec fn Search.is_sound(self, pairs: Pairs) -> Bool {
  @keeps_marks(pairs) and every node in 0..@count() { @is_followed(pairs, node) }
}

// More pairs have been made in the same turn, each of two nodes with the same mark.
spec fn Search.extends(self, before: Pairs, after: Pairs) -> Bool {
  before.grows_to(after) and if @keeps_marks(before) { @keeps_marks(after) }
}

// Each node whose turn is past has a partner, and each turn that made any pairs began with its own.
spec fn takes_turns(pairs: Pairs, order: [Size]) -> Bool {
  pairs.turn <= order.size
    and (every turn in 0..pairs.turn { pairs.is_before(order[turn], turn + 1) })
    and every node, partner in pairs.partners {
      turn = pairs.turns[node]
      if partner is not none {
        turn < order.size
          and pairs.is_before(order[turn], turn + 1)
          and not pairs.is_before(order[turn], turn)
      }
    }
}
