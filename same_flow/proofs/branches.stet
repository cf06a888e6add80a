// Why the search can go back past finished branches. None of this is compiled.
//
// Say that a solution has all the pairs up to the last open one, but gives a free node a partner
// that a later pair has taken. The node can move on to the solution's partner for the taker, and so
// on until it finds one that's free. Its origins move in step with it, so that's a solution too.

part of search

// `solution` has all the pairs from before `turn`, and no later pair is open.
spec data BranchSwap { search: Search, pairs: Pairs, turn: Int, solution: List<Size> }

spec fn BranchSwap.is_valid(self) -> Bool {
  @search.is_sound(@pairs)
    and @search.is_solution(@solution)
    and agrees_before(@pairs, @turn, @solution)
    and @search.is_closed_from(@pairs, @turn)
}

spec fn BranchSwap.is_free(self, node: Int) -> Bool {
  0 <= node < @pairs.partners.size and @pairs.partners[node] is none
}

// The node that has taken the solution's partner for `node`, and then the one that has taken its,
// and so on `count` times.
spec fn BranchSwap.taker(self, node: Size, count: Int) -> Size? {
  require @is_valid(), node < @solution.size
  claim if result is some(taker) { taker < @solution.size }
  decreases count

  if count <= 0 { return node }
  @pairs.owners[@solution[try @taker(node, count - 1)]]
}

// The trails of takers from free nodes never meet, or come back to a node.
proof fn BranchSwap.takers_differ(self, a: Size, a_count: Int, b: Size, b_count: Int) {
  require @is_valid(), @is_free(a), @is_free(b), a_count >= 0, b_count >= 0
  require @taker(a, a_count) is not none, @taker(a, a_count) == @taker(b, b_count)
  claim a == b and a_count == b_count
  decreases a_count

  if a_count > 0 and b_count > 0 { @takers_differ(a, a_count - 1, b, b_count - 1) }
}

spec fn BranchSwap.ends_at(self, node: Size, count: Int) -> Bool {
  require @is_valid(), node < @solution.size

  @taker(node, count) is some(last) and @pairs.owners[@solution[last]] is none
}

// There are only so many nodes.
proof fn BranchSwap.takers_end(self, node: Size) {
  require @is_valid(), @is_free(node)
  claim any count in 0..@solution.size { @ends_at(node, count) }

  size = @solution.size
  if every count in 0..size { not @ends_at(node, count) } {
    takers = range_list(0, size + 1).map(count => @taker(node, count) else node)
    prove every j in 0..size + 1 {
      every i in 0..j { takers[i] != takers[j] }
    } by {
      if takers[i] == takers[j] { @takers_differ(node, i, node, j) }
    }

    pigeonhole_in_range(takers, taker => taker, 0, size)
  }
}

// How many takers a free node has to go past.
spec fn BranchSwap.moves(self, node: Size) -> Int {
  require @is_valid(), @is_free(node)
  claim result >= 0, @ends_at(node, result)

  proof @takers_end(node)

  range_list(0, @solution.size).find_where(count => @ends_at(node, count)) else 0
}

proof fn BranchSwap.ends_once(self, node: Size, count: Int, later: Int) {
  require @is_valid(), node < @solution.size, 0 <= count < later, @ends_at(node, count)
  claim @taker(node, later) is none
  decreases later

  if later > count + 1 { @ends_once(node, count, later - 1) }
}

spec fn BranchSwap.new_partner(self, node: Size) -> Size {
  require @is_valid(), node < @solution.size

  @pairs.partners[node] else @solution[@taker(node, @moves(node)) else node]
}

// A taker has the node's mark and as many inputs.
proof fn BranchSwap.takers_are_alike(self, node: Size, count: Int, taker: Size) {
  spec nodes = @search.ours.net.nodes

  require @is_valid(), node < @solution.size, @taker(node, count) == taker

  claim @search.ours.marks[taker] == @search.ours.marks[node]
  claim nodes[taker].origins.size == nodes[node].origins.size

  decreases count

  if count > 0 and @taker(node, count - 1) is some(before) {
    @takers_are_alike(node, count - 1, before)
  }
}

// A taker's origin is the taker of the node's origin.
proof fn BranchSwap.takers_follow_wires(self, node: Size, count: Int, taker: Size, port: Int) {
  spec nodes = @search.ours.net.nodes

  require @is_valid(), node < @solution.size, @taker(node, count) == taker
  require 0 <= port < nodes[node].origins.size, port < nodes[taker].origins.size

  claim match nodes[node].origins[port] {
    :input(_) => nodes[taker].origins[port] == nodes[node].origins[port]
    :output(from) => nodes[taker].origins[port] is :output(to)
      and from.port == to.port
      and @taker(from.box, count) == to.box
  }

  decreases count

  if count > 0 and @taker(node, count - 1) is some(before) {
    @takers_follow_wires(node, count - 1, before, port)
    prove @search.is_followed(@pairs, taker)
  }
}

// A pair that the solution has is its own taker, and no other's.
proof fn BranchSwap.kept_pairs_stay(self, node: Size, count: Int, taker: Size) {
  require @is_valid(), node < @solution.size, @taker(node, count) == taker
  claim if @pairs.is_before(node, @turn) or @pairs.is_before(taker, @turn) { taker == node }
  decreases count

  if count > 0 and @taker(node, count - 1) is some(before) {
    @kept_pairs_stay(node, count - 1, before)
  }
}

proof fn BranchSwap.new_partner_fits(self, node: Size, port: Int) {
  spec ours = @search.ours.net.nodes[node].origins
  spec theirs = @search.theirs.net.nodes[@new_partner(node)].origins

  require @is_valid(), @is_free(node), 0 <= port < ours.size

  claim port < theirs.size and match ours[port] {
    :input(_) => theirs[port] == ours[port]
    :output(from) =>
      theirs[port] is :output(to) and from.port == to.port and @new_partner(from.box) == to.box
  }

  count = @moves(node)
  if @taker(node, count) is some(last) {
    @takers_are_alike(node, count, last)
    @takers_follow_wires(node, count, last, port)
    if ours[port] is :output(from) and @taker(from.box, count) is some(origin) {
      @kept_pairs_stay(from.box, count, origin)

      // Only a pair that the solution has can have a free reader, on either side.
      prove @search.ours.net.nodes[from.box].readers.has(node)
      prove @is_free(from.box) or @pairs.is_before(from.box, @turn)
      prove theirs[port] is :output(to) and to.box == @solution[origin]
      prove @search.theirs.net.nodes[@solution[origin]].readers.has(@solution[last])

      if @is_free(from.box) {
        prove @ends_at(from.box, count)
        if count < @moves(from.box) { @ends_once(from.box, count, @moves(from.box)) }
      }
    }
  }
}

proof fn BranchSwap.new_partners_differ(self, a: Size, b: Size) {
  require @is_valid(), a < b < @solution.size
  claim @new_partner(a) != @new_partner(b)

  if @is_free(a) and @is_free(b) and @taker(a, @moves(a)) == @taker(b, @moves(b)) {
    @takers_differ(a, @moves(a), b, @moves(b))
  }
}

proof fn BranchSwap.new_partner_is_alike(self, node: Size) {
  require @is_valid(), node < @solution.size
  claim @new_partner(node) < @solution.size
  claim @search.ours.marks[node] == @search.theirs.marks[@new_partner(node)]
  claim @search.ours.net.nodes[node].origins.size
    == @search.theirs.net.nodes[@new_partner(node)].origins.size

  if @is_free(node) and @taker(node, @moves(node)) is some(last) {
    @takers_are_alike(node, @moves(node), last)
  }
}

proof fn BranchSwap.keeps_a_solution(self) {
  require @is_valid()
  claim any swapped: List<Size> { @search.is_solution(swapped) and agrees(@pairs, swapped) }

  (ours, theirs) = (@search.ours, @search.theirs)
  swapped = range_list(0, @solution.size).map(node => @new_partner(node))
  prove every node, partner in swapped {
    partner < swapped.size
      and ours.marks[node] == theirs.marks[partner]
      and ours.net.nodes[node].origins.size == theirs.net.nodes[partner].origins.size
  } by {
    @new_partner_is_alike(node)
  }

  prove every b, partner in swapped {
    every a in 0..b { swapped[a] != partner }
  } by {
    @new_partners_differ(a, b)
  }

  prove every node, partner in swapped {
    same_ends(ours.net.nodes[node].origins, theirs.net.nodes[partner].origins, swapped)
  } by {
    prove every port, origin in ours.net.nodes[node].origins {
      other = theirs.net.nodes[partner].origins[port]
      match origin {
        :input(_) => other == origin
        :output(from) =>
          other is :output(to) and swapped.get(from.box) == to.box and from.port == to.port
      }
    } by {
      if @is_free(node) { @new_partner_fits(node, port) }
    }
  }
}
