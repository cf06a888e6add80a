// Finds which node of one net is which node of another. It never sees a label.
//
// An input has only one origin, so pairing two nodes decides the partners of all that lead to them.
// But a result can have many readers, in no order, so their partners have to be guessed, and a
// guess may have to be taken back.

import ./guess_order { guess_order }
import ./net { Net }
import ./pairs { Pairs }
import ./wiring { Source }

// Nodes can only be partners if they have the same mark.
pub data Mark { class: Size, fingerprint: u64 }

pub data Marked { net: read Net, marks: List<Mark> } where marks.size == net.nodes.size

// `by_mark` lists their nodes, in rising order.
type Search { ours: Marked, theirs: Marked, by_mark: Map<Mark, List<Size>> }

// The partner in `theirs` of each node in `ours`, or none if they can't all be paired.
pub fn find_partners(take ours: Marked, take theirs: Marked) -> List<Size>? {
  require ours.marks.size == theirs.marks.size

  var by_mark = Map<Mark, List<Size>>()
  for node, mark in theirs.marks { by_mark.get_or_insert(mark, []).push(node) }

  order = guess_order(ours.net, ours.marks.map(mark => by_mark.get(mark)?.size else 0))
  Search { ours, theirs, by_mark }.run(order)
}

// Each node in turn takes the first partner that fits, unless an earlier guess has given it one.
fn Search.run(self, order: [Size]) -> List<Size>? {
  // Their nodes before `untried` have been ruled out for the node whose turn it is.
  var pairs = Pairs.new(@ours.marks.size), untried: Size = 0
  while pairs.turn < order.size {
    node = order[pairs.turn]
    if pairs.partners[node] is not none {
      pairs.start_turn(pairs.turn + 1)
      untried = 0
    } else if @next_candidate(pairs, node, untried) is some(candidate) {
      if not @guess(edit pairs, node, candidate) { pairs.start_turn(pairs.turn) }
      untried = candidate + 1
    } else {
      turn = try @turn_to_blame(pairs)
      untried = pairs.partner(order[turn]) + 1
      pairs.start_turn(turn)
    }
  }

  List.filled_by(@ours.marks.size, node => pairs.partner(node))
}

// The first of their nodes, from `untried` on, that's free and might be the partner of `node`.
fn Search.next_candidate(self, pairs: Pairs, node: Size, untried: Size) -> Size? {
  listed = @shortlist(pairs, node)
  rest = listed[listed.partition_point(other => other < untried)..]
  rest.first_where(other => @can_take(pairs, node, other))
}

// A node's partner has its mark, and reads the partner of each of its origins. This is the shortest
// of those lists.
fn Search.shortlist(self, pairs: Pairs, node: Size) -> [Size] {
  var listed: [Size] = @by_mark.get(@ours.marks[node]) else return []
  for origin in @ours.net.nodes[node].origins {
    if origin is :output(from) and pairs.partners[from.box] is some(partner) {
      readers = @theirs.net.nodes[partner].readers[..]
      if readers.size < listed.size { listed = readers }
    }
  }

  listed
}

// Pairs two nodes, and then all that lead to them. It stops and returns false if those don't fit.
fn Search.guess(self, edit pairs: Pairs, node: Size, candidate: Size) -> Bool {
  var done = pairs.trail.size
  pairs.add(node, candidate)
  while done < pairs.trail.size {
    if not @pair_origins(edit pairs, pairs.trail[done]) { return false }
    done += 1
  }

  true
}

fn Search.pair_origins(self, edit pairs: Pairs, node: Size) -> Bool {
  ours = @ours.net.nodes[node].origins
  theirs = @theirs.net.nodes[pairs.partner(node)].origins
  if ours.size != theirs.size { return false }

  for port, origin in ours {
    if not @pair_origin(edit pairs, origin, theirs[port]) { return false }
  }

  true
}

fn Search.pair_origin(self, edit pairs: Pairs, ours: Source, theirs: Source) -> Bool {
  :output(from) = ours else return ours == theirs
  :output(to) = theirs else return false
  if from.port != to.port { return false }
  if pairs.partners[from.box] is some(partner) { return partner == to.box }
  if not @can_take(pairs, from.box, to.box) { return false }

  pairs.add(from.box, to.box)
  true
}

fn Search.can_take(self, pairs: Pairs, node: Size, other: Size) -> Bool {
  pairs.owners[other] is none and @ours.marks[node] == @theirs.marks[other]
}

// The turn to go back to when a node can't be paired, or none if no other guess could help.
//
// The pairs after the last open one are whole branches, which no free node is wired to. Any other
// way to pair those would only swap branches that are just alike, and the node would be stuck
// again. Without this, thousands of alike branches would be tried in every order.
fn Search.turn_to_blame(self, pairs: Pairs) -> Size? {
  pairs.turns[try pairs.trail.last_where(node => @is_open(pairs, node))]
}

// The node or its partner has a reader that's still free.
fn Search.is_open(self, pairs: Pairs, node: Size) -> Bool {
  @ours.net.nodes[node].readers.any(reader => pairs.partners[reader] is none)
    or @theirs.net.nodes[pairs.partner(node)].readers.any(reader => pairs.owners[reader] is none)
}
