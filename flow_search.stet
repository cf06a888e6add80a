// Finds which node of one net is which node of another. It never sees a label.
//
// An input has only one origin, so pairing two nodes decides the partners of all that lead to them.
// But a result can have many readers, in no order, so their partners have to be guessed, and a
// guess may have to be taken back.

import ./guess_order { guess_order }
import ./net { Net, is_rising }
import ./pairs { Pairs }
import ./wiring { Source, same_ends }

part proofs/guessing, proofs/branches, proofs/progress

// Nodes can only be partners if they have the same mark.
pub data Mark { class: Size, fingerprint: u64 }

pub data Marked { net: read Net, marks: List<Mark> } where marks.size == net.nodes.size

// The partners have the same marks and origins.
pub spec fn Marked.renumbers_to(self, other: Marked, partners: [Size]) -> Bool {
  @net.renumbers_to(other.net, partners)
    and every node, mark in @marks { mark == other.marks[partners[node]] }
}

// The partner in `theirs` of each node in `ours`, or none if they can't all be paired.
pub fn find_partners(ours: Marked, theirs: Marked) -> List<Size>? {
  require ours.marks.size == theirs.marks.size
  claim never panics
  claim terminates
  claim if result is some(partners) { ours.renumbers_to(theirs, partners) }
  claim every partners: List<Size> {
    if ours.renumbers_to(theirs, partners) { result is not none }
  }

  Search.new(ours, theirs).run()
}

// `by_mark` lists their nodes, in rising order.
type Search { ours: read Marked, theirs: read Marked, by_mark: Map<Mark, List<Size>> }
  where ours.marks.size == theirs.marks.size
  claim lists_by_mark(@by_mark, @theirs.marks, @theirs.marks.size)

fn Search.new(ours: Marked, theirs: Marked) -> Search {
  require ours.marks.size == theirs.marks.size

  var by_mark = Map<Mark, List<Size>>()
  for node, mark in theirs.marks {
    invariant lists_by_mark(by_mark, theirs.marks, node)

    by_mark.get_or_insert(mark, []).push(node)
  }

  Search { ours, theirs, by_mark }
}

fn Search.count(self) -> Size { @ours.marks.size }

// Each node in turn takes the first partner that fits, unless an earlier guess has given it one.
fn Search.run(self) -> List<Size>? {
  claim never panics
  claim terminates
  claim if result is some(partners) { @is_solution(partners) }
  claim every solution: List<Size> {
    if @is_solution(solution) { result is not none }
  }

  order = guess_order(@ours.net, @ours.marks.map(mark => @by_mark.get(mark)?.size else 0))

  // Their nodes before `untried` have been ruled out for the node whose turn it is.
  var pairs = Pairs.new(@count()), untried: Size = 0
  while pairs.turn < order.size {
    invariant @is_sound(pairs), takes_turns(pairs, order), untried <= @count()
    invariant every solution: List<Size> {
      if @is_solution(solution) { is_ahead(solution, pairs, order, untried) }
    }

    decreases (Progress { pairs, order, untried }.room(order.size), order.size - pairs.turn)

    spec before = Progress { pairs, order, untried }
    node = order[pairs.turn]
    if pairs.partners[node] is not none {
      pairs.start_turn(pairs.turn + 1)
      untried = 0
      proof before.takes_room(Progress { pairs, order, untried }, order.size, order.size)
    } else if @next_candidate(pairs, node, untried) is some(candidate) {
      if not @guess(edit pairs, node, candidate) { pairs.start_turn(pairs.turn) }
      untried = candidate + 1
      proof before.takes_room(Progress { pairs, order, untried }, pairs.turn, order.size)
    } else {
      prove @is_stuck(pairs)
      turn = try @turn_to_blame(pairs)
      prove turn < order.size, pairs.is_before(order[turn], turn + 1)
      untried = pairs.partner(order[turn]) + 1
      pairs.start_turn(turn)
      proof before.takes_room(Progress { pairs, order, untried }, turn, order.size)
    }
  }

  prove every node in 0..@count() { order.has(node) and pairs.partners[node] is not none }
  List.filled_by(@count(), node => pairs.partner(node))
}

// The first of their nodes, from `untried` on, that's free and might be the partner of `node`.
fn Search.next_candidate(self, pairs: Pairs, node: Size, untried: Size) -> Size? {
  require pairs.partners.size == @count(), node < @count()
  claim never panics
  claim if result is some(candidate) {
    untried <= candidate < @count() and @can_take(pairs, node, candidate)
  }

  // It passes over no solution's partner.
  claim every solution: List<Size> {
    if @is_finished_by(pairs, solution)
        and pairs.partners[node] is none
        and solution[node] >= untried {
      result is some(candidate) and candidate <= solution[node]
    }
  }

  listed = @shortlist(pairs, node)
  rest = listed[listed.partition_point(other => other < untried)..]
  rest.first_where(other => @can_take(pairs, node, other))
}

// A node's partner has its mark, and reads the partner of each of its origins. This is the shortest
// of those lists.
fn Search.shortlist(self, pairs: Pairs, node: Size) -> [Size] {
  require pairs.partners.size == @count(), node < @count()
  claim never panics
  claim is_rising(result, @count())
  claim every solution: List<Size> {
    if @is_finished_by(pairs, solution) { result.has(solution[node]) }
  }

  var listed: [Size] = @by_mark.get(@ours.marks[node]) else return []
  for origin in @ours.net.nodes[node].origins {
    if origin is :output(from) and pairs.partners[from.box] is some(partner) {
      readers = @theirs.net.nodes[partner].readers[..]
      if readers.size < listed.size { listed = readers }
    }
  }

  listed
}

// Pairs two nodes, and then all that lead to them. It stops and returns false if those don't fit.
fn Search.guess(self, edit pairs: Pairs, node: Size, candidate: Size) -> Bool {
  require pairs.partners.size == @count(),
    pairs.partners[node] is none,
    @can_take(pairs, node, candidate)
  claim never panics
  claim terminates
  claim @extends(old pairs, pairs), pairs.partners[node] == candidate
  claim if result and @is_sound(old pairs) { @is_sound(pairs) }

  // An input has one origin, so each new pair is forced by the first.
  claim every solution: List<Size> {
    if @is_finished_by(old pairs, solution) and solution[node] == candidate {
      result and agrees(pairs, solution)
    }
  }

  var done = pairs.trail.size
  pairs.add(node, candidate)
  while done < pairs.trail.size {
    invariant @extends(old pairs, pairs), pairs.partners[node] == candidate
    invariant if @is_sound(old pairs) {
      every followed in pairs.trail[..done] { @is_followed(pairs, followed) }
    }

    invariant every solution: List<Size> {
      if @is_finished_by(old pairs, solution) and solution[node] == candidate {
        agrees(pairs, solution)
      }
    }

    decreases @count() - done

    if not @pair_origins(edit pairs, pairs.trail[done]) { return false }
    done += 1
  }

  true
}

fn Search.pair_origins(self, edit pairs: Pairs, node: Size) -> Bool {
  require pairs.partners.size == @count(), pairs.partners[node] is not none
  claim never panics
  claim @extends(old pairs, pairs)
  claim if result and pairs.turns[node] == pairs.turn { @is_followed(pairs, node) }
  claim every solution: List<Size> {
    if @is_finished_by(old pairs, solution) { result and agrees(pairs, solution) }
  }

  ours = @ours.net.nodes[node].origins
  theirs = @theirs.net.nodes[pairs.partner(node)].origins
  if ours.size != theirs.size { return false }

  for port, origin in ours {
    invariant every solution: List<Size> {
      if @is_finished_by(old pairs, solution) { agrees(pairs, solution) }
    }

    invariant every done in 0..port { are_paired(pairs, ours[done], theirs[done], pairs.turn) }

    if not @pair_origin(edit pairs, origin, theirs[port]) { return false }
  }

  true
}

fn Search.pair_origin(self, edit pairs: Pairs, ours: Source, theirs: Source) -> Bool {
  :output(from) = ours else return ours == theirs
  :output(to) = theirs else return false
  if from.port != to.port { return false }
  if pairs.partners[from.box] is some(partner) { return partner == to.box }
  if not @can_take(pairs, from.box, to.box) { return false }

  pairs.add(from.box, to.box)
  true
}

fn Search.can_take(self, pairs: Pairs, node: Size, other: Size) -> Bool {
  pairs.owners[other] is none and @ours.marks[node] == @theirs.marks[other]
}

// The turn to go back to when a node can't be paired, or none if no other guess could help.
//
// The pairs after the last open one are whole branches, which no free node is wired to. Any other
// way to pair those would only swap branches that are just alike, and the node would be stuck
// again. Without this, thousands of alike branches would be tried in every order.
fn Search.turn_to_blame(self, pairs: Pairs) -> Size? {
  require pairs.partners.size == @count()
  claim never panics
  claim if result is some(turn) {
    any node in pairs.trail { pairs.turns[node] == turn }
  }

  // No solution has all the pairs up to the end of that turn.
  claim every solution: List<Size> {
    if @is_sound(pairs) and @is_stuck(pairs) and @is_solution(solution) {
      not agrees_before(pairs, (result else -1) + 1, solution)
    }
  } by {
    swap = Swap { search: self, pairs, turn: (result else -1) + 1, solution }
    prove @is_closed_from(pairs, swap.turn)
    if swap.is_valid() { swap.keeps_a_solution() }
  }

  for at, node in reverse pairs.trail {
    invariant every later in pairs.trail[at..] { @is_closed(pairs, later) }

    if @is_open(pairs, node) { return pairs.turns[node] }
  }

  none
}

// The node or its partner has a reader that's still free.
fn Search.is_open(self, pairs: Pairs, node: Size) -> Bool {
  require pairs.partners.size == @count(), pairs.partners[node] is not none
  claim never panics
  claim result != @is_closed(pairs, node)

  @ours.net.nodes[node].readers.any(reader => pairs.partners[reader] is none)
    or @theirs.net.nodes[pairs.partner(node)].readers.any(reader => pairs.owners[reader] is none)
}
