// Finds which node of one net is which node of another. It never sees a label.
//
// An input has only one origin, so pairing two nodes decides the partners of all that lead to them.
// But a result can have many readers, in no order, so their partners have to be guessed, and a
// guess may have to be taken back.
//
// Whichever of some twins is guessed, the same origins are paired, so a node has two turns. The
// first pairs just its origins, and tries only one of each set of twins. The second pairs the node
// itself. Otherwise, a row with three twins on each link would be tried in three times as many ways
// for each link.

import ../wiring { Source, same_ends }
import ./guess_order { guess_order }
import ./marks { Mark, Marked, lists_by_mark }
import ./net { is_rising }
import ./pairs { Pairs }
import ./twins { Twins, are_twins }

part proofs/guessing, proofs/branches, proofs/progress

// The partner in `theirs` of each node in `ours`, or none if they can't all be paired.
pub fn pair_nodes(ours: Marked, theirs: Marked) -> List<Size>? {
  require ours.marks.size == theirs.marks.size
  claim never panics
  claim terminates
  claim if result is some(partners) { ours.renumbers_to(theirs, partners) }
  claim every partners: List<Size> {
    if ours.renumbers_to(theirs, partners) { result is not none }
  }

  Search.new(ours, theirs).run()
}

// `by_mark` and `twins` are about their nodes.
type Search { ours: read Marked, theirs: read Marked, by_mark: Map<Mark, List<Size>>, twins: Twins }
  where ours.marks.size == theirs.marks.size == twins.count()
  claim lists_by_mark(@by_mark, @theirs.marks, @theirs.marks.size), @twins.are_those_of(@theirs)

fn Search.new(ours: Marked, theirs: Marked) -> Search {
  require ours.marks.size == theirs.marks.size

  by_mark = theirs.nodes_by_mark()
  twins = Twins.of(theirs, by_mark)
  Search { ours, theirs, by_mark, twins }
}

fn Search.count(self) -> Size { @ours.marks.size }

// Each turn takes the first guess that fits, unless earlier guesses have left it nothing to pair.
fn Search.run(self) -> List<Size>? {
  claim never panics
  claim terminates
  claim if result is some(partners) { @is_solution(partners) }
  claim every solution: List<Size> {
    if @is_solution(solution) { result is not none }
  }

  order = guess_order(@ours.net, @ours.marks.map(mark => @by_mark.get(mark)?.size else 0))

  // `guesses` has each past turn's guess, if it needed one. Their nodes before `untried` have been
  // ruled out for this turn.
  var pairs = Pairs.new(@count()), guesses = List<Size?>(), untried: Size = 0
  while pairs.turn < 2 * order.size {
    invariant @is_sound(pairs), takes_turns(pairs, order, guesses), untried <= @count()
    invariant every solution: List<Size> {
      if @is_solution(solution) { @is_ahead(solution, pairs, order, guesses, untried) }
    }

    decreases Progress { nodes: @count(), guesses, untried }.room(2 * order.size)

    spec before = Progress { nodes: @count(), guesses, untried }
    node = order[pairs.turn / 2]
    if not @needs_guess(pairs, node) {
      guesses.push(none)
      untried = 0
    } else if @next_candidate(pairs, node, untried) is some(candidate) {
      if @guess(edit pairs, node, candidate) {
        guesses.push(candidate)
        untried = 0
      } else {
        untried = candidate + 1
      }
    } else {
      prove @is_stuck(pairs)
      turn = try @turn_to_blame(pairs)
      untried = (guesses[turn] else panic("a turn that made pairs had a guess")) + 1
      guesses.truncate(turn)
    }

    pairs.start_turn(guesses.size)
    proof before.takes_room(
      Progress { nodes: @count(), guesses, untried },
      min(before.guesses.size, guesses.size),
      2 * order.size,
    )
  }

  prove every node in 0..@count() { order.has(node) and pairs.partners[node] is not none }
  List.filled_by(@count(), node => pairs.partner(node))
}

// Whether this is the first of a node's two turns.
fn is_for_origins(turn: Size) -> Bool { turn % 2 == 0 }

// The node is still free, and in its first turn, so is one of its origins.
fn Search.needs_guess(self, pairs: Pairs, node: Size) -> Bool {
  require pairs.partners.size == @count(), node < @count()
  claim never panics

  if pairs.partners[node] is not none { return false }
  not is_for_origins(pairs.turn)
    or @ours.net.nodes[node].origins.any(
      origin => origin is :output(from) and pairs.partners[from.box] is none
    )
}

// The first of their nodes, from `untried` on, that's free and is worth guessing for `node`.
fn Search.next_candidate(self, pairs: Pairs, node: Size, untried: Size) -> Size? {
  require pairs.partners.size == @count(), node < @count()
  claim never panics
  claim if result is some(candidate) {
    untried <= candidate < @count() and @can_take(pairs, node, candidate)
  }

  // It passes over no solution's guess.
  claim every solution: List<Size> {
    if @is_sound(pairs)
        and @is_finished_by(pairs, solution)
        and @needs_guess(pairs, node)
        and @right_guess(solution, node, pairs.turn) >= untried {
      result is some(candidate) and candidate <= @right_guess(solution, node, pairs.turn)
    }
  }

  listed = @shortlist(pairs, node)
  rest = listed[listed.partition_point(other => other < untried)..]
  rest.first_where(other => @is_worth_guessing(pairs, node, other))
}

fn Search.is_worth_guessing(self, pairs: Pairs, node: Size, other: Size) -> Bool {
  require pairs.partners.size == @count(), node < @count(), other < @count()
  claim never panics
  claim if result { @can_take(pairs, node, other) }
  claim every solution: List<Size> {
    if @is_sound(pairs)
        and @is_finished_by(pairs, solution)
        and @needs_guess(pairs, node)
        and @right_guess(solution, node, pairs.turn) == other {
      result
    }
  } by {
    // Taking a twin of the node's partner would have paired all the node's origins.
    if @is_sound(pairs) and pairs.owners[other] is some(owner) { prove @is_followed(pairs, owner) }
  }

  @can_take(pairs, node, other)
    and (not is_for_origins(pairs.turn) or @twins.first_of(other) == other)
}

// A node's partner has its mark, and reads the partner of each of its origins. This is the shortest
// of those lists.
fn Search.shortlist(self, pairs: Pairs, node: Size) -> [Size] {
  require pairs.partners.size == @count(), node < @count()
  claim never panics
  claim is_rising(result, @count())
  claim every solution: List<Size> {
    if @is_finished_by(pairs, solution) { result.has(@right_guess(solution, node, pairs.turn)) }
  }

  var listed: [Size] = @by_mark.get(@ours.marks[node]) else return []
  for origin in @ours.net.nodes[node].origins {
    if origin is :output(from) and pairs.partners[from.box] is some(partner) {
      readers = @theirs.net.nodes[partner].readers[..]
      if readers.size < listed.size { listed = readers }
    }
  }

  listed
}

// Pairs two nodes, or in a first turn just their origins, and then all that lead to those. It stops
// and returns false if they don't fit.
fn Search.guess(self, edit pairs: Pairs, node: Size, candidate: Size) -> Bool {
  require pairs.partners.size == @count(),
    pairs.partners[node] is none,
    @can_take(pairs, node, candidate)
  claim never panics
  claim terminates
  claim @extends(old pairs, pairs), is_for_origins(pairs.turn) or pairs.partners[node] == candidate
  claim if result and @is_sound(old pairs) { @is_sound(pairs) }

  // An input has one origin, so each new pair is forced by the first.
  claim every solution: List<Size> {
    if @is_finished_by(old pairs, solution)
        and @right_guess(solution, node, old pairs.turn) == candidate {
      result and agrees(pairs, solution)
    }
  }

  var done = pairs.trail.size
  if not is_for_origins(pairs.turn) {
    pairs.add(node, candidate)
  } else if not @pair_origins(edit pairs, node, candidate) {
    return false
  }

  while done < pairs.trail.size {
    invariant @extends(old pairs, pairs),
      is_for_origins(pairs.turn) or pairs.partners[node] == candidate
    invariant if @is_sound(old pairs) {
      every followed in pairs.trail[..done] { @is_followed(pairs, followed) }
    }

    invariant every solution: List<Size> {
      if @is_finished_by(old pairs, solution)
          and @right_guess(solution, node, old pairs.turn) == candidate {
        agrees(pairs, solution)
      }
    }

    decreases @count() - done

    next = pairs.trail[done]
    if not @pair_origins(edit pairs, next, pairs.partner(next)) { return false }
    done += 1
  }

  true
}

fn Search.pair_origins(self, edit pairs: Pairs, node: Size, other: Size) -> Bool {
  require pairs.partners.size == @count(), node < @count(), other < @count()
  claim never panics
  claim @extends(old pairs, pairs)
  claim if result and pairs.partners[node] == other and pairs.turns[node] == pairs.turn {
    @is_followed(pairs, node)
  }

  claim every solution: List<Size> {
    if @is_finished_by(old pairs, solution) and are_twins(@theirs, solution[node], other) {
      result and agrees(pairs, solution)
    }
  }

  ours = @ours.net.nodes[node].origins
  theirs = @theirs.net.nodes[other].origins
  if ours.size != theirs.size { return false }

  for port, origin in ours {
    invariant every solution: List<Size> {
      if @is_finished_by(old pairs, solution) and are_twins(@theirs, solution[node], other) {
        agrees(pairs, solution)
      }
    }

    invariant every done in 0..port { are_paired(pairs, ours[done], theirs[done], pairs.turn) }

    if not @pair_origin(edit pairs, origin, theirs[port]) { return false }
  }

  true
}

fn Search.pair_origin(self, edit pairs: Pairs, ours: Source, theirs: Source) -> Bool {
  :output(from) = ours else return ours == theirs
  :output(to) = theirs else return false
  if from.port != to.port { return false }
  if pairs.partners[from.box] is some(partner) { return partner == to.box }
  if not @can_take(pairs, from.box, to.box) { return false }

  pairs.add(from.box, to.box)
  true
}

fn Search.can_take(self, pairs: Pairs, node: Size, other: Size) -> Bool {
  pairs.owners[other] is none and @ours.marks[node] == @theirs.marks[other]
}

// The turn to go back to when a node can't be paired, or none if no other guess could help.
//
// The pairs after the last open one are whole branches, which no free node is wired to. Any other
// way to pair those would only swap branches that are just alike, and the node would be stuck
// again. Without this, thousands of alike branches would be tried in every order.
fn Search.turn_to_blame(self, pairs: Pairs) -> Size? {
  require pairs.partners.size == @count()
  claim never panics
  claim if result is some(turn) {
    any node in pairs.trail { pairs.turns[node] == turn }
  }

  // No solution has all the pairs up to the end of that turn.
  claim every solution: List<Size> {
    if @is_sound(pairs) and @is_stuck(pairs) and @is_solution(solution) {
      not agrees_before(pairs, (result else -1) + 1, solution)
    }
  } by {
    swap = BranchSwap { search: self, pairs, turn: (result else -1) + 1, solution }
    prove @is_closed_from(pairs, swap.turn)
    if swap.is_valid() { swap.keeps_a_solution() }
  }

  for at, node in reverse pairs.trail {
    invariant every later in pairs.trail[at..] { @is_closed(pairs, later) }

    if @is_open(pairs, node) { return pairs.turns[node] }
  }

  none
}

// The node or its partner has a reader that's still free.
fn Search.is_open(self, pairs: Pairs, node: Size) -> Bool {
  require pairs.partners.size == @count(), pairs.partners[node] is not none
  claim never panics
  claim result != @is_closed(pairs, node)

  @ours.net.nodes[node].readers.any(reader => pairs.partners[reader] is none)
    or @theirs.net.nodes[pairs.partner(node)].readers.any(reader => pairs.owners[reader] is none)
}
