// Finds which node of one net is which node of another. It never sees a label.
//
// An input has only one origin, so pairing two nodes decides the partners of all that lead to them.
// But a result can have many readers, in no order, so their partners have to be guessed, and a
// guess may have to be taken back. The search goes in turns, each of which has one Goal and makes
// at most one guess.

import ../wiring { Source, same_ends }
import ./goals { Goal, goals_for }
import ./guess_order { guess_order }
import ./marks { Mark, Marked, lists_by_mark }
import ./net { is_rising }
import ./pairs { Pairs }
import ./twins { Twins, are_twins }

part proofs/guessing, proofs/branches, proofs/progress

// The partner in `theirs` of each node in `ours`, or none if they can't all be paired.
pub fn pair_nodes(ours: Marked, theirs: Marked) -> List<Size>? {
  require ours.marks.size == theirs.marks.size
  claim never panics
  claim terminates
  claim if result is some(partners) { ours.renumbers_to(theirs, partners) }
  claim every partners: List<Size> {
    if ours.renumbers_to(theirs, partners) { result is not none }
  }

  Search.new(ours, theirs).run()
}

// `by_mark` and `twins` are about their nodes.
type Search { ours: read Marked, theirs: read Marked, by_mark: Map<Mark, List<Size>>, twins: Twins }
  where ours.marks.size == theirs.marks.size == twins.first_of.size
  claim lists_by_mark(@by_mark, @theirs.marks, @theirs.marks.size), @twins.are_those_of(@theirs)

fn Search.new(ours: Marked, theirs: Marked) -> Search {
  require ours.marks.size == theirs.marks.size

  by_mark = theirs.nodes_by_mark()
  twins = Twins.of(theirs, by_mark)
  Search { ours, theirs, by_mark, twins }
}

fn Search.count(self) -> Size { @ours.marks.size }

// Each turn takes the first guess that fits, unless earlier guesses have already met its goal.
fn Search.run(self) -> List<Size>? {
  claim never panics
  claim terminates
  claim if result is some(partners) { @is_solution(partners) }
  claim every solution: List<Size> {
    if @is_solution(solution) { result is not none }
  }

  order = guess_order(@ours.net, @ours.marks.map(mark => @by_mark.get(mark)?.size else 0))
  goals = goals_for(order)

  // `guesses` has each past turn's guess, if it needed one. Their nodes before `untried` have been
  // ruled out for this turn.
  var pairs = Pairs.new(@count()), guesses = List<Size?>(), untried: Size = 0
  while pairs.turn < goals.size {
    invariant @is_sound(pairs), takes_turns(pairs, goals, guesses), untried <= @count()
    invariant every solution: List<Size> {
      if @is_solution(solution) { @is_ahead(solution, pairs, goals, guesses, untried) }
    }

    decreases Progress { nodes: @count(), guesses, untried }.room(goals.size)

    spec before = Progress { nodes: @count(), guesses, untried }
    goal = goals[pairs.turn]
    if not @needs_guess(pairs, goal) {
      guesses.push(none)
      untried = 0
    } else if @next_guess(pairs, goal, untried) is some(guess) {
      if @try_guess(edit pairs, goal, guess) {
        guesses.push(guess)
        untried = 0
      } else {
        untried = guess + 1
      }
    } else {
      prove @is_stuck(pairs)
      turn = try @turn_to_blame(pairs)
      untried = (guesses[turn] else panic("a turn that made pairs had a guess")) + 1
      guesses.truncate(turn)
    }

    pairs.start_turn(guesses.size)
    proof before.takes_room(
      Progress { nodes: @count(), guesses, untried },
      min(before.guesses.size, guesses.size),
      goals.size,
    )
  }

  prove every node in 0..@count() { order.has(node) and pairs.partners[node] is not none }
  List.filled_by(@count(), node => pairs.partner(node))
}

// Some of what the goal is to pair is still free. The origins of a paired node never are.
fn Search.needs_guess(self, pairs: Pairs, goal: Goal) -> Bool {
  require pairs.partners.size == @count(), goal.node < @count()
  claim never panics

  match goal.wanted {
    :origins => pairs.partners[goal.node] is none and @has_free_origin(pairs, goal.node)
    :partner => pairs.partners[goal.node] is none
  }
}

fn Search.has_free_origin(self, pairs: Pairs, node: Size) -> Bool {
  @ours.net.nodes[node].origins.any(
    origin => origin is :output(from) and pairs.partners[from.box] is none
  )
}

// The first of their nodes, from `untried` on, that's worth guessing for the goal.
fn Search.next_guess(self, pairs: Pairs, goal: Goal, untried: Size) -> Size? {
  require pairs.partners.size == @count(), goal.node < @count()
  claim never panics
  claim if result is some(guess) {
    untried <= guess < @count() and @can_take(pairs, goal.node, guess)
  }

  // It passes over no solution's guess.
  claim every solution: List<Size> {
    if @is_sound(pairs)
        and @is_finished_by(pairs, solution)
        and @needs_guess(pairs, goal)
        and @right_guess(solution, goal) >= untried {
      result is some(guess) and guess <= @right_guess(solution, goal)
    }
  }

  listed = @shortlist(pairs, goal)
  rest = listed[listed.partition_point(other => other < untried)..]
  match goal.wanted {
    :origins => rest.first_where(other => @can_stand_in(pairs, goal.node, other))
    :partner => rest.first_where(other => @can_take(pairs, goal.node, other))
  }
}

// Whether `other` is worth guessing for the node's origins, which only the first of some twins is.
fn Search.can_stand_in(self, pairs: Pairs, node: Size, other: Size) -> Bool {
  spec goal = Goal { node, wanted: :origins }

  require pairs.partners.size == @count(), node < @count(), other < @count()
  claim never panics
  claim if result { @can_take(pairs, node, other) }
  claim every solution: List<Size> {
    if @is_sound(pairs)
        and @is_finished_by(pairs, solution)
        and @needs_guess(pairs, goal)
        and @right_guess(solution, goal) == other {
      result
    }
  } by {
    // Taking a twin of the node's partner would have paired all the node's origins.
    if @is_sound(pairs) and pairs.owners[other] is some(owner) { prove @is_followed(pairs, owner) }
  }

  @can_take(pairs, node, other) and @twins.first_of[other] == other
}

// A node's partner has its mark, and reads the partner of each of its origins, and so do the
// partner's twins. This is the shortest of those lists.
fn Search.shortlist(self, pairs: Pairs, goal: Goal) -> [Size] {
  require pairs.partners.size == @count(), goal.node < @count()
  claim never panics
  claim is_rising(result, @count())
  claim every solution: List<Size> {
    if @is_finished_by(pairs, solution) { result.has(@right_guess(solution, goal)) }
  }

  var listed: [Size] = @by_mark.get(@ours.marks[goal.node]) else return []
  for origin in @ours.net.nodes[goal.node].origins {
    if origin is :output(from) and pairs.partners[from.box] is some(partner) {
      readers = @theirs.net.nodes[partner].readers[..]
      if readers.size < listed.size { listed = readers }
    }
  }

  listed
}

// Makes the pairs that a guess calls for, and all that follow from them. It stops and returns false
// if they don't fit.
fn Search.try_guess(self, edit pairs: Pairs, goal: Goal, guess: Size) -> Bool {
  require pairs.partners.size == @count(),
    pairs.partners[goal.node] is none,
    @can_take(pairs, goal.node, guess)
  claim never panics
  claim terminates
  claim @extends(old pairs, pairs),
    if goal.wanted is :partner { pairs.partners[goal.node] == guess }
  claim if result and @is_sound(old pairs) { @is_sound(pairs) }
  claim every solution: List<Size> {
    if @is_finished_by(old pairs, solution) and @right_guess(solution, goal) == guess {
      result and agrees(pairs, solution)
    }
  }

  first_new = pairs.trail.size
  match goal.wanted {
    :origins => if not @pair_origins(edit pairs, goal.node, guess) { return false }
    :partner => pairs.add(goal.node, guess)
  }

  @follow_pairs(edit pairs, first_new)
}

// Pairs all that leads to this turn's pairs, which start at `first_new` in the trail.
fn Search.follow_pairs(self, edit pairs: Pairs, first_new: Size) -> Bool {
  spec is_ready = @is_sound_before(old pairs, first_new)

  require pairs.partners.size == @count()
  claim never panics
  claim terminates
  claim @extends(old pairs, pairs)
  claim if result and is_ready { @is_sound(pairs) }

  // An input has one origin, so each new pair is forced by those before it.
  claim every solution: List<Size> {
    if @is_finished_by(old pairs, solution) { result and agrees(pairs, solution) }
  }

  var done = first_new
  while done < pairs.trail.size {
    invariant if is_ready { @is_sound_before(pairs, done) }
    invariant every solution: List<Size> {
      if @is_finished_by(old pairs, solution) { agrees(pairs, solution) }
    }

    decreases @count() - done

    next = pairs.trail[done]
    if not @pair_origins(edit pairs, next, pairs.partner(next)) { return false }
    done += 1
  }

  true
}

// This is the inner loop of a search that has to guess a lot.
inline fn Search.pair_origins(self, edit pairs: Pairs, node: Size, other: Size) -> Bool {
  require pairs.partners.size == @count(), node < @count(), other < @count()
  claim never panics
  claim @extends(old pairs, pairs)
  claim if result and pairs.partners[node] == other and pairs.turns[node] == pairs.turn {
    @is_followed(pairs, node)
  }

  claim every solution: List<Size> {
    if @is_finished_by(old pairs, solution) and are_twins(@theirs, solution[node], other) {
      result and agrees(pairs, solution)
    }
  }

  ours = @ours.net.nodes[node].origins
  theirs = @theirs.net.nodes[other].origins
  if ours.size != theirs.size { return false }

  for port, origin in ours {
    invariant every solution: List<Size> {
      if @is_finished_by(old pairs, solution) and are_twins(@theirs, solution[node], other) {
        agrees(pairs, solution)
      }
    }

    invariant every done in 0..port { are_paired(pairs, ours[done], theirs[done], pairs.turn) }

    if not @pair_origin(edit pairs, origin, theirs[port]) { return false }
  }

  true
}

fn Search.pair_origin(self, edit pairs: Pairs, ours: Source, theirs: Source) -> Bool {
  :output(from) = ours else return ours == theirs
  :output(to) = theirs else return false
  if from.port != to.port { return false }
  if pairs.partners[from.box] is some(partner) { return partner == to.box }
  if not @can_take(pairs, from.box, to.box) { return false }

  pairs.add(from.box, to.box)
  true
}

fn Search.can_take(self, pairs: Pairs, node: Size, other: Size) -> Bool {
  pairs.owners[other] is none and @ours.marks[node] == @theirs.marks[other]
}

// The turn to go back to when a node can't be paired, or none if no other guess could help.
//
// The pairs after the last open one are whole branches, which no free node is wired to. Any other
// way to pair those would only swap branches that are just alike, and the node would be stuck
// again. Without this, thousands of alike branches would be tried in every order.
fn Search.turn_to_blame(self, pairs: Pairs) -> Size? {
  require pairs.partners.size == @count()
  claim never panics
  claim if result is some(turn) {
    any node in pairs.trail { pairs.turns[node] == turn }
  }

  // No solution has all the pairs up to the end of that turn.
  claim every solution: List<Size> {
    if @is_sound(pairs) and @is_stuck(pairs) and @is_solution(solution) {
      not agrees_before(pairs, (result else -1) + 1, solution)
    }
  } by {
    swap = BranchSwap { search: self, pairs, turn: (result else -1) + 1, solution }
    prove @is_closed_from(pairs, swap.turn)
    if swap.is_valid() { swap.keeps_a_solution() }
  }

  for at, node in reverse pairs.trail {
    invariant every later in pairs.trail[at..] { @is_closed(pairs, later) }

    if @is_open(pairs, node) { return pairs.turns[node] }
  }

  none
}

// The node or its partner has a reader that's still free.
fn Search.is_open(self, pairs: Pairs, node: Size) -> Bool {
  require pairs.partners.size == @count(), pairs.partners[node] is not none
  claim never panics
  claim result != @is_closed(pairs, node)

  @ours.net.nodes[node].readers.any(reader => pairs.partners[reader] is none)
    or @theirs.net.nodes[pairs.partner(node)].readers.any(reader => pairs.owners[reader] is none)
}
