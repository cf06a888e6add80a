// What the search for flows knows about the pairs that it has made. None of this is compiled.

part of search

spec fn Search.is_solution(self, partners: [Size]) -> Bool { @ours.renumbers_to(@theirs, partners) }

// The guess that follows the solution.
spec fn Search.right_guess(self, solution: [Size], goal: Goal) -> Size {
  require goal.node < solution.size, solution[goal.node] < @count()

  match goal.wanted {
    :origins => @twins.first_of[solution[goal.node]]
    :partner => solution[goal.node]
  }
}

// The origins are the same input, or the same port of nodes that were paired by this turn.
spec fn are_paired(pairs: Pairs, ours: Source, theirs: Source, turn: Int) -> Bool {
  match ours {
    :input(_) => ours == theirs
    :output(from) => theirs is :output(to)
      and from.port == to.port
      and pairs.is_before(from.box, turn + 1)
      and pairs.partners[from.box] == to.box
  }
}

// If a node has a partner, their origins were paired in the same turn or an earlier one.
spec fn Search.is_followed(self, pairs: Pairs, node: Int) -> Bool {
  require pairs.partners.size == @count(), 0 <= node < @count()

  partner = pairs.partners[node] else return true
  ours = @ours.net.nodes[node].origins
  theirs = @theirs.net.nodes[partner].origins
  ours.size == theirs.size
    and every port, origin in ours { are_paired(pairs, origin, theirs[port], pairs.turns[node]) }
}

spec fn Search.keeps_marks(self, pairs: Pairs) -> Bool {
  pairs.partners.size == @count() and every node, found in pairs.partners {
    if found is some(partner) { @ours.marks[node] == @theirs.marks[partner] }
  }
}

spec fn Search.is_sound(self, pairs: Pairs) -> Bool {
  @keeps_marks(pairs) and every node in 0..@count() { @is_followed(pairs, node) }
}

// The same for the first `count` pairs of the trail. The rest were made in this turn, and their
// origins may still be free.
spec fn Search.is_sound_before(self, pairs: Pairs, count: Int) -> Bool {
  @keeps_marks(pairs) and every at, node in pairs.trail {
    if at < count { @is_followed(pairs, node) } else { pairs.turns[node] == pairs.turn }
  }
}

// More pairs have been made in the same turn, each of two nodes with the same mark.
spec fn Search.extends(self, before: Pairs, after: Pairs) -> Bool {
  before.grows_to(after) and if @keeps_marks(before) { @keeps_marks(after) }
}

// Each past turn for a partner has found one, and each pair was made in a past turn, by a guess.
spec fn takes_turns(pairs: Pairs, goals: [Goal], guesses: [Size?]) -> Bool {
  pairs.turn == guesses.size
    and pairs.turn <= goals.size
    and (every turn, goal in goals {
      if turn < pairs.turn and goal.wanted is :partner { pairs.is_before(goal.node, turn + 1) }
    })
    and (every guess in guesses { (guess else -1) < pairs.partners.size })
    and every node, partner in pairs.partners {
      partner is none
        or (pairs.turns[node] < guesses.size and guesses[pairs.turns[node]] is not none)
    }
}

// The solution has all the pairs.
spec fn agrees(pairs: Pairs, solution: [Size]) -> Bool {
  solution.size == pairs.partners.size
    and every node, partner in pairs.partners { partner is none or partner == solution[node] }
}

spec fn agrees_before(pairs: Pairs, turn: Int, solution: [Size]) -> Bool {
  solution.size == pairs.partners.size and every node, partner in pairs.partners {
    if pairs.is_before(node, turn) { partner == solution[node] }
  }
}

// Neither the node nor its partner has a free reader.
spec fn Search.is_closed(self, pairs: Pairs, node: Int) -> Bool {
  require pairs.partners.size == @count(), 0 <= node < @count()

  partner = pairs.partners[node] else return true
  (every reader in @ours.net.nodes[node].readers { pairs.partners[reader] is not none })
    and every reader in @theirs.net.nodes[partner].readers { pairs.owners[reader] is not none }
}

spec fn Search.is_closed_from(self, pairs: Pairs, turn: Int) -> Bool {
  pairs.partners.size == @count()
    and every node in 0..@count() { pairs.is_before(node, turn) or @is_closed(pairs, node) }
}

spec fn Search.is_finished_by(self, pairs: Pairs, solution: [Size]) -> Bool {
  @is_solution(solution) and agrees(pairs, solution)
}

spec fn Search.is_stuck(self, pairs: Pairs) -> Bool {
  every solution: List<Size> { not @is_finished_by(pairs, solution) }
}

// The search hasn't gone past the solution. Either it has all the pairs and needs a guess that's
// untried, or where it first differs from them, it needs a later guess than the one that was made.
spec fn Search.is_ahead(
  self,
  solution: [Size],
  pairs: Pairs,
  goals: [Goal],
  guesses: [Size?],
  untried: Int,
) -> Bool {
  require @is_solution(solution),
    guesses.size <= goals.size,
    every goal in goals { goal.node < @count() }

  (if agrees(pairs, solution) and goals.get(guesses.size) is some(goal) {
    @right_guess(solution, goal) >= untried
  })
    and every turn, made in guesses {
      if agrees_before(pairs, turn, solution) and not agrees_before(pairs, turn + 1, solution) {
        made is some(guess) and @right_guess(solution, goals[turn]) > guess
      }
    }
}
