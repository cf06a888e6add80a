// Why the search for flows ends. None of this is compiled.
//
// The guesses are like the digits of a number, with the first turn's on the left. Each new guess
// makes that number larger, and so does giving one up, though the digits after it go back to 0.

part of search

spec data Progress { nodes: Int, guesses: List<Size?>, untried: Int }

spec fn Progress.largest(self) -> Int { 2 * @nodes + 1 }

spec fn Progress.is_in_range(self) -> Bool {
  0 <= @untried <= @nodes and every guess in @guesses { (guess else -1) < @nodes }
}

// A turn's digit is even while it's looking for a guess, and odd once it's past.
spec fn Progress.digit(self, turn: Int) -> Int {
  claim if @is_in_range() { 0 <= result <= @largest() }

  if turn == @guesses.size { return 2 * @untried }
  if turn < 0 or turn > @guesses.size { return 0 }
  if @guesses[turn] is some(guess) { 2 * guess + 1 } else { @largest() }
}

// How much larger the number in the first `count` digits can get.
spec fn Progress.room(self, count: Int) -> Int {
  claim if @is_in_range() { result >= 0 }
  decreases count

  if count <= 0 { return 0 }
  @room(count - 1) * (@largest() + 1) + @largest() - @digit(count - 1)
}

// The digits before `turn` are the same in `after`, and the one at `turn` is larger.
proof fn Progress.takes_room(self, after: Progress, turn: Int, count: Int) {
  require after.largest() == @largest(), turn >= 0
  require @is_in_range(), after.is_in_range()
  require every earlier in 0..turn { after.digit(earlier) == @digit(earlier) }
  require count <= turn or after.digit(turn) > @digit(turn)
  claim if count <= turn {
    after.room(count) == @room(count)
  } else {
    after.room(count) < @room(count)
  }

  decreases count

  if count > 0 { @takes_room(after, turn, count - 1) }
}
