// Why the search for flows ends. None of this is compiled.
//
// The guesses are like the digits of a number, with the first turn's on the left. Each new guess
// makes that number larger, and so does giving one up, though the digits after it go back to 0.

part of flow_search

spec data Progress { pairs: Pairs, order: List<Size>, untried: Int }

spec fn Progress.largest(self) -> Int { 2 * @pairs.partners.size }

// A turn's digit is odd while it has a guess, and even while it's looking for one.
spec fn Progress.digit(self, turn: Int) -> Int {
  claim if 0 <= @untried <= @pairs.partners.size { 0 <= result <= @largest() }

  node = @order.get(turn) else return 0
  if node >= @pairs.partners.size or @pairs.is_before(node, turn) or turn > @pairs.turn { return 0 }
  if @pairs.partners[node] is some(guess) { 2 * guess + 1 } else { 2 * @untried }
}

// How much larger the number in the first `count` digits can get.
spec fn Progress.room(self, count: Int) -> Int {
  claim if 0 <= @untried <= @pairs.partners.size { result >= 0 }
  decreases count

  if count <= 0 { return 0 }
  @room(count - 1) * (@largest() + 1) + @largest() - @digit(count - 1)
}

// The digits before `turn` are the same in `after`, and the one at `turn` is larger.
proof fn Progress.takes_room(self, after: Progress, turn: Int, count: Int) {
  require after.largest() == @largest(), turn >= 0
  require 0 <= @untried <= @pairs.partners.size, 0 <= after.untried <= @pairs.partners.size
  require every earlier in 0..turn { after.digit(earlier) == @digit(earlier) }
  require count <= turn or after.digit(turn) > @digit(turn)
  claim if count <= turn {
    after.room(count) == @room(count)
  } else {
    after.room(count) < @room(count)
  }

  decreases count

  if count > 0 { @takes_room(after, turn, count - 1) }
}
