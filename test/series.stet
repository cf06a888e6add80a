// Times comparing flows that check a series of readings. Their steps are alike, are cross-linked
// and lead to no output, but README.md promises that these shapes are quick.

import random { Rng }
import ./support/flows { Flow, are_same, differ, numbers, op, stack }
import ./support/timing { timed }

// Each check has the numbers of the two reads that it reads.
data Series { reads: Size, checks: List<(Int, Int)> }

// Each read is checked against each of the next `reach`, `repeats` times over. In a ring, the first
// read comes after the last.
data Pattern { reach: Size, repeats: Size, is_ring: Bool }

const row_of_checks = Pattern { reach: 1, repeats: 3, is_ring: false }
const ring_of_checks = Pattern { reach: 1, repeats: 3, is_ring: true }
const window_of_checks = Pattern { reach: 2, repeats: 1, is_ring: false }

fn Pattern.of(self, reads: Size) -> Series {
  var checks = List<(Int, Int)>()
  for first in 0..reads {
    for second in first + 1..=first + @reach {
      if @is_ring or second < reads { checks.grow_by(@repeats, (first, second % reads)) }
    }
  }

  Series { reads, checks }
}

fn Series.renumbered(self, number_of: fn(Int) -> Int) -> Series {
  Series { reads: @reads, checks: @checks.map(((a, b)) => (number_of(a), number_of(b))) }
}

fn Series.flow(self, check: Flow = op("check", 2, 0)) -> Flow {
  ports = @checks.flat_map(((first, second)) => [first, second].list())
  stack(@reads, _ => op("read", 0, 1))
    .then(Flow.route(numbers(@reads), ports))
    .then(stack(@checks.size, _ => check))
}

fn two_of(pattern: Pattern, short: Size) -> Bool {
  (a, b, c) = (pattern.of(short).flow(), pattern.of(short + 1).flow(), pattern.of(short + 2).flow())
  are_same(a.beside(b), b.beside(a)) and differ(a.beside(c), b.beside(b))
}

// Each read's partner is halfway round, and each check's is in its own place.
fn turned_window() -> Bool {
  series = window_of_checks.of(150)
  (plain, turned) = (series.flow(), series.renumbered(at => (at + 75) % 150).flow())
  wanted = List.filled_by(plain.boxes().size, at => if at < 150 {
    Size.of((at + 75) % 150)
  } else if plain.boxes()[at].is_step() {
    Size.of(at)
  } else {
    none
  })

  plain.flow_matching(turned) == wanted and turned.flow_matching(plain) == wanted
}

fn long_windows() -> Bool {
  series = window_of_checks.of(1000)
  turned = series.renumbered(at => (at + 500) % 1000)
  backward = Series { ..turned, checks: turned.checks.reversed() }
  flipped = series.checks.map(check => if check == (500, 501) { (501, 500) } else { check })
  are_same(series.flow(), turned.flow())
    and are_same(series.flow(), backward.flow())
    and differ(series.flow(), Series { ..series, checks: flipped }.flow())
}

// The parts together, with all their reads and checks in a random order.
fn shuffled(edit rng: Rng, parts: [Series]) -> Series {
  var whole = Series { reads: 0, checks: [] }
  for part in parts {
    whole.checks += part.renumbered(at => whole.reads + at).checks
    whole.reads += part.reads
  }

  var places = List.filled_by(whole.reads, at => at)
  rng.shuffle(edit places)
  rng.shuffle(edit whole.checks)
  whole.renumbered(at => places[at])
}

fn random_pattern(edit rng: Rng) -> Pattern {
  Pattern { reach: 1 + rng.below(3), repeats: 1 + rng.below(3), is_ring: rng.below(2) == 0 }
}

// Up to 1,000 reads, in parts of two patterns and of nearly the same length. They're the same flow
// in any order, and aren't if a read moves to another part or a check is turned round.
fn random_series(seed: u64) -> Bool {
  var rng = random.new(seed)
  (count, patterns) =
    (2 + rng.below(1 << rng.below(7)), List.filled_by(2, _ => random_pattern(edit rng)))
  length = 1000 / count - 1
  rest = List.filled_by(count - 2, _ => patterns[rng.below(2)].of(length + rng.below(2)))
  parts = rest + [patterns[0].of(length), patterns[0].of(length + 1)]
  moved = rest + [patterns[0].of(length - 1), patterns[0].of(length + 2)]

  var flipped = shuffled(edit rng, parts)
  flipped.checks[0] = (flipped.checks[0].1, flipped.checks[0].0)

  check = if rng.below(4) == 0 { op("check", 2).then(op("log", 1, 0)) } else { op("check", 2, 0) }
  flow = shuffled(edit rng, parts).flow(check)
  are_same(flow, shuffled(edit rng, parts).flow(check))
    and differ(flow, shuffled(edit rng, moved).flow(check))
    and differ(flow, flipped.flow(check))
}

fn main() {
  for short in [26, 499] {
    timed("rows of about {short}", () => two_of(row_of_checks, short))
    timed("rings of about {short}", () => two_of(ring_of_checks, short))
  }

  timed("a turned window", turned_window)
  timed("long windows", long_windows)
  for seed in 0..24 {
    timed("random series {seed}", () => random_series(u64(seed)))
  }
}
