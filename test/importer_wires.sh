#!/bin/sh
# What an importer has to prove again mustn't need the `==` of its wire types to give an answer.
set -eu
. test/support/importer.sh

# Wire types are rates, whose own `==` could overflow.
releases_and_prints '2 true
refused at port 0' <<'END'
import local/wiring { Diagram }

type Rate { samples: Int, seconds: Int }

Rate is Equal {
  fn equals(self, other: Self) -> Bool { @samples * other.seconds == other.samples * @seconds }
}

type Flow = Diagram<Text, Rate>

fn rate(samples: Int, seconds: Int) -> List<Rate> { [Rate { samples, seconds }] }

fn main() {
  f = Flow.box("f", rate(1, 2), rate(1, 2))
  Console.print("{next(1)} {f == f.then(Flow.wires(rate(2, 4)))}")
  _ = f.then(Flow.wires(rate(2, 3))) catch mismatch {
    Console.print("refused at port {mismatch.port}")
  }
}
END

makes_every_call_and_prints 'true 1 [[0], [1, 2]] [2]
true 1 [[0], [1, 2]] [2]' <<'END'
// The prover reads an `==` this simple as arithmetic, which may overflow.
type Product { a: Int, b: Int }

Product is Equal {
  fn equals(self, other: Self) -> Bool { @a * @b == other.a * other.b }
}

// It can't show that this one ends, or doesn't panic.
type Function = number | computed_by(Diagram<Text, Int>)

fn main() {
  make_every_call("f", Product { a: 2, b: 3 }) catch _ {}
  make_every_call("f", Function.computed_by(Diagram.wires([0]))) catch _ {}
}
END
