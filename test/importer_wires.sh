#!/bin/sh
# What an importer has to prove again mustn't need the `==` of its wire types to give an answer.
set -eu
. test/support/importer.sh

# Wire types are rates, whose own `==` could overflow.
releases_and_prints '2 true
refused at port 0' <<'END'
import local/wiring { Diagram }

type Rate { samples: Int, seconds: Int }

Rate is Equal {
  fn equals(self, other: Self) -> Bool { @samples * other.seconds == other.samples * @seconds }
}

type Flow = Diagram<Text, Rate>

fn rate(samples: Int, seconds: Int) -> List<Rate> { [Rate { samples, seconds }] }

fn main() {
  f = Flow.box("f", rate(1, 2), rate(1, 2))
  Console.print("{next(1)} {f == f.then(Flow.wires(rate(2, 4)))}")
  _ = f.then(Flow.wires(rate(2, 3))) catch mismatch {
    Console.print("refused at port {mismatch.port}")
  }
}
END
