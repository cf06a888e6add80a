#!/bin/sh
# Programs with the kinds of wire type that users write are released, and join and compare diagrams
# rightly, though they have an unrelated claim.
set -eu
. test/support/importer.sh

# Wire types are signals or bundles.
releases_and_prints '2 true
refused at port 0' <<'END'
import local/wiring { Diagram }

type Wire = signal(F64) | bundle(List<Wire>)
type Flow = Diagram<Text, Wire>

fn bundle(rate: F64) -> List<Wire> { [:bundle([:signal(rate)])] }

fn main() {
  f = Flow.box("f", bundle(44_100.0), bundle(44_100.0))
  Console.print("{next(1)} {f == f.then(Flow.wires(bundle(44_100.0)))}")
  _ = f.then(Flow.wires(bundle(48_000.0))) catch mismatch {
    Console.print("refused at port {mismatch.port}")
  }
}
END

# Wire types are rates, whose own `==` could overflow.
releases_and_prints '2 true
refused at port 0' <<'END'
import local/wiring { Diagram }

type Rate { samples: Int, seconds: Int }

Rate is Equal {
  fn equals(self, other: Self) -> Bool { @samples * other.seconds == other.samples * @seconds }
}

type Flow = Diagram<Text, Rate>

fn rate(samples: Int, seconds: Int) -> List<Rate> { [Rate { samples, seconds }] }

fn main() {
  f = Flow.box("f", rate(1, 2), rate(1, 2))
  longer = f.then(Flow.wires(rate(2, 4))) catch _ { panic("the rates are equal") }
  Console.print("{next(1)} {f == longer}")
  _ = f.then(Flow.wires(rate(2, 3))) catch mismatch {
    Console.print("refused at port {mismatch.port}")
  }
}
END
