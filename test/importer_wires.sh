#!/bin/sh
# What an importer has to prove again mustn't need the `==` of its wire types to give an answer.
set -eu
. test/support/importer.sh

# Wire types are rates, whose own `==` could overflow.
releases_and_prints '2 true
refused at port 0' <<'END'
import local/wiring { Diagram }

type Rate { samples: Int, seconds: Int }

Rate is Equal {
  fn equals(self, other: Self) -> Bool { @samples * other.seconds == other.samples * @seconds }
}

type Flow = Diagram<Text, Rate>

fn rate(samples: Int, seconds: Int) -> List<Rate> { [Rate { samples, seconds }] }

fn main() {
  f = Flow.box("f", rate(1, 2), rate(1, 2))
  longer = f.then(Flow.wires(rate(2, 4))) catch _ { panic("the rates are equal") }
  Console.print("{next(1)} {f == longer}")
  _ = f.then(Flow.wires(rate(2, 3))) catch mismatch {
    Console.print("refused at port {mismatch.port}")
  }
}
END

makes_every_call_and_prints 'true 1 [[0], [1, 2]] [2]
true 1 [[0], [1, 2]] [2]' <<'END'
// The prover reads an `==` this simple as arithmetic, which may overflow.
type Product { a: Int, b: Int }

Product is Equal {
  fn equals(self, other: Self) -> Bool { @a * @b == other.a * other.b }
}

// It can't show that this one ends, or doesn't panic.
type Function = number | computed_by(Diagram<Text, Int>)

fn main() {
  make_every_call("f", Product { a: 2, b: 3 }) catch _ {}
  make_every_call("f", Function.computed_by(Diagram.wires([0]))) catch _ {}
}
END

# README.md's way round for a wire type that would hold a diagram with wires of its own type.
releases_and_prints '2 true false' <<'END'
import local/wiring { Diagram }

type Wire = number | function(List<Wire>, List<Wire>)
type Step = named(Text) | quoted(Frozen<Flow>)
type Flow = Diagram<Step, Wire>

fn op(name: Str) -> Flow { Flow.box(:named(name), [:number], [:number]) }

fn quote(flow: Flow) -> Flow {
  Flow.box(:quoted(Frozen.of(flow)), [], [:function(flow.inputs(), flow.outputs())])
}

fn main() {
  longer = op("f").then(Flow.wires([:number])) catch _ { panic("the ports fit") }
  Console.print("{next(1)} {quote(op("f")) == quote(longer)} {quote(op("f")) == quote(op("g"))}")
}
END
