#!/bin/sh
# Wire types that hold diagrams, whose `==` the prover can't show to return.
set -eu
. test/support/importer.sh

releases_and_makes_every_call 1 <<'END'
type Function = number | computed_by(Diagram<Text, Int>)

fn main() {
  make_every_call("f", Function.computed_by(Diagram.wires([0]))) catch _ {}
}
END

# README.md's way round for a wire type that would hold a diagram with wires of its own type.
releases_and_prints '2 true false' <<'END'
import local/wiring { Diagram }

type Wire = number | function(List<Wire>, List<Wire>)
type Step = named(Text) | quoted(Frozen<Flow>)
type Flow = Diagram<Step, Wire>

fn op(name: Str) -> Flow { Flow.box(:named(name), [:number], [:number]) }

fn quote(flow: Flow) -> Flow {
  Flow.box(:quoted(Frozen.of(flow)), [], [:function(flow.inputs(), flow.outputs())])
}

fn main() {
  longer = op("f").then(Flow.wires([:number])) catch _ { panic("the ports fit") }
  Console.print("{next(1)} {quote(op("f")) == quote(longer)} {quote(op("f")) == quote(op("g"))}")
}
END
