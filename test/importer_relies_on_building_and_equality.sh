#!/bin/sh
# A program whose own claims rest on the package's proves those again, for its own types and without
# proofs/found. So a proof that only just passes here can stop a user's release. This one rests on
# the claims about stacking, routing and `==`.
set -eu
. test/support/importer.sh

new_program <<'END'
import local/wiring { Diagram }

type Flow = Diagram<F64, Text>
data Step { name: Text, options: Map<Text, Text> }

fn doubled(flow: Flow) -> Flow {
  claim result.boxes().size == 2 * flow.boxes().size

  flow.beside(flow)
}

fn are_equal(a: Flow, b: Flow) -> Bool {
  claim if result {
    every box in a.boxes() { any other in b.boxes() { box.kind == other.kind } }
  }

  a == b
}

// This one needs the search never to miss a match, and so needs the laws of the labels' `==`.
fn stacks_regroup(a: Diagram<Step, Text>, b: Diagram<Step, Text>) -> Bool {
  claim result

  a.beside(b).beside(a) == a.beside(b.beside(a))
}

fn first_twice(types: [Text]) -> Flow {
  claim fails == types.is_empty()
  claim if succeeds { result.outputs() == [types[0], types[0]] }

  Flow.route(types, [0, 0])
}

fn main() {
  gain = Flow.box(0.5, ["volts"], ["volts"])
  both = doubled(gain).then(first_twice(["volts", "volts"]))
  outputs = both.evaluate([8.0, 2.0], (box, values) => {
    Console.print("{box.label} runs on {values}")
    [values[0] * box.label]
  })

  Console.print("{outputs}, and {are_equal(both.replace(1, gain), both)}")
}
END

stet prove --thorough
