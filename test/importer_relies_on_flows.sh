#!/bin/sh
# A program whose own claims rest on the package's proves those again, for its own types and without
# proofs/found. This one rests on the claims about comparing flows.
set -eu
. test/support/importer.sh

new_program <<'END'
import local/wiring { Diagram }

// This `==` is neither reflexive, symmetric nor transitive.
type Lawless { rank: u8 }

Lawless is Equal {
  fn equals(self, other: Self) -> Bool { Int(@rank) + 1 == other.rank }
}

// A pairing is right whatever the labels' `==` does.
fn pair(a: Diagram<Lawless, Text>, b: Diagram<Lawless, Text>) -> List<Size?>? {
  claim if result is some(partners) {
    every at, box in a.boxes() {
      if partners[at] is some(partner) {
        box.kind == b.boxes()[partner].kind
      } else {
        not box.is_step()
      }
    }
  }

  a.flow_matching(b)
}

// This one needs the search never to miss a pairing.
fn are_same_without_steps(a: Diagram<Text, Text>, b: Diagram<Text, Text>) -> Bool {
  require a.inputs() == b.inputs(), a.outputs().is_empty(), b.outputs().is_empty()
  require a.boxes().is_empty(), not b.boxes().any(box => box.is_step())
  claim result

  a.is_same_flow(b)
}

fn main() {
  step = Diagram<Lawless, Text>.box(Lawless { rank: 0 }, ["n"], ["n"])
  empty = Diagram<Text, Text>.wires([])
  Console.print("{pair(step, step) is not none} {are_same_without_steps(empty, empty)}")
}
END

stet prove --thorough
