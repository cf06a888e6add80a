#!/bin/sh
# A program that has any claim at all has to prove the package's `proved require`s and its types'
# claims, for the program's own labels and wire types. So those mustn't ask anything of their `==`.
set -eu
. test/support/importer.sh

new_program <<'END'
import local/wiring { Diagram }

// The prover has trouble showing that `==` is transitive for these.
data Step { name: Text, options: Map<Text, Text> }
type Schema = number | tags(Set<Text>) | row(Map<Text, Schema>)

// A NaN doesn't equal itself.
type Signal = audio(F64) | midi

// This `==` is neither reflexive, symmetric nor transitive, so a proof can rest on no law at all.
type Lawless { rank: u8 }

Lawless is Equal {
  fn equals(self, other: Self) -> Bool { Int(@rank) + 1 == other.rank }
}

// This claim has nothing to do with diagrams.
fn next(number: u8) -> Int {
  claim result > number

  Int(number) + 1
}

fn make_every_call<Label: Equal + Copy + Owned, Type: Equal + Copy + Owned>(
  label: Label,
  wire: Type,
) {
  step = Diagram<Label, Type>.box(label, [wire], [wire])
  flow = Diagram<Label, Type>.duplicate(wire)
    .then(Diagram.cross([wire], [wire]))
    .then(step.beside(Diagram.discard(wire)))
    .then(Diagram.wires([wire]))
  replaced = flow.replace(1, step).replace_where(box => box.has_label(label), step)
  outputs = replaced.evaluate([next(1)], (_, values) => values)
  Console.print("{replaced == flow} {replaced.stages()} {outputs}")
}

fn main() {
  make_every_call(Step { name: "sort", options: Map() }, Schema.number) catch _ {}
  make_every_call(0.5, Signal.audio(44_100.0)) catch _ {}
  make_every_call(Lawless { rank: 0 }, Lawless { rank: 0 }) catch _ {}
}
END

stet prove --thorough
