#!/bin/sh
# A program that has any claim at all has to prove the package's `proved require`s and its types'
# claims, for the program's own labels and wire types. So those mustn't need a law of their `==`.
set -eu
. test/support/importer.sh

# No two wires of the last type can be joined, so only two of the calls get to the end.
releases_and_makes_every_call 2 <<'END'
// The prover has trouble showing that `==` is transitive for these.
data Step { name: Text, options: Map<Text, Text> }
type Schema = number | tags(Set<Text>) | row(Map<Text, Schema>)

// A NaN doesn't equal itself.
type Signal = audio(F64) | midi

// This `==` is neither reflexive, symmetric nor transitive, so a proof can rest on no law at all.
type Lawless { rank: u8 }

Lawless is Equal {
  fn equals(self, other: Self) -> Bool { Int(@rank) + 1 == other.rank }
}

fn main() {
  make_every_call(Step { name: "sort", options: Map() }, Schema.number) catch _ {}
  make_every_call(0.5, Signal.audio(44_100.0)) catch _ {}
  make_every_call(Lawless { rank: 0 }, Lawless { rank: 0 }) catch _ {}
}
END
