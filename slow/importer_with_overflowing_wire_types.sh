#!/bin/sh
# What an importer has to prove again mustn't need the `==` of its wire types to give an answer.
# This is too slow for the gate, so run it by hand from the package's folder.
set -eu
. test/support/importer.sh

releases_and_makes_every_call 1 <<'END'
// The prover reads an `==` this simple as arithmetic, which may overflow.
type Product { a: Int, b: Int }

Product is Equal {
  fn equals(self, other: Self) -> Bool { @a * @b == other.a * other.b }
}

fn main() {
  make_every_call("f", Product { a: 2, b: 3 }) catch _ {}
}
END
