#!/bin/sh
# What an importer has to prove again mustn't need the `==` of its wire types to give an answer.
set -eu
. test/support/importer.sh

makes_every_call_and_prints 'true 1 [[0], [1, 2]] [2]
2 1 [[1]] false' <<'END'
// The prover reads an `==` this simple as arithmetic, which may overflow.
type Product { a: Int, b: Int }

Product is Equal {
  fn equals(self, other: Self) -> Bool { @a * @b == other.a * other.b }
}

fn main() {
  make_every_call("f", Product { a: 2, b: 3 }) catch _ {}
}
END
