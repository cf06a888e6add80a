#!/bin/sh
# A program that has any claim at all has to prove the package's `proved require`s and its types'
# claims, for the program's own labels and wire types. So those mustn't ask anything of their `==`.
set -eu

package=$PWD
program=$(mktemp -d)
trap 'rm -rf "$program"' EXIT
stet new "$program/user" tool empty
cd "$program/user"
rm -f src/*.tests
stet add "$package" local/wiring

cat > src/main.stet <<'END'
import local/wiring { Diagram }

data Step { name: Text, options: Map<Text, Text> }

// This claim has nothing to do with diagrams.
fn next(number: u8) -> Int {
  claim result > number

  Int(number) + 1
}

fn main() {
  flow = Diagram<Step, Text>.box(Step { name: "sort", options: Map() }, ["rows"], ["rows"])
  Console.print("{next(1)} {flow == flow}")
}
END

stet prove --thorough
