#!/bin/sh
# What an importer has to prove again mustn't need the `==` of its labels or wire types to give an
# answer.
set -eu
. test/support/importer.sh

releases_and_makes_every_call 2 <<'END'
// Comparing a type that holds itself could run out of stack.
type Setting = number(F64) | list(List<Setting>) | table(Map<Text, Setting>)

// This `==` may overflow, panic or never end.
type Unsafe { number: Int }

Unsafe is Equal {
  fn equals(self, other: Self) -> Bool {
    var at = @number
    while at != other.number and at != 1 { at = if at % 2 == 0 { at / 2 } else { 3 * at + 1 } }
    if at < 0 { panic("the number is negative") }
    at == other.number
  }
}

fn main() {
  make_every_call(Setting.number(0.5), Setting.number(0.5)) catch _ {}
  make_every_call(Unsafe { number: 3 }, 0) catch _ {}
}
END
