#!/bin/sh
# Where a label holds a diagram of its own type, the package's `==` calls itself. Then nothing that
# an importer has to prove again may lead back to that `==`.
set -eu
. test/support/importer.sh

releases_and_makes_every_call 1 <<'END'
type Step = gain(F64) | group(Diagram<Step, Int>) | choice(Map<Text, Diagram<Step, Int>>)

fn main() {
  make_every_call(Step.group(Diagram.box(:gain(0.5), [0], [0])), 0)
}
END
