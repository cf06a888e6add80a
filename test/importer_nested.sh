#!/bin/sh
# Where a label holds a diagram of its own type, the package's `==` calls itself. Then nothing that
# an importer has to prove again may lead back to that `==`.
set -eu
. test/support/importer.sh

makes_every_call_and_prints 'true 1 [[0], [1, 2]] [2]
2 1 [[1]] false' <<'END'
type Step = gain(F64) | group(Diagram<Step, Int>) | choice(Map<Text, Diagram<Step, Int>>)

fn main() {
  make_every_call(Step.group(Diagram.box(:gain(0.5), [0], [0])), 0)
}
END
