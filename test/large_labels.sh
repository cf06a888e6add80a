#!/bin/sh
# Times comparing flows whose labels hold diagrams. It's a program of its own because the package's
# claims are proved for each type of label in this folder's programs, and some need laws of `==`
# that aren't proved for diagrams.
set -eu
. test/support/importer.sh

new_program <<'END'
import local/wiring { Diagram }
import ./timing { timed }

type Label = Diagram<Text, Text>
type Flow = Diagram<Label, Text>

const steps = 10_000

fn label(number: Int) -> Label {
  var chain = Label.wires(["n"])
  for _ in 0..19 { chain = chain.then(Label.box("f", ["n"], ["n"])) }
  chain.then(Label.box("last {number}", ["n"], ["n"]))
}

// One value feeds the steps through a row of copies, which starts at the first step or at the last.
fn in_order() -> Bool {
  var readers = Flow.wires([])
  for at in 0..steps { readers = readers.beside(Flow.box(label(at), ["n"], [])) }

  copies = Flow.route(["n"], List.filled(steps, 0))
  reversal = Flow.route(copies.outputs(), List.filled_by(steps, at => steps - 1 - at))
  (a, b) = (copies.then(readers), copies.then(reversal).then(readers))
  a.is_same_flow(b) and b.is_same_flow(a)
}

fn main() { timed("large labels in order", in_order) }
END

cp "$package/test/support/timing.stet" src/
stet build
tmp/main
