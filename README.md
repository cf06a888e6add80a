# wiring
Wiring diagrams as values: boxes and typed wires that compose in sequence and side by side, and that
are equal whenever they make the same connections. Use it to see whether two pipelines describe the
same flow, to find what can run at the same time, and to run them.

Add it with `stet add DIR local/wiring`, where DIR is this folder.

```stet
import local/wiring { Diagram }

// Labels are Text here, and so are the wires' types. Either can be any value that has `==`.
type Flow = Diagram<Text, Text>

fn step(label: Str) -> Flow { Flow.box(label, ["number"], ["number"]) }

fn main() {
  add = Flow.box("add", ["number", "number"], ["number"])
  split = Flow.duplicate("number")
  cross = Flow.cross(["number"], ["number"])

  flow = split.then(step("square").beside(step("negate"))).then(add)
  tangled = split.then(cross).then(step("negate").beside(step("square"))).then(cross).then(add)
  Console.print("{flow == tangled}")  // true
  Console.print("{flow.stages()}")  // [[0], [1, 2], [3]]

  square = split.then(Flow.box("multiply", ["number", "number"], ["number"]))
  detailed = flow.replace_where(box => box.has_label("square"), square)
  outputs = detailed.evaluate([5], (box, values) => match box.label {
    "add" => [values[0] + values[1]]
    "multiply" => [values[0] * values[1]]
    "negate" => [-values[0]]
    else => panic("no box has the label {box.label}")
  })

  Console.print("{outputs}")  // [20]
}
```

demo/main.stet is a longer program. Ports, boxes and stages count from 0.

| Call | What it does |
|-|-|
| `Diagram.box(label, inputs, outputs)` | Declares one box, with a type for each port. |
| `Diagram.duplicate(type)`, `Diagram.discard(type)` | The boxes that copy and end a wire. |
| `Diagram.wires(types)` | Wires that run straight through. With no types, it's the empty diagram. |
| `Diagram.cross(top, bottom)` | Swaps two bundles of wires. |
| `a.then(b)` | Joins a's outputs to b's inputs, or fails with a `Mismatch` at the first bad port. |
| `a.beside(b)` | Stacks b under a. |
| `a.replace(at, part)`, `a.replace_where(test, part)` | Puts a diagram in place of one box, or of each that passes a test. It fails with a `Misfit` if their ports differ. |
| `a == b`, `a.matching(b)` | Says whether they make the same connections, and which box of b each box of a is. |
| `a.stages()`, `a.box_stages()` | The boxes in each stage, and the stage of each box. |
| `a.evaluate(inputs, run)` | Calls `run` for each labeled box, and returns the outputs. It fails with `WrongCount` unless there's one value for each port, and passes on a failure of `run`. |
| `inputs()`, `outputs()`, `boxes()`, `sources()` | The ports' types, the boxes, and where each output's wire starts. |

A box is named by its position in `boxes()`. That's the order of assembly, which `==` ignores, as it
does a Map's.

## Speed
`flow = flow.then(step)` and `flow = flow.beside(step)` take time for the step alone, so build a
large diagram from the left. If the old `flow` has to outlast a refusal, each call copies it. That
happens with `catch _ { flow }`, and if it's a field or an `edit` parameter. In that case, compare
`flow.outputs()` with `step.inputs()` first, and write `flow.then(step) catch _ { panic("…") }`.

Replacing, staging and evaluating take time in proportion to the diagram. So does comparing, unless
there are *islands*: groups of boxes with no path to the diagram's inputs or outputs. Labels have
only `==` and can't be sorted, so if many islands, or many parts of one, are wired alike, comparing
can be quadratic. 10,000 islands that differ only in their labels, in opposite orders, took 0.2 s,
and 50,000 took 7 s. A comparison never compares the same two boxes twice, so labels can hold
diagrams, nested to any depth that fits on the stack.

## If your program has claims
A program with any claim proves some of the package's again, for its own labels and wire types. A
claim that has nothing to do with diagrams doesn't stop its release. Labels and types can hold
floats, Maps or themselves, or have an `==` of their own that might panic, and a label can hold a
diagram of its own type.

The one exception is a *wire type* that holds, at any depth, a diagram whose wires have that same
type, as `type Wire = number | function(Diagram<Text, Wire>)` does. A program that builds such
diagrams can't be released with any claim, even if it never compares them. Have the type hold just
the inner diagram's ports, as in `function(List<Wire>, List<Wire>)`, and keep the diagram in a
label.

If a claim of yours needs two diagrams to be found equal, Stet has to prove that the `==` of your
labels and types is symmetric and transitive. It may not manage that for a type that holds itself
and also a float, a Map or a Set. Where labels hold diagrams of their own type, your proofs can't
use the package's claims about comparing at all.

## What's proved
- **Wires.** Every wire has exactly one source and one destination, both have the same type, and no
  box depends on itself, however the diagram was built. If the types have an `==` of their own, the
  same type means one that a trail of `==` leads to.
- **Building.** `box`, `duplicate`, `discard`, `wires`, `cross`, `then` and `beside` give just the
  boxes, ports and wires that the table says. `then` fails exactly when the types differ, and names
  the first bad port and what's on each side.
- **Comparing.** Two diagrams are equal exactly when they have the same ports and some renumbering
  of the boxes turns one into the other. `matching` returns such a renumbering.
- **Laws** (proved.stet). Each of these gives an equal diagram: regrouping a chain or a stack,
  adding straight wires at both ends, crossing two bundles and crossing them back (among other wires
  too), sliding diagrams through a crossing, and writing `a.then(c).beside(b.then(d))` for
  `a.beside(b).then(c.beside(d))`.
- **Stages.** Each box is in exactly one stage, after all the boxes that feed it, and no such
  arrangement has any box earlier. No stage is empty.
- **Replacing** gives the diagram that writing the replacement in each chosen box's place would
  have. It fails exactly when the replacement doesn't have a chosen box's ports, and names the first
  such box and its first bad port.
- **Evaluating** takes each box once, stage by stage, and gives it the values that its wires bring.
  It returns those that reach the outputs. It fails exactly when it's given the wrong number of
  inputs or a box fails, and no box runs after that.
- **Each of those calls ends, and doesn't panic,** unless it runs out of memory, a function of yours
  panics or never ends, or `replace` is given a position that no box has.

### Where the proofs stop
- They're checked for a few types of label and wire, such as Int and Text, and for a few functions
  that choose or run boxes. For `replace_where`, those choose by a label, or choose every box. A
  program whose own claims rest on them proves them again for its types.
- Comparing needs an `==` that's symmetric and transitive, so a test for "near enough" can miss a
  match.
- The claims on `evaluate` stop at the helper that runs one box. That helper is proved to copy, to
  discard, and to return what `run` does or a `WrongCount`, if `run` has no effects. It's only
  tested that it calls `run` just once, passes on its failure, and works for a `run` with effects.
- They take Stet's standard library as right, and leave out diagrams with more than 2^56 ports.

### Only tested
- The promises of speed. test/large.stet has eleven shapes of 200,000 wires or more. None takes much
  over a second, and each fails at 10 s of CPU time. That catches a call that has become quadratic,
  but not one that's a few times slower. tests/nested.tests compares diagrams that are 64 deep.
- That an unrelated claim doesn't stop a release. The scripts test/importer_*.sh release and run
  programs with each kind of label and wire type that's named above. slow/importer_wires.sh makes
  every call on one more wire type, and is run by hand from this folder.
- The wording of failures.

In case a claim says the wrong thing, the tests also check building, comparing, staging, replacing
and evaluating against a model that keeps the expression and tries every renumbering.

### Checked on every call
`replace` panics if no box has the position. Nothing checks that the values in an evaluation have
their wires' types.
