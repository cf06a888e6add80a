# wiring
Wiring diagrams as values: boxes and typed wires that compose in sequence and side by side, and that
are equal whenever they make the same connections. Use it to see whether two pipelines describe the
same flow, to find what can run at the same time, and to run them.

Add it with `stet add DIR local/wiring`, where DIR is this folder.

```stet
import local/wiring { Diagram }

// Labels are Text here, and so are the wires' types. Either can be any value that has `==`.
type Flow = Diagram<Text, Text>

fn step(label: Str) -> Flow { Flow.box(label, ["number"], ["number"]) }

fn main() {
  add = Flow.box("add", ["number", "number"], ["number"])
  split = Flow.duplicate("number")
  cross = Flow.cross(["number"], ["number"])

  flow = split.then(step("square").beside(step("negate"))).then(add)
  tangled = split.then(cross).then(step("negate").beside(step("square"))).then(cross).then(add)
  Console.print("{flow == tangled}")  // true
  Console.print("{flow.stages()}")  // [[0], [1, 2], [3]]

  square = split.then(Flow.box("multiply", ["number", "number"], ["number"]))
  detailed = flow.replace_where(box => box.has_label("square"), square)
  outputs = detailed.evaluate([5], (box, values) => match box.label {
    "add" => [values[0] + values[1]]
    "multiply" => [values[0] * values[1]]
    "negate" => [-values[0]]
    else => panic("no box has the label {box.label}")
  })

  Console.print("{outputs}")  // [20]
}
```

demo/main.stet is a longer program. Ports, boxes and stages count from 0.

| Call | What it does |
|-|-|
| `Diagram.box(label, inputs, outputs)` | Declares one box, with a type for each port. |
| `Diagram.duplicate(type)`, `Diagram.discard(type)` | The boxes that copy and end a wire. |
| `Diagram.wires(types)` | Wires that run straight through. With no types, it's the empty diagram. |
| `Diagram.cross(top, bottom)` | Swaps two bundles of wires. |
| `a.then(b)` | Joins a's outputs to b's inputs, or fails with a `Mismatch` at the first bad port. |
| `a.beside(b)` | Stacks b under a. |
| `a.replace(at, part)`, `a.replace_where(test, part)` | Puts a diagram in place of one box, or of each that passes a test. It fails with a `Misfit` if their ports differ. |
| `a == b`, `a.matching(b)` | Says whether they make the same connections, and which box of b each box of a is. |
| `a.stages()`, `a.box_stages()` | The boxes in each stage, and the stage of each box. |
| `a.evaluate(inputs, run)` | Calls `run` for each labeled box, and returns the outputs. It fails with `WrongCount` unless there's one value for each port, and passes on a failure of `run`. |
| `inputs()`, `outputs()`, `boxes()`, `sources()` | The ports' types, the boxes, and where each output's wire starts. |

A box is named by its position in `boxes()`. That's the order of assembly, which `==` ignores, as it
does a Map's.

## Speed
`flow = flow.then(step)` and `flow = flow.beside(step)` take time for the step alone, so build a
large diagram from the left. Replacing, staging and evaluating take time in proportion to the
diagram. So does comparing, unless there are *islands*: groups of boxes with no path to the
diagram's inputs or outputs. Labels have only `==` and can't be sorted, so if many islands, or many
parts of one, are wired alike, comparing can be quadratic. 10,000 islands that differ only in their
labels, in opposite orders, took 0.2 s, and 50,000 took 7 s.

## What's proved
- Every wire has exactly one source and one destination, both have the same type, and no box depends
  on itself, however the diagram was built.
- `then` fails exactly when the types differ, and names the first bad port and what's on each side.
- Regrouping a chain, regrouping a stack, adding straight wires at both ends, and crossing two
  bundles and crossing them back all give an equal diagram (proved.stet).
- Each box is in exactly one stage, after all the boxes that feed it, and no such arrangement has any
  box earlier.
- `replace` fails exactly when the replacement doesn't have the box's ports.

The proofs are checked for a few types of label and wire, such as Int and Text, and `replace_where`
only for the demo's test of a box. The laws need an `==` by which each label and type equals itself,
which a NaN doesn't.

**Checked on every call:** diagrams are only equal if a renumbering of the boxes turns one into the
other. A search proposes it, and a proved check has the last word.

**Only tested,** against a model that keeps the expression and tries every renumbering: that the
search finds a renumbering whenever there is one, which is what makes `a.beside(b).then(c.beside(d))`
equal to `a.then(c).beside(b.then(d))` and lets a box slide through a crossing; that composing and
replacing connect the very ports that you meant; and all of evaluation. Which port a `Misfit` names
is tested by examples.
