# wiring
Wiring diagrams as values: boxes and typed wires that compose in sequence and side by side, and that
are equal whenever they make the same connections. Use it to see whether two pipelines describe the
same flow, to find what can run at the same time, and to run them.

Add it with `stet add DIR local/wiring`, where DIR is this folder.

```stet
import local/wiring { Diagram }

// Labels are Text here, and so are the wires' types. Either can be any value that has `==`.
type Flow = Diagram<Text, Text>

fn step(label: Str) -> Flow { Flow.box(label, ["number"], ["number"]) }

fn main() {
  add = Flow.box("add", ["number", "number"], ["number"])
  split = Flow.duplicate("number")
  cross = Flow.cross(["number"], ["number"])

  flow = split.then(step("square").beside(step("negate"))).then(add)
  tangled = split.then(cross).then(step("negate").beside(step("square"))).then(cross).then(add)
  Console.print("{flow == tangled}")  // true
  Console.print("{flow.stages()}")  // [[0], [1, 2], [3]]

  square = split.then(Flow.box("multiply", ["number", "number"], ["number"]))
  detailed = flow.replace_where(box => box.has_label("square"), square)
  outputs = detailed.evaluate([5], (box, values) => match box.label {
    "add" => [values[0] + values[1]]
    "multiply" => [values[0] * values[1]]
    "negate" => [-values[0]]
    else => panic("no box has the label {box.label}")
  })

  Console.print("{outputs}")  // [20]
}
```

demo/main.stet is a longer program. Ports, boxes and stages count from 0.

| Call | What it does |
|-|-|
| `Diagram.box(label, inputs, outputs)` | Declares one box, with a type for each port. |
| `Diagram.duplicate(type)`, `Diagram.discard(type)` | The boxes that copy and end a wire. |
| `Diagram.wires(types)` | Wires that run straight through. With no types, it's the empty diagram. |
| `Diagram.cross(top, bottom)` | Swaps two bundles of wires. |
| `Diagram.route(types, ports)` | Gives each output the input that's listed for it, or fails with `NoSuchInput`. See Routings, below. |
| `a.then(b)` | Joins a's outputs to b's inputs, or fails with a `Mismatch` at the first bad port. |
| `a.beside(b)` | Stacks b under a. |
| `a.replace(at, part)`, `a.replace_where(test, part)` | Puts a diagram in place of one box, or of each that passes a test. It fails with a `Misfit` if their ports differ. |
| `a == b`, `a.matching(b)` | Says whether they make the same connections, and which box of b each box of a is. |
| `a.is_same_flow(b)`, `a.flow_matching(b)` | The same, but looking through copies and discards. See Flows, below. |
| `a.stages()`, `a.box_stages()` | The boxes in each stage, and the stage of each box. |
| `a.flow_stages()` | Just the steps in each stage, as if copying took no time. |
| `a.origins()` | The origin of each input of each box, in `boxes`, and of each output, in `outputs`. |
| `a.evaluate(inputs, run)` | Calls `run` for each labeled box, and returns the outputs. It fails with `WrongCount` unless there's one value for each port, and passes on a failure of `run`. |
| `inputs()`, `outputs()`, `boxes()`, `sources()` | The ports' types, the boxes, and where each output's wire starts. |

A box is named by its position in `boxes()`. That's the order of assembly, which `==` ignores, as it
does a Map's.

## What to watch for
**Chaining doesn't order effects unless a wire joins them.** Boxes run stage by stage, and only
wires decide the stages. So "load", then "write" with no outputs, then "notify" with no ports, runs
as load, notify, write. To make one step wait for another, give the first an output, of a type such
as "done", and have the second read it.

**Replacing a box moves the later ones,** unless the replacement has just one box, so a position
that you saved can name the wrong box. In the chain "clean", "clean", "sum", replacing box 0 and
then box 1 by "trim" then "lower" gives "trim", "trim", "lower", "clean", "sum". Replace from the
last position to the first, or choose the boxes by `replace_where`.

**Evaluating holds a whole stage's values at once.** 200 separate jobs of "load" then "save", with 4
MB each, took about 800 MB, since every load runs before any save. Evaluate each job as a diagram of
its own, or have each load wait for the save before it, by a wire as above. That took 14 MB.

## Routings
`Diagram.route(types, ports)` makes a *routing*. Its inputs have those types, and it has one output
for each place in `ports`, which carries the input that's listed there.

```stet
  types: List<Text> = ["text", "number", "date"]
  routing = Flow.route(types, [2, 0, 1])
  Console.print("{routing.outputs().join(", ")}")  // date, text, number
  Console.print("{routing == Flow.cross(["text", "number"], ["date"])}")  // true

  // This prints "place 1 lists input 3, which doesn't exist".
  _ = Flow.route(types, [1, 3, 0]) catch e { Console.print("{e}") }
```

A list is only refused if it has a number that no input has, such as a negative one. The
`NoSuchInput` gives the first such `place`, and the `number`.

A routing has no steps. If each input is listed once, it has no boxes at all, and equals the
crossings and straight wires that it stands for. **An input that's listed again is copied, and one
that isn't listed is discarded,** by the usual boxes, which count for `==` and take up stages. Each
copy box sends its first copy to an output and passes the second on, so on one wire, [0, 0, 0]
equals `split.then(Flow.wires(["number"]).beside(split))`. To compare with copies that are arranged
in any other way, use `is_same_flow`. To insist that a list only reorders, test
`routing.boxes().is_empty()`.

## Flows
A *step* is a labeled box, whatever its label says, and `box.is_step()` tests for one. A wire's
*origin* is where it starts, traced back through any copies: an input of the diagram, or an output
port of a step.

Two diagrams are the *same flow* if they have the same input and output types, and their steps can
be paired one for one so that partners have equal labels, port types and origins, and the diagrams'
outputs have the same origins. So it doesn't matter which copy goes where, how copies are grouped,
or whether spare ones are discarded. Steps may have effects, so they're never merged or dropped, and
one counts even if nothing reads it.

```stet
  // With `split`, `step`, `add` and `flow` from above:
  swapped = split.then(step("negate").beside(step("square"))).then(cross).then(add)
  Console.print("{flow == swapped} {flow.is_same_flow(swapped)}")  // false true
  Console.print("{flow.flow_stages()}")  // [[1, 2], [3]]
  partners = flow.flow_matching(swapped)  // [none, 2, 1, 3]
```

`flow_matching` gives each box's partner by position, with none for a copy or a discard. If several
pairings are right, it gives any one. For different flows the whole result is none, which isn't the
empty list that a diagram with no boxes gets.

**Which comparison?** Use `is_same_flow` to ask whether two pipelines do the same work on the same
values, as when different people wrote them. Use `==` when the copies and discards matter too: when
a copy has a cost, when you rely on `stages()` being alike, or when you need a partner for every
box. `==` is also quicker, and is never worse than quadratic. Equal diagrams are always the same
flow. Both compare labels and types by `==`, so diagrams inside labels have to be equal.

## Speed
`flow = flow.then(step)` and `flow = flow.beside(step)` take time for the step alone, so build a
large diagram from the left. If the old `flow` has to outlast a refusal, each call copies it. That
happens with `catch _ { flow }`, and if it's a field or an `edit` parameter. In that case, compare
`flow.outputs()` with `step.inputs()` first, and write `flow.then(step) catch _ { panic("…") }`.

Making a routing takes time in proportion to the types and the list. Reversing 200,000 wires twice,
and comparing that with straight wires, took under 0.1 s.

Replacing, staging and evaluating take time in proportion to the diagram. So does comparing, unless
there are *islands*: groups of boxes with no path to the diagram's inputs or outputs. Labels have
only `==` and can't be sorted, so if many islands, or many parts of one, are wired alike, comparing
can be quadratic. 10,000 islands that differ only in their labels, in opposite orders, took 0.2 s,
and 50,000 took 7 s. A comparison never compares the same two boxes twice, so labels can hold
diagrams, nested to any depth that fits on the stack.

Origins and flow stages take time in proportion to the diagram. So does comparing flows, if every
step leads to one of the diagram's outputs, or if pairing the steps in the order that they're listed
is right. Two stacks of 50,000 separate jobs in the same order took under 0.1 s, and so did 10,000
steps whose labels each hold a diagram of 20 steps.

Otherwise, steps that lead to no output, such as those that save, can make it quadratic. With one
value feeding 10,000 of them, it took under 0.1 s if they were alike and 0.4 s if their labels all
differed. With 50,000 it took 1 s and 17 s. These times, and those for islands, are for short
labels. A label that takes longer to compare, such as a diagram, makes them longer in proportion.

Checking a series of readings is quick too, in any order and whatever the answer. That covers a
*row*, with a few alike checks on each two neighbors, a *ring*, which also checks the last against
the first, and a *window*, which checks each against the next two or three. With 1,000 readings in
all, most took under 0.2 s. The slowest, two rings with nine logged checks for each reading, took
about 2 s.

**Where alike steps are cross-linked in other ways and lead to no output, comparing flows can take
exponential time, and a few hundred steps or fewer can reach that limit.** Take 12 readings, and
check each against every other, which makes 144 steps. Comparing that with a copy in which two wires
are swapped had no answer after 10 s. This is the problem of telling whether two graphs are the
same, for which no quick method is known. The answer is never wrong. Giving such steps different
labels, or leading their results to outputs, makes it quick.

## If your program has claims
A program with any claim proves some of the package's again, for its own labels and wire types. A
claim that has nothing to do with diagrams doesn't stop its release. Labels and types can hold
floats, Maps or themselves, or have an `==` of their own that might panic, and a label can hold a
diagram of its own type.

The one exception is a *wire type* that holds, at any depth, a diagram whose wires have that same
type, as `type Wire = number | function(Diagram<Text, Wire>)` does. A program that builds such
diagrams can't be released with any claim, even if it never compares them. Have the type hold just
the inner diagram's ports, as in `function(List<Wire>, List<Wire>)`, and keep the diagram in a
label.

If a claim of yours needs two diagrams to be found equal or the same flow, Stet has to prove that
the `==` of your labels and types is symmetric and transitive. It may not manage that for a type
that holds itself and also a float, a Map or a Set. Where labels hold diagrams of their own type,
your proofs can't use the package's claims about comparing at all.

## What's proved
- **Wires.** Every wire has exactly one source and one destination, both have the same type, and no
  box depends on itself, however the diagram was built.
- **Building.** `box`, `duplicate`, `discard`, `wires`, `cross`, `then` and `beside` give just the
  boxes, ports and wires that the table says. `then` fails exactly when the types differ, and names
  the first bad port and what's on each side.
- **Routings.** A routing has the given inputs and no steps. Each output has the type of its listed
  input, and that input is its origin, so its wire carries that input's value. `route` fails exactly
  when a number isn't an input's, and names the first such place and its number.
- **A routing can stand for any crossings and straight wires.** The one that lists where each of
  their outputs starts has just their ports and wires, and no boxes. So writing it in their place
  never changes equality.
- **Comparing.** Two diagrams are equal exactly when they have the same ports and some renumbering
  of the boxes turns one into the other. `matching` returns such a renumbering.
- **Laws** (proved.stet). Each of these gives an equal diagram: regrouping a chain or a stack,
  adding straight wires at both ends, crossing two bundles and crossing them back (among other wires
  too), sliding diagrams through a crossing, and writing `a.then(c).beside(b.then(d))` for
  `a.beside(b).then(c.beside(d))`.
- **Stages.** Each box is in exactly one, the first that's after all the boxes that feed it. No
  stage is empty.
- **Origins.** Each is where its wire starts, traced back through copies, and is an input or an
  output of a step.
- **Comparing flows.** Two diagrams are the same flow exactly when they have the same ports and
  their steps can be paired as Flows says. `flow_matching` returns such a pairing. Equal diagrams
  are the same flow.
- **Flow stages.** Each step is in exactly one, the first that's after all the steps that it reads,
  and so in the same one as its partner. No other box is listed, each stage is in rising order, and
  none is empty.
- **The same flow has the same values at its outputs,** given the same inputs, if steps with equal
  labels and port types make the same results from the same values.
- **Replacing** gives the diagram that writing the replacement in each chosen box's place would
  have. It fails exactly when the replacement doesn't have a chosen box's ports, and names the first
  such box and its first bad port.
- **Evaluating** takes each box once, stage by stage, and gives it the values that its wires bring.
  It returns those that reach the outputs. It fails exactly when it's given the wrong number of
  inputs, or a box fails or returns the wrong number of values. No box runs after that.
- **Each of those calls ends, and doesn't panic,** unless it runs out of memory or stack, a function
  or an `==` of yours panics or never ends, or `replace` is given a position that no box has.

### Where the proofs stop
- These rules are proved for a few types of label and wire, such as Int and Text, and for a few
  functions that choose or run boxes. For `replace_where`, those choose by a label, or choose every
  box. If a claim of yours rests on one of the rules, Stet proves that rule again for your types.
- The laws need each label and type to equal itself. A diagram that holds a NaN equals nothing and
  is the same flow as nothing, not even itself.
- If your `==` isn't symmetric and transitive, as with a wildcard or a test for "near enough",
  comparing can miss a match, and can miss that even equal diagrams are the same flow. A match
  that's found is still right. A wire's two ends can also differ, since each join is checked by
  itself: if "any" equals every type, a straight wire of "any" can join "text" to "number".
- What's said of the values in routings and flows is proved of the wires, taking it that a copy box
  gives its value twice. It's only tested that calls of `evaluate` then return those values.
- `evaluate` is proved to copy and discard correctly, and to use the values that `run` returns if
  `run` has no effects. It's only tested that it calls `run` just once for each step, works for a
  `run` with effects, and passes a box's failure on to you unchanged.
- The proofs take Stet's standard library as right, and leave out diagrams with over 2^56 ports.

### Only tested
- The promises of speed. test/large.stet has thirteen shapes of 200,000 wires or more. None takes
  much over a second, and each fails at 10 s of CPU time. That catches a call that has become
  quadratic, but not one that's a few times slower. test/large_flows.stet does the same for fourteen
  shapes of flow, with about 10,000 steps where the time may be quadratic, test/large_labels.sh for
  labels that hold diagrams, and test/series.stet for rows, rings and windows.
- That a comparison never compares two boxes twice. tests/nested.tests compares diagrams that are 64
  deep, in both ways. tests/same_flow_in_order.tests checks that steps that can be paired in order
  are only compared with their partners.
- That an unrelated claim doesn't stop a release. The scripts test/importer_with_*.sh release and run
  programs with each kind of label and wire type that's named above. The script in slow/ makes
  every call on one more wire type, and is run by hand from this folder.
- How a routing's copies and discards are arranged.
- The wording of failures.

In case a claim says the wrong thing, the tests also check building, comparing, staging, replacing
and evaluating against a model that keeps the expression and tries every renumbering. Origins, flow
stages and comparing flows have such a model too, and routings are checked against the same wiring
written out by hand.

### Checked on every call
`replace` panics if no box has the position. Nothing checks that the values in an evaluation have
their wires' types.
