# wiring
This package lets a Stet program keep a pipeline as a value. A pipeline is a *diagram* of boxes
joined by typed wires, which you build by chaining and stacking smaller ones. Two diagrams are equal
whenever they make the same connections, however they were put together. So you can tell whether two
pipelines do the same work, find which of their boxes can run at the same time, and run them.

Add it with `stet add DIR local/wiring`, where DIR is this folder.

## An example
This program builds a diagram for x² - x, compares it with two others, stages it and evaluates it.

```stet
import local/wiring { Diagram }

// Labels are Text here, and so are the wires' types. Either can be any value that has `==`.
type Flow = Diagram<Text, Text>

fn step(label: Str) -> Flow { Flow.box(label, ["number"], ["number"]) }

fn main() {
  add = Flow.box("add", ["number", "number"], ["number"])
  split = Flow.duplicate("number")
  cross = Flow.cross(["number"], ["number"])
  flow = split.then(step("square").beside(step("negate"))).then(add)

  // These have the two steps the other way up. In `swapped`, each gets the other copy.
  other_way = step("negate").beside(step("square")).then(cross).then(add)
  tangled = split.then(cross).then(other_way)
  swapped = split.then(other_way)
  Console.print("tangled is equal: {flow == tangled}")
  Console.print("swapped is equal: {flow == swapped}")
  Console.print("swapped is the same flow: {flow.is_same_flow(swapped)}")

  Console.print("stages: {flow.stages()}")
  Console.print("flow stages: {flow.flow_stages()}")

  square = split.then(Flow.box("multiply", ["number", "number"], ["number"]))
  detailed = flow.replace_where(box => box.has_label("square"), square)
  outputs = detailed.evaluate([5], (box, values) => match box.label {
    "add" => [values[0] + values[1]]
    "multiply" => [values[0] * values[1]]
    "negate" => [-values[0]]
    else => panic("no box has the label {box.label}")
  })

  Console.print("outputs: {outputs}")
}
```

It prints:

```text
tangled is equal: true
swapped is equal: false
swapped is the same flow: true
stages: [[0], [1, 2], [3]]
flow stages: [[1, 2], [3]]
outputs: [20]
```

demo/main.stet is a longer program.

## Building a diagram
A box has a label, and a list of input ports and of output ports, each with a type. Every wire has
one source and one destination, so it takes a box to copy a value or to discard one. A *step* is any
other box: one that you labeled, whatever its label says. `box.is_step()` tests for one.

| Call | What it does |
|-|-|
| `Diagram.box(label, inputs, outputs)` | Declares one box, with a type for each port. |
| `Diagram.duplicate(type)`, `Diagram.discard(type)` | Make the boxes that copy and end a wire. |
| `Diagram.wires(types)` | Makes wires that run straight through. With no types, it's the empty diagram. |
| `Diagram.cross(top, bottom)` | Swaps two bundles of wires. |
| `Diagram.route(types, ports)` | Gives each output the input that's listed for it, or fails with `NoSuchInput`. |
| `a.then(b)` | Joins a's outputs to b's inputs, or fails with a `Mismatch` at the first bad port. |
| `a.beside(b)` | Stacks b under a. |
| `a.replace(at, part)`, `a.replace_where(test, part)` | Put a diagram in place of one box, or of each that passes a test. They fail with a `Misfit` if the ports differ. |
| `a.inputs()`, `a.outputs()`, `a.boxes()`, `a.sources()` | Give the ports' types, the boxes, and where each output's wire starts. |

Ports, boxes and stages count from 0. A box is named by its position in `boxes()`, which lists them
in the order that they were assembled.

**Replacing a box moves the later ones,** unless the replacement has just one box, so a position
that you saved can name the wrong box. In the chain "clean", "clean", "sum", replacing box 0 and
then box 1 by "trim" then "lower" gives "trim", "trim", "lower", "clean", "sum". Replace from the
last position to the first, or choose the boxes by `replace_where`.

### Routings
`Diagram.route(types, ports)` makes a *routing*. Its inputs have those types, and it has one output
for each place in `ports`, which carries the input that's listed there.

```stet
import local/wiring { Diagram }

type Flow = Diagram<Text, Text>

fn main() {
  types: List<Text> = ["text", "number", "date"]
  routing = Flow.route(types, [2, 0, 1])
  Console.print(routing.outputs().join(", "))
  Console.print("{routing == Flow.cross(["text", "number"], ["date"])}")
  _ = Flow.route(types, [1, 3, 0]) catch e { Console.print("{e}") }
}
```

It prints:

```text
date, text, number
true
place 1 lists input 3, which doesn't exist
```

A list is only refused if it has a number that no input has, such as a negative one. The
`NoSuchInput` gives the first such `place`, and the `number`.

A routing has no steps. If each input is listed once, it has no boxes at all, and equals the
crossings and straight wires that it stands for. **An input that's listed again is copied, and one
that isn't listed is discarded,** by the usual boxes, which count for `==` and take up stages. Each
copy box sends its first copy to an output and passes the second on, so on one wire, [0, 0, 0]
equals `split.then(Flow.wires(["number"]).beside(split))`. To compare with copies that are arranged
in any other way, use `is_same_flow`. To insist that a list only reorders, test
`routing.boxes().is_empty()`.

## Comparing diagrams
There are two comparisons. Use `is_same_flow` to ask whether two pipelines do the same work on the
same values, as when different people wrote them. Use `==` when the copies and discards matter too:
when a copy has a cost, when you rely on `stages()` being alike, or when you need a partner for
every box. `==` is also quicker. Equal diagrams are always the same flow.

In both, the order of ports matters and the order of assembly doesn't. Both compare labels and types
by `==`, so diagrams inside labels have to be equal.

### Equal diagrams
`a == b` is true if the diagrams have the same ports, and make the same connections between boxes
with the same labels and port types. `a.matching(b)` says which box of b each box of a is, or is
none if they aren't equal.

Copies and discards count like any other box. So copying a wire and discarding one copy isn't a
plain wire, and crossing the two copies makes a different diagram. An *island*, which is a group of
boxes with no path to the diagram's inputs or outputs, counts too.

### The same flow
A wire's *origin* is where it starts, traced back through any copies: an input of the diagram, or an
output port of a step. `a.origins()` gives the origin of each input of each box, in `boxes`, and of
each of the diagram's outputs, in `outputs`.

Two diagrams are the *same flow* if they have the same input and output types, and their steps can
be paired one for one so that partners have equal labels, port types and origins, and the diagrams'
outputs have the same origins. So it doesn't matter which copy goes where, how copies are grouped,
or whether spare ones are discarded. Steps may have effects, so they're never merged or dropped, and
one counts even if nothing reads it.

`a.is_same_flow(b)` tests for that, and `a.flow_matching(b)` gives each box's partner by position,
with none for a copy or a discard. In the example, `flow.flow_matching(swapped)` is [none, 2, 1, 3].
If several pairings are right, it gives any one. For different flows the whole result is none, which
isn't the empty list that a diagram with no boxes gets.

## Staging a diagram
The boxes in one *stage* need only what earlier stages have made, so they can run at the same time.
`a.stages()` lists the boxes in each stage, with each in the earliest that its inputs allow, and
`a.box_stages()` gives the stage of each box. Copies and discards take up stages, and crossings
don't. `a.flow_stages()` lists just the steps, as if copying took no time.

## Evaluating a diagram
`a.evaluate(inputs, run)` sends one value into each input, and returns the value at each output. It
goes stage by stage, and calls your function `run` once for each step, even one on an island or one
whose results are discarded. `run` gets the box and a value for each of its inputs, and returns a
value for each of its outputs. The package does the copying and discarding.

The call fails with `WrongCount` unless there's one value for each port, and passes on a failure of
`run`. No box runs after a failure.

**Chaining doesn't order effects unless a wire joins them.** Boxes run stage by stage, and only
wires decide the stages. So "load", then "write" with no outputs, then "notify" with no ports, runs
as load, notify, write. To make one step wait for another, give the first an output, of a type such
as "done", and have the second read it.

## Speed
**Every call takes time in proportion to the diagram, if you build it from the left, every step
leads to one of its outputs, and its labels are quick to compare.** Otherwise, or if you run stages
in parallel or pass large values, find your case here.

| If | Then | See |
|-|-|-|
| You write `step.then(flow)`, or keep `flow` after a refusal | Each join can copy the diagram. | Building |
| Many islands are wired alike | `==` can be quadratic, and is never worse. | Comparing by `==` |
| Many steps lead to no output | `is_same_flow` can be quadratic. | Comparing flows |
| Those steps are also alike and cross-linked | `is_same_flow` **can be exponential.** | Comparing flows |
| Several labels share one diagram, level after level | Either comparison **can be exponential** in the depth. | Labels that hold diagrams |
| One input is routed to many steps | `stages()` has as many stages as steps. | Staging and evaluating |
| A stage makes many large values | They're all in memory at once. | Staging and evaluating |

The times below are for short labels, unless they say otherwise. A label that takes longer to
compare makes them longer in proportion.

### Building
`flow = flow.then(step)` and `flow = flow.beside(step)` take time for the step alone, so build a
large diagram from the left. If the old `flow` has to outlast a refusal, each call copies it. That
happens with `catch _ { flow }`, and if it's a field or an `edit` parameter. In that case, compare
`flow.outputs()` with `step.inputs()` first, and write `flow.then(step) catch _ { panic("…") }`.

Making a routing takes time in proportion to the types and the list. Reversing 200,000 wires twice,
and comparing that with straight wires, took under 0.1 s. Replacing takes time in proportion to the
diagram.

### Comparing by `==`
This takes time in proportion to the diagrams, unless they have islands. Labels have only `==` and
can't be sorted, so if many islands, or many parts of one, are wired alike, it can be quadratic.
10,000 islands that differ only in their labels, in opposite orders, took 0.2 s, and 50,000 took
7 s.

### Comparing flows
The first of these that fits your diagrams applies.

1. **Every step leads to an output, or pairing the steps in the order that they're listed is
   right.** The time is in proportion to the diagrams. Two stacks of 50,000 separate jobs in the
   same order took under 0.1 s, and so did 10,000 steps whose labels each hold a diagram of 20
   steps.
2. **The steps check a series of readings.** Up to 1,000 readings in all take a few seconds at most,
   in any order and whatever the answer. That covers a *row*, with a few alike checks on each two
   neighbors, a *ring*, which also checks the last against the first, and a *window*, which checks
   each against the next two or three. With 1,000 readings, most took under 0.2 s. The slowest, two
   rings with nine logged checks for each reading, took about 2 s.
3. **Alike steps are cross-linked in other ways, and lead to no output. The time can be exponential,
   and a few hundred steps or fewer can reach that limit.** Take 12 readings, and check each against
   every other, which makes 144 steps. Comparing that with a copy in which two wires are swapped had
   no answer after 10 s. This is the problem of telling whether two graphs are the same, for which
   no quick method is known. The answer is never wrong. Giving such steps different labels, or
   leading their results to outputs, makes it quick.
4. **Other steps lead to no output,** such as those that save. The time can be quadratic. With one
   value feeding 10,000 of them, it took under 0.1 s if they were alike and 0.4 s if their labels
   all differed. With 50,000 it took 1 s and 17 s.

### Labels that hold diagrams
A comparison never compares the same two boxes twice, so labels can hold diagrams, nested to any
depth that fits on the stack.

**But a diagram that several labels share is compared again at each use.** If each level uses the
one below twice, 24 levels took about 3 s, and each further level doubles that.

### Staging and evaluating
Finding stages, flow stages and origins, and evaluating, always take time in proportion to the
diagram.

**A routing's copies form a chain,** so one input routed to 1,000 steps takes 1,000 stages, and one
flow stage. To run steps in parallel, go by `flow_stages()`.

**Evaluating holds a whole stage's values at once.** 200 separate jobs of "load" then "save", with 4
MB each, took about 800 MB, since every load runs before any save. Evaluate each job as a diagram of
its own, or have each load wait for the save before it, by a wire that joins them. That took 14 MB.

## If your program has claims
A program with any claim proves some of the package's again, for its own labels and wire types. A
claim that has nothing to do with diagrams doesn't stop its release. Labels and types can hold
floats, Maps or themselves, or have an `==` of their own that might panic, and a label can hold a
diagram of its own type.

The one exception is a *wire type* that holds, at any depth, a diagram whose wires have that same
type, as `type Wire = number | function(Diagram<Text, Wire>)` does. A program that builds such
diagrams can't be released with any claim, even if it never compares them. Have the type hold just
the inner diagram's ports, as in `function(List<Wire>, List<Wire>)`, and keep the diagram in a
label.

If a claim of yours needs two diagrams to be found equal or the same flow, Stet has to prove that
the `==` of your labels and types is symmetric and transitive. It may not manage that for a type
that holds itself and also a float, a Map or a Set. Where labels hold diagrams of their own type,
your proofs can't use the package's claims about comparing at all.

## What's proved, and what's only tested
Stet proves these rules for every diagram, within the limits that follow them.

- **Wires.** Every wire has exactly one source and one destination, both have the same type, and no
  box depends on itself, however the diagram was built.
- **Building.** `box`, `duplicate`, `discard`, `wires`, `cross`, `then` and `beside` give just the
  boxes, ports and wires that the first table says. `then` fails exactly when the types differ, and
  names the first bad port and what's on each side.
- **Routings.** A routing has the given inputs and no steps. Each output has the type of its listed
  input, and that input is its origin, so its wire carries that input's value. `route` fails exactly
  when a number isn't an input's, and names the first such place and its number.
- **A routing can stand for any crossings and straight wires.** The one that lists where each of
  their outputs starts has just their ports and wires, and no boxes. So writing it in their place
  never changes equality.
- **Comparing.** Two diagrams are equal exactly when they have the same ports and some renumbering
  of the boxes turns one into the other. `matching` returns such a renumbering.
- **Laws** (proved.stet). Each of these gives an equal diagram: regrouping a chain or a stack,
  adding straight wires at both ends, crossing two bundles and crossing them back (among other wires
  too), sliding diagrams through a crossing, and writing `a.then(c).beside(b.then(d))` for
  `a.beside(b).then(c.beside(d))`.
- **Stages.** Each box is in exactly one, the first that's after all the boxes that feed it. No
  stage is empty.
- **Origins.** Each is where its wire starts, traced back through copies, and is an input or an
  output of a step.
- **Comparing flows.** Two diagrams are the same flow exactly when they have the same ports and
  their steps can be paired as "The same flow" says. `flow_matching` returns such a pairing. Equal
  diagrams are the same flow.
- **Flow stages.** Each step is in exactly one, the first that's after all the steps that it reads,
  and so in the same one as its partner. No other box is listed, each stage is in rising order, and
  none is empty.
- **The same flow has the same values at its outputs,** given the same inputs, if steps with equal
  labels and port types make the same results from the same values.
- **Replacing** gives the diagram that writing the replacement in each chosen box's place would
  have. It fails exactly when the replacement doesn't have a chosen box's ports, and names the first
  such box and its first bad port.
- **Evaluating** takes each box once, stage by stage, and gives it the values that its wires bring.
  It returns those that reach the outputs. It fails exactly when it's given the wrong number of
  inputs, or a box fails or returns the wrong number of values. No box runs after that.
- **Each of those calls ends, and doesn't panic,** unless it runs out of memory or stack, a function
  or an `==` of yours panics or never ends, or `replace` is given a position that no box has.

### Where the proofs stop
- These rules are proved for a few types of label and wire, such as Int and Text, and for a few
  functions that choose or run boxes. For `replace_where`, those choose by a label, or choose every
  box. If a claim of yours rests on one of the rules, Stet proves that rule again for your types.
- The laws need each label and type to equal itself. A diagram that holds a NaN equals nothing and
  is the same flow as nothing, not even itself.
- If your `==` isn't symmetric and transitive, as with a wildcard or a test for "near enough",
  comparing can miss a match, and can miss that even equal diagrams are the same flow. A match
  that's found is still right. A wire's two ends can also differ, since each join is checked by
  itself: if "any" equals every type, a straight wire of "any" can join "text" to "number".
- What's said of the values in routings and flows is proved of the wires, taking it that a copy box
  gives its value twice. It's only tested that calls of `evaluate` then return those values.
- `evaluate` is proved to copy and discard correctly, and to use the values that `run` returns if
  `run` has no effects. It's only tested that it calls `run` just once for each step, works for a
  `run` with effects, and passes a box's failure on to you unchanged.
- The proofs take Stet's standard library as right, and leave out diagrams with over 2^56 ports.

### Only tested
- The promises of speed are only tested. test/large.stet has thirteen shapes of 200,000 wires or
  more. None takes much over a second, and each fails at 10 s of CPU time. That catches a call that
  has become quadratic, but not one that's a few times slower. test/large_flows.stet does the same
  for fourteen shapes of flow, with about 10,000 steps where the time may be quadratic,
  test/large_labels.sh for labels that hold diagrams, and test/series.stet for rows, rings and
  windows.
- It's only tested that a comparison never compares two boxes twice. tests/nested.tests compares
  diagrams that are 64 deep, in both ways. tests/same_flow_in_order.tests checks that steps that can
  be paired in order are only compared with their partners.
- It's only tested that an unrelated claim doesn't stop a release. The scripts
  test/importer_with_*.sh release and run programs with each kind of label and wire type that's
  named above. The script in slow/ makes every call on one more wire type, and is run by hand from
  this folder.
- Only tests check how a routing's copies and discards are arranged, and the wording of failures.
- test/readme.sh runs the two programs above, and checks what they print.

In case a claim says the wrong thing, the tests also check building, comparing, staging, replacing
and evaluating against a model that keeps the expression and tries every renumbering. Origins, flow
stages and comparing flows have such a model too, and routings are checked against the same wiring
written out by hand.

### Checked on every call
`replace` panics if no box has the position. Nothing checks that the values in an evaluation have
their wires' types.
