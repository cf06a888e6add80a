// Diagrams whose labels hold diagrams of the same type. Comparing a pair of labels twice would
// double the time at each level, so these tests would never end.

import random
import wiring { Diagram }
import ./flow_model
import ./helpers { Wire, numbers }
import ./model { Box, Term }

type Step = named(Text) | group(Frozen<Nested>)
type Nested = Diagram<Step, Wire>

const depth = 64

fn op(take step: Step) -> Nested { Nested.box(step, [:number], [:number]) }

fn wrapped(core: Str) -> Nested {
  var flow = op(:named(core))
  for _ in 0..depth { flow = op(:group(Frozen.of(flow))) }
  flow
}

test "a difference deep inside nested diagrams is found in good time" {
  expect wrapped("a") != wrapped("b")
}

// The term at every level, with the level below it in the box that's labeled "group".
fn nest<Label: Equal + Copy + Owned>(
  term: Term,
  take core: Diagram<Label, Wire>,
  named: fn(Str) -> Label,
  holding: fn(take Frozen<Diagram<Label, Wire>>) -> Label,
) -> Diagram<Label, Wire> {
  var flow = core
  for _ in 0..depth {
    group = holding(Frozen.of(flow))
    flow = model.build_with<Label>(term, name => if name == "group" { group } else { named(name) })
  }

  flow
}

fn nested(term: Term, core: Str) -> Nested {
  nest<Step>(term, op(:named(core)), name => :named(name), inner => :group(inner))
}

test "nested diagrams of any shape are equal just when their cores are" (seed: u64) {
  var rng = random.new(seed)
  term = model.with_islands(edit rng, 2)
  var wanted = model.connections(term)
  labeled =
    List.filled_by(wanted.boxes.size, at => at).filter(at => wanted.boxes[at].0.kind is :labeled(_))
  wanted.boxes[try rng.choice(labeled)].0.kind = :labeled("group")

  written = try model.assemble(edit rng, model.inputs_of(term), wanted)
  reordered = try model.assemble(edit rng, model.inputs_of(term), wanted)
  flow = nested(written, "a")
  for other in [written, reordered] {
    expect flow == nested(other, "a") and flow != nested(other, "b")
  }
}

// A label whose own `==` compares the diagrams in it as flows.
type Loose { name: Text, inner: Frozen<Diagram<Loose, Wire>>? }

Loose is Equal {
  fn equals(self, other: Self) -> Bool {
    @name == other.name
      and (@inner is none) == (other.inner is none)
      and if @inner is some(ours) and other.inner is some(theirs) {
        ours.is_same_flow(theirs)
      } else {
        true
      }
  }
}

fn loose(name: Str) -> Loose { Loose { name, inner: none } }

fn loosely_nested(term: Term, core: Str) -> Diagram<Loose, Wire> {
  nest<Loose>(term, Diagram.box(loose(core), [], []), loose, inner => Loose {
    name: "group",
    inner,
  })
}

test "comparing flows never compares two labels twice either" (seed: u64) {
  var rng = random.new(seed), steps = flow_model.random_steps(edit rng, 0, 5)
  steps.boxes[rng.below(5)].0.kind = :labeled("group")
  flow = loosely_nested(flow_model.write(edit rng, [], steps), "a")
  other = flow_model.write(edit rng, [], steps)
  expect flow.is_same_flow(loosely_nested(other, "a"))
  expect not flow.is_same_flow(loosely_nested(other, "b"))
}

// Pairing in order goes wrong at "p" and "q", or else at a "group" whose core differs.
test "a label that was tried in order isn't compared again in the search" (seed: u64) {
  var rng = random.new(seed), steps = flow_model.random_steps(edit rng, 0, 5)
  steps.boxes[rng.below(5)].0.kind = :labeled("group")
  term = flow_model.write(edit rng, [], steps)
  (p, q) = (Term.box(model.step("p", 0, 0)), Term.box(model.step("q", 0, 0)))
  flow = loosely_nested(:beside(term, :beside(p, q)), "a")
  other = Term.beside(term, :beside(q, p))
  expect flow.is_same_flow(loosely_nested(other, "a"))
  expect not flow.is_same_flow(loosely_nested(other, "b"))
}

test "nested flows with the same labels in the same order, but other wiring, compare at once" {
  split = Term.box(Box { kind: :duplicate, inputs: numbers(1), outputs: numbers(2) })
  f = Term.box(model.step("f"))
  branches = Term.then(split, :beside(f, f))
  ends = Term.beside(:box(model.step("group", 1, 0)), :box(model.step("mail", 1, 0)))
  x = Term.then(branches, ends)
  y = Term.then(:then(branches, :cross(numbers(1), numbers(1))), ends)
  (a, b) = each((x, y), (y, x))
  expect loosely_nested(a, "a").is_same_flow(loosely_nested(b, "a"))
  expect not loosely_nested(a, "a").is_same_flow(loosely_nested(b, "b"))
}
