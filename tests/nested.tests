// Diagrams whose labels hold diagrams of the same type. Comparing a pair of labels twice would
// double the time at each level, so these tests would never end.

import random
import wiring { Diagram }
import ./flow_model
import ./helpers { Wire }
import ./model { Term }

type Step = named(Text) | group(Frozen<Nested>)
type Nested = Diagram<Step, Wire>

const depth = 64

fn op(take step: Step) -> Nested { Nested.box(step, [:number], [:number]) }

fn wrapped(core: Str) -> Nested {
  var flow = op(:named(core))
  for _ in 0..depth { flow = op(:group(Frozen.of(flow))) }
  flow
}

test "a difference deep inside nested diagrams is found in good time" {
  expect wrapped("a") != wrapped("b")
}

// The term at every level, with the level below it in the box that's labeled "group".
fn nested(term: Term, core: Str) -> Nested {
  var flow = op(:named(core))
  for _ in 0..depth {
    group = Step.group(Frozen.of(flow))
    flow =
      model.build_with<Step>(term, label => if label == "group" { group } else { :named(label) })
  }

  flow
}

test "nested diagrams of any shape are equal just when their cores are" (seed: u64) {
  var rng = random.new(seed)
  term = model.with_islands(edit rng, 2)
  var wanted = model.connections(term)
  labeled =
    List.filled_by(wanted.boxes.size, at => at).filter(at => wanted.boxes[at].0.kind is :labeled(_))
  wanted.boxes[try rng.choice(labeled)].0.kind = :labeled("group")

  written = try model.assemble(edit rng, model.inputs_of(term), wanted)
  reordered = try model.assemble(edit rng, model.inputs_of(term), wanted)
  flow = nested(written, "a")
  for other in [written, reordered] {
    expect flow == nested(other, "a") and flow != nested(other, "b")
  }
}

// A label whose own `==` compares the diagrams in it as flows.
type Loose { name: Text, inner: Frozen<Diagram<Loose, Wire>>? }

Loose is Equal {
  fn equals(self, other: Self) -> Bool {
    @name == other.name
      and (@inner is none) == (other.inner is none)
      and if @inner is some(ours) and other.inner is some(theirs) {
        ours.is_same_flow(theirs)
      } else {
        true
      }
  }
}

fn loosely_nested(term: Term, core: Str) -> Diagram<Loose, Wire> {
  var flow = Diagram<Loose, Wire>.box(Loose { name: core, inner: none }, [], [])
  for _ in 0..depth {
    group = Loose { name: "group", inner: Frozen.of(flow) }
    flow = model.build_with<Loose>(term, name => if name == "group" {
      group
    } else {
      Loose { name, inner: none }
    })
  }

  flow
}

test "comparing flows never compares two labels twice either" (seed: u64) {
  var rng = random.new(seed), steps = flow_model.random_steps(edit rng, 0, 5)
  steps.boxes[rng.below(5)].0.kind = :labeled("group")
  flow = loosely_nested(flow_model.write(edit rng, [], steps), "a")
  other = flow_model.write(edit rng, [], steps)
  expect flow.is_same_flow(loosely_nested(other, "a"))
  expect not flow.is_same_flow(loosely_nested(other, "b"))
}
