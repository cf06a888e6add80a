// Diagrams whose labels hold diagrams of the same type. Comparing a pair of labels twice would
// double the time at each level, so these tests would never end.

import random
import wiring { Diagram }
import ./helpers { Wire }
import ./model { Term }

type Step = named(Text) | group(Frozen<Nested>)
type Nested = Diagram<Step, Wire>

const depth = 64

fn op(take step: Step) -> Nested { Nested.box(step, [:number], [:number]) }

fn wrapped(core: Str) -> Nested {
  var flow = op(:named(core))
  for _ in 0..depth { flow = op(:group(Frozen.of(flow))) }
  flow
}

test "a difference deep inside nested diagrams is found in good time" {
  expect wrapped("a") != wrapped("b")
}

// The term at every level, with the level below it in the box that's labeled "group".
fn nested(term: Term, core: Str) -> Nested {
  var flow = op(:named(core))
  for _ in 0..depth {
    group = Step.group(Frozen.of(flow))
    flow =
      model.build_with<Step>(term, label => if label == "group" { group } else { :named(label) })
  }

  flow
}

test "nested diagrams of any shape are equal just when their cores are" (seed: u64) {
  var rng = random.new(seed)
  term = model.with_islands(edit rng, 2)
  var wanted = model.connections(term)
  labeled =
    List.filled_by(wanted.boxes.size, at => at).filter(at => wanted.boxes[at].0.kind is :labeled(_))
  wanted.boxes[try rng.choice(labeled)].0.kind = :labeled("group")

  written = try model.assemble(edit rng, model.inputs_of(term), wanted)
  reordered = try model.assemble(edit rng, model.inputs_of(term), wanted)
  flow = nested(written, "a")
  for other in [written, reordered] {
    expect flow == nested(other, "a") and flow != nested(other, "b")
  }
}
