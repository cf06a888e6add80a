// Diagrams whose labels hold diagrams of the same type. Comparing a pair of labels twice would
// double the time at each level, so these tests would never end.

import wiring { Diagram }
import ./helpers { Wire }

type Step = named(Text) | group(Nested)
type Nested = Diagram<Step, Wire>

const depth = 64

fn op(take step: Step) -> Nested { Nested.box(step, [:number], [:number]) }

fn wrapped(core: Str) -> Nested {
  var flow = op(:named(core))
  for _ in 0..depth { flow = op(:group(flow)) }
  flow
}

test "a difference deep inside nested diagrams is found in good time" {
  expect wrapped("a") != wrapped("b")
}
