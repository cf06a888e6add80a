// Comparing flows that list the same steps in the same order.

import random { Rng }
import wiring { Diagram, Source }
import ./flow_model
import ./helpers { Wire, numbers, output }
import ./model { Connections }

// A label that may only be compared with the one at the same place in the other diagram.
type Placed { place: Int, side: Int }
type Flow = Diagram<Placed, Wire>

Placed is Equal {
  fn equals(self, other: Self) -> Bool {
    if @place != other.place or @side == other.side {
      panic("compared a step with one that isn't its partner")
    }

    true
  }
}

// The steps in the order that they're listed, with random copies.
fn in_order(edit rng: Rng, inputs: [Wire], steps: Connections, side: Int) -> Flow {
  var flow = Flow.wires(inputs)
  var made = List.filled_by(inputs.size, port => Source.input(port))
  for at, (box, origins) in steps.boxes {
    step = Flow.box(Placed { place: at, side }, box.inputs, box.outputs)
    flow =
      reading(edit rng, flow, made, made + origins).then(Flow.wires(flow.outputs()).beside(step))
    for port in 0..box.outputs.size { made.push(output(at, port)) }
  }

  reading(edit rng, flow, made, steps.outputs)
}

// Turns a flow's outputs, which are `made`, into those that are wanted, by way of spare copies.
fn reading(edit rng: Rng, flow: Flow, made: [Source], wanted: [Source]) -> Flow {
  var spread = List.filled_by(made.size * (1 + rng.below(2)), at => at % made.size)
  rng.shuffle(edit spread)
  places = wanted.map(
    origin => Int(spread.find_where(at => made[at] == origin) else panic("it has been made"))
  )
  copied = flow.then(Flow.route(flow.outputs(), spread))
  copied.then(Flow.route(copied.outputs(), places))
}

test "if the steps can be paired in order, each is only compared with its partner" (seed: u64) {
  var rng = random.new(seed)
  inputs = numbers(rng.below(3))
  steps = flow_model.random_steps(edit rng, inputs.size, rng.below(20))
  a = in_order(edit rng, inputs, steps, 0)
  b = in_order(edit rng, inputs, steps, 1)
  expect a.is_same_flow(b) and b.is_same_flow(a)
}
