import random
import wiring { Origins }
import ./flow_model
import ./helpers { crossing, drop, mean, op, output, split, straight }
import ./model

test "a wire's origin is traced back through a copy" {
  expect mean().origins() == Origins {
    boxes: [[:input(0)], [:input(0)], [:input(0)], [output(1), output(2)]],
    outputs: [output(3)],
  }
}

test "a discard has an origin, and so has an output that no step makes" {
  flow = split().then(straight().beside(drop()))
  expect flow.origins() == Origins { boxes: [[:input(0)], [:input(0)]], outputs: [:input(0)] }
  expect crossing().origins() == Origins { boxes: [], outputs: [:input(1), :input(0)] }
}

test "tracing goes through any number of copies, and stops at a step whatever its label" {
  flow = op("copy", 1, 2).then(straight().beside(split().then(split().beside(straight()))))
  expect flow.origins().outputs == [output(0, 0), output(0, 1), output(0, 1), output(0, 1)]
}

test "origins agree with the model" (seed: u64) {
  var rng = random.new(seed)
  term = model.any_term(edit rng, 6)
  expected = flow_model.origins(term)
  expect model.build(term).origins()
    == Origins { boxes: expected.boxes.map(box => box.1), outputs: expected.outputs }
}
