import random
import ./helpers { Flow, crossing, op, straight }
import ./model

test "a diagram with no boxes has no stages" {
  expect straight(0).stages() == [] and crossing().stages() == []
}

test "a box that's written late moves up to the first stage that it can run in" {
  upper = op("f").then(op("g"))
  flow = upper.beside(straight()).then(straight().beside(op("late"))).then(op("join", 2, 1))
  expect flow.stages() == [[0, 2], [1], [3]]
  expect flow.box_stages() == [0, 1, 0, 2]
}

test "a box with no inputs is in the first stage, however late it's needed" {
  flow = op("f").then(op("g")).then(straight().beside(op("one", 0, 1))).then(op("add", 2, 1))
  expect flow.stages() == [[0, 2], [1], [3]]
}

test "copying and discarding each take a stage, and crossing doesn't" {
  flow = Flow.duplicate(:number).then(crossing()).then(Flow.discard(:number).beside(op("f")))
  expect flow.stages() == [[0], [1, 2]]
}

test "stages agree with sending the time at which it's ready down each wire" (seed: u64) {
  var rng = random.new(seed), expected = List<Size>()
  term = model.any_term(edit rng, 6)
  _ = model.send(term, List.filled(model.inputs_of(term).size, Size(0)), (box, ready) => {
    stage = ready.max() else 0
    expected.push(stage)
    List.filled(box.outputs.size, Size(stage + 1))
  })

  flow = model.build(term)
  stages = flow.stages()
  expect flow.box_stages() == expected
  expect stages.flatten().size == expected.size
  for stage, boxes in stages {
    expect not boxes.is_empty() and boxes.is_sorted()
    for at, wanted in expected { expect boxes.has(at) == (wanted == stage) }
  }
}
