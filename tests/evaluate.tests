import random
import wiring { Diagram, WrongCount }
import ./helpers { Flow, crossing, op, results_of, straight }
import ./model

data DividedByZero {}

fn calculate(flow: Flow, inputs: List<Int>) -> List<Int> {
  flow.evaluate(inputs, (box, values) => match box.label {
    "ten" => [10]
    "subtract" => [values[0] - values[1]]
    "multiply" => [values[0] * values[1]]
    "divide" if values[1] == 0 => fail DividedByZero {}
    "divide" => [values[0] / values[1], values[0] % values[1]]
    else => []
  })
}

test "values follow the wires" {
  expect calculate(op("subtract", 2, 1), [7, 2]) == [5]
  expect calculate(crossing().then(op("subtract", 2, 1)), [7, 2]) == [-5]
  expect calculate(op("ten", 0, 1).beside(straight()).then(op("divide", 2, 2)), [3]) == [3, 1]
  expect calculate(straight(0), []) == []
}

test "the package copies and discards by itself" {
  square = Flow.duplicate(:number).then(op("multiply", 2, 1))
  expect calculate(Flow.discard(:number).beside(square), [1, 6]) == [36]
}

test "there has to be one value for each port" {
  expect calculate(straight(2), [1]) fails WrongCount { box: none, given: 1, wanted: 2 }
  expect calculate(straight(0), [1]) fails WrongCount { box: none, given: 1, wanted: 0 }
  expect calculate(op("ten", 0, 1).then(op("silent")), []) fails WrongCount {
    box: 1,
    given: 0,
    wanted: 1,
  }

  expect calculate(op("ten", 0, 0), []) fails WrongCount { box: 0, given: 1, wanted: 0 }
}

test "a wrong count says where it was" {
  at_box = WrongCount { box: 3, given: 1, wanted: 2 }
  at_inputs = WrongCount { box: none, given: 0, wanted: 1 }
  expect "{at_box}" == "got 1 value for the outputs of box 3, and wanted 2"
  expect "{at_inputs}" == "got 0 values for the diagram's inputs, and wanted 1"
}

test "the function's own failure reaches the caller" {
  expect calculate(op("divide", 2, 2), [1, 0]) fails DividedByZero {}
}

test "boxes run stage by stage, until one fails" {
  flow = op("a").then(op("b")).then(op("c")).beside(op("d").then(Flow.discard(:number)))
  var ran = ""
  expect flow.evaluate([1, 2], (box, values) => {
    ran.add(box.label)
    if box.label == "b" { fail DividedByZero {} }
    values
  }) fails DividedByZero {}

  expect ran == "adb"
}

test "no box runs after one that returns the wrong number of values" {
  var ran = ""
  expect op("a").beside(op("b")).beside(op("c")).evaluate([1, 2, 3], (box, values) => {
    ran.add(box.label)
    if box.label == "b" { values + values } else { values }
  }) fails WrongCount { box: 1, given: 2, wanted: 1 }

  expect ran == "ab"
}

fn order_of_calls(flow: Flow) -> List<Text> {
  var ran = List<Text>()
  _ = flow.evaluate(List<Int>(), (box, _) => {
    ran.push(box.label)
    List.filled(box.outputs.size, 0)
  })

  ran
}

test "chaining only orders steps that a wire joins" {
  unjoined = op("load", 0, 1).then(op("write", 1, 0)).then(op("notify", 0, 0))
  joined = op("load", 0, 1).then(op("write")).then(op("notify", 1, 0))
  expect order_of_calls(unjoined) == ["load", "notify", "write"]
  expect order_of_calls(joined) == ["load", "write", "notify"]
}

test "equal diagrams run their unjoined steps in the order that each was written" {
  (write, read) = (op("write", 0, 0), op("read", 0, 0))
  (a, b) = (write.then(read), read.then(write))
  expect a == b and b == a and a.matching(b) == [1, 0] and b.matching(a) == [1, 0]
  expect order_of_calls(a) == ["write", "read"] and order_of_calls(b) == ["read", "write"]
}

test "labels and types can be any values with ==" {
  gain = Diagram<F64, Text>.box(0.5, ["volts"], ["volts"])
  expect gain.then(gain).evaluate([8.0], (box, values) => [values[0] * box.label]) == [2.0]
}

test "evaluating agrees with running the expression, and runs each box once" (seed: u64) {
  var rng = random.new(seed), names = Map<Text, Int>()
  var expected_calls = List<Text>(), calls = List<Text>()
  term = model.any_term(edit rng, 6)
  inputs = List.filled_by(model.inputs_of(term).size, port => -1 - port)

  expected = model.send(term, inputs, (box, values) => match box.kind {
    :labeled(label) => {
      call = "{label} {box.inputs} {box.outputs} {values}"
      expected_calls.push(call)
      results_of(call, box.outputs.size, edit names)
    }
    :duplicate => values + values
    :discard => []
  })

  outputs = model.build(term).evaluate(inputs, (box, values) => {
    call = "{box.label} {box.inputs} {box.outputs} {values}"
    calls.push(call)
    results_of(call, box.outputs.size, edit names)
  })

  expect outputs == expected and calls.sorted() == expected_calls.sorted()
}
