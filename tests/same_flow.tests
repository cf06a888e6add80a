import wiring { Diagram }
import ./helpers { Flow, crossing, drop, mean, numbers, op, split, straight }

fn are_same(a: Flow, b: Flow) -> Bool { a.is_same_flow(b) and b.is_same_flow(a) }

fn differ(a: Flow, b: Flow) -> Bool {
  not a.is_same_flow(b) and not b.is_same_flow(a) and a.flow_matching(b) is none
}

fn pairs_as(a: Flow, b: Flow, wanted: List<Size?>) -> Bool { a.flow_matching(b) == wanted }

fn count_first() -> Flow { split().then(op("count").beside(op("total"))) }
fn crossed_mean() -> Flow { count_first().then(crossing()).then(op("divide", 2, 1)) }

test "it doesn't matter which copy goes where, but it does which result does" {
  expect mean() != crossed_mean() and are_same(mean(), crossed_mean())
  expect pairs_as(mean(), crossed_mean(), [none, 2, 1, 3])
  expect differ(mean(), count_first().then(op("divide", 2, 1)))

  for flow in [mean(), crossed_mean()] {
    outputs = flow.evaluate([5], (box, values) => match box.label {
      "total" => [values[0] + 7]
      "count" => [values[0] - 2]
      else => [values[0] / values[1]]
    })

    expect outputs == [4]
  }
}

test "it doesn't matter how copies are grouped" {
  readers = op("f").beside(op("g")).beside(op("h"))
  upper = split().then(split().beside(straight())).then(readers)
  lower = split().then(straight().beside(split())).then(readers)
  expect are_same(upper, lower) and pairs_as(upper, lower, [none, none, 2, 3, 4])
}

test "spare copies don't count, but the type of what's discarded does" {
  spare = split().then(straight().beside(drop()))
  expect pairs_as(spare, straight(), [none, none]) and pairs_as(straight(), spare, [])
  expect are_same(drop(), split().then(drop().beside(drop())))
  expect differ(drop(), Flow.discard(:text))
}

test "steps are never merged or dropped" {
  expect differ(op("f").then(split()), split().then(op("f").beside(op("f"))))
  expect differ(op("f").then(drop()), drop()) and differ(op("tick", 0, 0), straight(0))
}

test "a step isn't a copy whatever its label, and the order of ports matters" {
  named = op("copy", 1, 2)
  expect differ(named, split()) and differ(named, named.then(crossing()))
  expect differ(straight(2), crossing())
}

test "the types of a step's ports matter, even if nothing reads them" {
  as_text = Flow.box("f", [:number], [:text]).then(Flow.discard(:text))
  expect differ(as_text, op("f").then(drop())) and differ(op("f", 1, 0), op("f").then(drop()))
}

test "alike steps are told apart by what reads them" {
  branches = split().then(op("f").beside(op("f")))
  x = branches.then(op("save", 1, 0).beside(op("mail", 1, 0)))
  y = branches.then(op("mail", 1, 0).beside(op("save", 1, 0)))
  expect are_same(x, y) and pairs_as(x, y, [none, 2, 1, 4, 3])
}

test "the same labels in the same order needn't be partners" {
  ends = op("save", 1, 0).beside(op("mail", 1, 0))
  alike = split().then(op("f").beside(op("f")))
  (x, y) = (alike.then(ends), alike.then(crossing()).then(ends))
  expect pairs_as(x, y, [none, 2, 1, 3, 4]) and pairs_as(y, x, [none, 2, 1, 3, 4])

  unlike = split().then(op("f").beside(op("g")))
  expect differ(unlike.then(ends), unlike.then(crossing()).then(ends))
}

// Two reads are routed to two checks, and each check feeds a step that has no outputs.
fn checked(ports: [Int], first: Str, second: Str) -> Flow {
  op("read", 0, 1)
    .beside(op("read", 0, 1))
    .then(Flow.route(numbers(2), ports))
    .then(op("check", 2).beside(op("check", 2)))
    .then(op(first, 1, 0).beside(op(second, 1, 0)))
}

test "checks on the same reads are told apart by what reads them" {
  x = checked([0, 1, 0, 1], "save", "mail")
  y = checked([1, 0, 1, 0], "mail", "save")
  partners: List<Size?> = [1, 0, none, none, 5, 4, 7, 6]
  expect are_same(x, y) and pairs_as(x, y, partners) and pairs_as(y, x, partners)
  expect differ(x, checked([0, 1, 1, 0], "mail", "save"))
}

// A stack of steps that have no ports, with one letter for each label.
fn unwired(labels: Str) -> Flow {
  var flow = straight(0)
  for label in labels.chars { flow = flow.beside(op("{label}", 0, 0)) }
  flow
}

test "steps are still paired when only the first few are in order" {
  (x, y) = (unwired("abcd"), unwired("acdb"))
  expect are_same(x, y) and pairs_as(x, y, [0, 3, 1, 2]) and pairs_as(y, x, [0, 2, 3, 1])
  expect differ(x, unwired("abcc"))
}

test "replacing a box can keep the flow" {
  crossed = mean().replace(0, split().then(crossing()))
  expect are_same(crossed, mean()) and crossed != mean()

  plain = mean().replace(1, op("f").then(op("g")))
  wasteful = crossed_mean().replace(2, split().then(op("f").beside(drop())).then(op("g")))
  expect are_same(plain, wasteful)
}

test "a diagram in a label has to be equal, and not just the same flow" {
  plain = Diagram<Flow, Int>.box(split(), [], [])
  expect plain.is_same_flow(Diagram.box(split().then(straight(2)), [], []))
  expect not plain.is_same_flow(Diagram.box(split().then(crossing()), [], []))
}

test "a diagram that holds a NaN is the same flow as nothing" {
  nan = 0.0 / 0.0
  for outputs in [List<Int>(), [0]] {
    step = Diagram<F64, Int>.box(nan, [0], outputs)
    expect step.flow_stages() == [[0]] and not step.is_same_flow(step)
    expect Diagram<F64, Int>.box(0.0, [0], outputs).is_same_flow(Diagram.box(-0.0, [0], outputs))
  }

  ended = Diagram<Int, F64>.discard(nan)
  expect not ended.is_same_flow(ended)
}

type Rough { number: Int }

Rough is Equal {
  fn equals(self, other: Self) -> Bool { (@number - other.number).abs() <= 1 }
}

fn rough(number: Int) -> Diagram<Rough, Int> { Diagram.box(Rough { number }, [], []) }

test "partners are equal even if == isn't transitive" {
  expect not rough(1).beside(rough(0)).is_same_flow(rough(2).beside(rough(2)))
}
