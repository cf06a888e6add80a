import wiring { Diagram, Mismatch, NoSuchInput }
import ./helpers { Flow, drop, numbers, op, output, split, straight }

type Named = Diagram<Text, Text>

fn route(count: Size, ports: [Int]) -> Flow { Flow.route(numbers(count), ports) }

fn run<Type: Equal + Copy + Owned>(
  routing: Diagram<Text, Type>,
  take values: List<Int>,
) -> List<Int> {
  routing.evaluate(values, (_, _) => panic("a routing has no steps"))
}

fn side_by_side(a: Str, b: Str, c: Str) -> Flow { op(a).beside(op(b)).beside(op(c)) }

test "each output of a routing carries the input that's listed for it" {
  routing = Named.route(["text", "number", "date"], [2, 0, 1])
  expect routing.inputs() == ["text", "number", "date"]
  expect routing.outputs() == ["date", "text", "number"]
  expect routing == Named.cross(["text", "number"], ["date"])
  expect run(routing, [10, 20, 30]) == [30, 10, 20]
  expect routing.origins().outputs == [:input(2), :input(0), :input(1)]
  expect routing.stages().is_empty()
}

test "a routing that keeps the order is straight wires" {
  expect route(3, [0, 1, 2]) == straight(3)
  expect route(0, []) == straight(0)
}

test "routings chain in the order that they're written" {
  expect route(3, [1, 2, 0]).then(route(3, [2, 0, 1])) == straight(3)
  expect route(3, [1, 0, 2]).then(route(3, [0, 2, 1])) == route(3, [1, 2, 0])
  expect route(3, [0, 2, 1]).then(route(3, [1, 0, 2])) == route(3, [2, 0, 1])
  expect route(3, [1, 2, 0]) != route(3, [2, 0, 1])
  expect not route(3, [1, 2, 0]).is_same_flow(route(3, [2, 0, 1]))
}

test "boxes slide through a routing" {
  a = side_by_side("f", "g", "h").then(route(3, [2, 0, 1]))
  b = route(3, [2, 0, 1]).then(side_by_side("h", "f", "g"))
  expect a == b and a.matching(b) == [1, 2, 0]
  expect a.stages() == [[0, 1, 2]] and b.stages() == [[0, 1, 2]]
}

test "a routing can replace a box" {
  (steps, routing) = (side_by_side("f", "g", "h"), route(3, [2, 0, 1]))
  shuffled = steps.then(op("shuffle", 3, 3))
  expect shuffled.replace(3, routing) == steps.then(routing)
  expect shuffled.replace_where(box => box.has_label("shuffle"), routing) == steps.then(routing)
}

test "replacing a routing's discard by a step makes another flow" {
  routing = route(2, [1])
  logged = routing.replace(0, op("log", 1, 0))
  written = op("log", 1, 0).beside(straight())
  expect logged == written and written == logged
  expect not logged.is_same_flow(routing) and not routing.is_same_flow(logged)
}

test "joining a routing is refused at the first bad port" {
  routing = Named.route(["text", "number", "date"], [2, 0, 1])
  expect routing.then(Named.box("f", ["date", "number", "text"], [])) fails Mismatch {
    port: 1,
    given: "text",
    wanted: "number",
  }
}

test "a list is refused at the first number that no input has" {
  expect route(3, [1, 3, 0, 7, 2]) fails NoSuchInput { place: 1, number: 3 }
  expect route(0, [0]) fails NoSuchInput { place: 0, number: 0 }
  expect route(3, [0, 0, 3]) fails NoSuchInput { place: 2, number: 3 }
}

test "a negative or huge number is refused like any other" {
  bad = each(-1, Int.min_value(), 1 << 32, Int.max_value())
  expect route(3, [2, bad, 5]) fails NoSuchInput { place: 1, number: bad }
}

test "a refused list says what's wrong" {
  expect "{NoSuchInput { place: 1, number: -3 }}" == "place 1 lists input -3, which doesn't exist"
}

test "an input that's listed again is copied, and one that isn't listed is discarded" {
  expect route(1, [0, 0]) == split() and route(1, []) == drop()
  expect route(1, [0, 0, 0]) == split().then(straight().beside(split()))

  routing = route(4, [3, 1, 1, 3])
  expect run(routing, [10, 20, 30, 40]) == [40, 20, 20, 40]
  expect routing.boxes().map(box => box.kind) == [:duplicate, :duplicate, :discard, :discard]
  expect routing.origins().boxes == [[:input(1)], [:input(3)], [:input(0)], [:input(2)]]
  expect routing.sources() == [output(1, 0), output(0, 0), output(0, 1), output(1, 1)]
  expect routing.stages() == [[0, 1, 2, 3]] and routing.flow_stages().is_empty()
}

test "a routing's copies form a chain, which takes up stages but no flow stages" {
  flow = route(1, [0, 0, 0, 0]).then(side_by_side("f", "f", "f").beside(op("f")))
  expect flow.stages() == [[0], [1, 3], [2, 4], [5, 6]] and flow.flow_stages() == [[3, 4, 5, 6]]
}

test "a routing takes a type that doesn't equal itself, as straight wires do" {
  routing = Diagram<Text, F64>.route([0.0 / 0.0, 1.5, 0.0 / 0.0], [1, 0, 0])
  expect routing.outputs().map(wire => wire.is_nan()) == [false, true, true]
  expect run(routing, [10, 20, 30]) == [20, 10, 10]
}

test "positions that the package gave out can be listed" {
  positions: List<Size> = [1, 0]
  expect Flow.route(numbers(2), positions) == helpers.crossing()
}
