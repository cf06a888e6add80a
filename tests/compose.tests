import random
import wiring { Diagram, Mismatch }
import ./helpers { Flow, Wire, crossing, op, output, straight }
import ./model

test "a box has the ports that it was declared with" {
  show = Flow.box("show", [:number, :text], [:text])
  expect show.inputs() == [:number, :text] and show.outputs() == [:text]
  expect show.boxes().size == 1 and show.boxes()[0].kind == :labeled("show")
  expect show.boxes()[0].sources == [:input(0), :input(1)] and show.sources() == [output(0)]
}

test "copying and discarding are boxes" {
  flow = Flow.duplicate(:text).then(Flow.discard(:text).beside(Flow.wires([:text])))
  expect flow.boxes().map(box => box.kind) == [:duplicate, :discard]
  expect flow.boxes()[1].sources == [output(0, 0)] and flow.sources() == [output(0, 1)]
}

test "a crossing swaps two bundles, and has no box" {
  flow = Flow.cross([:text], [:number, :number])
  expect flow.inputs() == [:text, :number, :number] and flow.outputs() == [:number, :number, :text]
  expect flow.boxes().is_empty() and flow.sources() == [:input(1), :input(2), :input(0)]
}

test "stacking numbers the lower diagram's ports and boxes after the upper one's" {
  flow = op("f", 2, 1).beside(straight()).beside(op("g", 1, 2))
  expect flow.boxes()[1].sources == [:input(3)]
  expect flow.sources() == [output(0), :input(2), output(1, 0), output(1, 1)]
}

test "chaining follows wires through a crossing" {
  flow = op("f").beside(straight()).then(crossing()).then(op("g", 2, 1))
  expect flow.boxes()[1].sources == [:input(1), output(0)] and flow.sources() == [output(1)]
}

test "a join is refused at the first bad port" {
  three = Flow.wires([:number, :text, :text])
  expect three.then(straight(3)) fails Mismatch { port: 1, given: :text, wanted: :number }
  expect three.then(straight(2)) fails Mismatch { port: 1, given: :text, wanted: :number }
}

test "a port that only one side has is a bad port" {
  expect straight(2).then(straight(1)) fails Mismatch { port: 1, given: :number, wanted: none }
  expect straight(0).then(straight(1)) fails Mismatch { port: 0, given: none, wanted: :number }
}

test "a refused join leaves the caller's diagram as it was" {
  var flow = op("f")
  flow = flow.then(op("g", 2, 1)) catch _ { flow }
  expect flow.boxes().size == 1 and flow.sources() == [output(0)]
}

// A wire type under whose `==` "any" equals every name.
type Wildcard { name: Text }

Wildcard is Equal {
  fn equals(self, other: Self) -> Bool {
    @name == other.name or @name == "any" or other.name == "any"
  }
}

test "each join is checked by itself, so a wildcard wire can join two types that differ" {
  gives = Diagram<Text, Wildcard>.box("gives", [], [Wildcard { name: "text" }])
  takes = Diagram<Text, Wildcard>.box("takes", [Wildcard { name: "number" }], [])
  expect gives.then(takes) fails Mismatch { port: 0, .. }

  joined = gives.then(Diagram.wires([Wildcard { name: "any" }])).then(takes)
  expect joined.boxes()[1].sources == [output(0)]
}

test "a mismatch says what's wrong" {
  mismatch = Mismatch<Wire> { port: 2, given: :text, wanted: none }
  expect "{mismatch}" == "port 2 has text where no wire is wanted"

  missing = Mismatch<Wire> { port: 0, given: none, wanted: :number }
  expect "{missing}" == "port 0 has no wire where number is wanted"
}

test "a diagram makes the connections that its expression describes" (seed: u64) {
  var rng = random.new(seed)
  term = model.any_term(edit rng, 6)
  expect model.agrees(model.build(term), term)
}

test "a join succeeds if every port fits, and otherwise names the first that doesn't" (
  shared: List<Wire>,
  given_rest: List<Wire>,
  wanted_rest: List<Wire>,
) {
  given = shared + given_rest
  wanted = shared + wanted_rest
  _ = Flow.wires(given).then(Flow.wires(wanted)) catch e {
    expect given[..e.port] == wanted[..e.port] and e.given != e.wanted
    expect e.given == given.get(e.port) and e.wanted == wanted.get(e.port)
    return
  }

  expect given == wanted
}
