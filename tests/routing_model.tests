// Checks routings against a slow and plain model, which writes each one out by hand.

import random { Rng }
import wiring { NoSuchInput }
import ./helpers { Flow, Wire }
import ./model { Box, Term }

// Makes as many copies of each input as the list wants, and then crosses them into its order.
fn by_hand(types: [Wire], ports: [Int]) -> Term {
  var term = Term.wires([])
  for port, wire in types {
    term = :beside(term, copies(wire, ports.count(it => it == port)))
  }

  // Each listed wire in turn crosses to the bottom.
  var carried = ports.sorted()
  for port in ports {
    at = carried.find(port) else panic("there's a copy for each place")
    wires = carried.map(it => types[it])
    term = :then(term, :beside(:wires(wires[..at]), :cross([wires[at]], wires[at + 1..])))
    carried[at..].rotate_left(1)
  }

  term
}

fn copies(wire: Wire, count: Size) -> Term {
  match count {
    0 => :box(Box { kind: :discard, inputs: [wire], outputs: [] })
    1 => :wires([wire])
    else => :then(
      :box(Box { kind: :duplicate, inputs: [wire], outputs: [wire, wire] }),
      :beside(:wires([wire]), copies(wire, count - 1)),
    )
  }
}

// Half of these lists only reorder.
fn random_ports(edit rng: Rng, count: Size) -> List<Int> {
  if count > 0 and rng.below(2) == 0 {
    return List.filled_by(rng.below(2 * count + 2), _ => Int(rng.below(count)))
  }

  var ports = List.filled_by(count, port => Int(port))
  rng.shuffle(edit ports)
  ports
}

test "every short list is refused at its first bad number, or routed as it would be by hand" {
  all: List<Wire> = [:number, :text, :number]
  types = all[..each(0..=3)]
  length = each(0..=4)
  for digits in 0..5.pow(length) {
    ports = List.filled_by(length, place => digits / 5.pow(place) % 5 - 1)
    bad = ports.filter(port => types.get(port) is none)
    if bad.first() is some(number) {
      place = ports.find(number) else panic("it came from the list")
      expect Flow.route(types, ports) fails NoSuchInput { place, number }
    } else {
      expect Flow.route(types, ports) == model.build(by_hand(types, ports))
    }
  }
}

test "each output gets the type and the value of its input" (types: List<Wire>, seed: u64) {
  var rng = random.new(seed)
  ports = random_ports(edit rng, types.size)
  routing = Flow.route(types, ports)
  expect routing.inputs() == types and routing.outputs() == ports.map(port => types[port])

  values = List.filled_by(types.size, port => "value {port}")
  outputs = routing.evaluate(values, (_, _) => panic("a routing has no steps"))
  expect outputs == ports.map(port => "value {port}")
}

test "writing a routing in place of what it stands for never changes equality" (seed: u64) {
  var rng = random.new(seed)
  (first, below) = (model.any_term(edit rng, 4), model.any_term(edit rng, 2))
  types = model.outputs_of(first)
  ports = random_ports(edit rng, types.size)
  middle = by_hand(types, ports)
  last = model.random_term(edit rng, model.outputs_of(middle) + model.outputs_of(below), 3)
  expected = model.build(:then(:beside(:then(first, middle), below), last))

  around = model.build(first)
    .then(Flow.box("gap", types, model.outputs_of(middle)))
    .beside(model.build(below))
    .then(model.build(last))
  routing = Flow.route(types, ports)
  routed = model.build(first).then(routing).beside(model.build(below)).then(model.build(last))
  expect routed == expected and routed.is_same_flow(expected)
  expect around.replace_where(box => box.has_label("gap"), routing) == expected
}
