import random
import wiring { Diagram }
import ./helpers { Flow, crossing, op, straight }
import ./model

test "the order of assembly doesn't matter" {
  f_first = op("f").beside(straight()).then(straight().beside(op("g")))
  g_first = straight().beside(op("g")).then(op("f").beside(straight()))
  expect f_first == op("f").beside(op("g")) and f_first == g_first
  expect f_first.matching(g_first) == [1, 0]
}

test "crossing twice changes nothing, and crossing once does" {
  expect crossing().then(crossing()) == straight(2)
  expect crossing() != straight(2) and crossing().then(op("f", 2, 1)) != op("f", 2, 1)
}

test "a box slides through a crossing" {
  expect op("f").beside(op("g")).then(crossing()) == crossing().then(op("g").beside(op("f")))
}

test "labels, types and the order of boxes along a wire all matter" {
  expect op("f") != op("g") and op("f") != op("f").then(op("f"))
  expect op("f").then(op("g")) != op("g").then(op("f"))
  expect straight() != Flow.wires([:text]) and straight() != straight(2)

  by_text = Flow.box("f", [:number], [:text]).then(Flow.box("g", [:text], [:number]))
  expect by_text != op("f").then(op("g"))
}

test "copying and discarding obey no laws of their own" {
  split = Flow.duplicate(:number)
  expect split.then(crossing()) != split and split != op("duplicate", 1, 2)
  expect split.then(Flow.discard(:number).beside(straight())) != straight()
  expect op("f").then(Flow.discard(:number)) != Flow.discard(:number)
}

fn island(from: Str, to: Str) -> Flow { op(from, 0, 1).then(op(to, 1, 0)) }

test "islands are compared in any order, and each counts" {
  expect island("a", "b").beside(island("a", "c")) == island("a", "c").then(island("a", "b"))
  expect island("a", "b").beside(op("f")) == op("f").beside(island("a", "b"))
  expect island("a", "b").beside(island("c", "d")) != island("a", "d").beside(island("c", "b"))
  expect island("a", "b").beside(island("a", "b")) != island("a", "b").beside(island("a", "c"))
  expect op("tick", 0, 0) != straight(0)
}

// Sources and sinks take turns around a ring, so that all of its neighborhoods look the same.
fn ring_island(size: Size) -> Flow {
  var sources = straight(0), sinks = straight(0)
  for _ in 0..size {
    sources = sources.beside(op("source", 0, 2))
    sinks = sinks.beside(op("sink", 2, 0))
  }

  sources.then(Flow.cross([:number], helpers.numbers(2 * size - 1))).then(sinks)
}

test "one long ring isn't two short ones" {
  expect ring_island(4) != ring_island(2).beside(ring_island(2))
    and ring_island(2).beside(ring_island(2)) != ring_island(4)
  expect ring_island(3).beside(ring_island(3)) != ring_island(2).beside(ring_island(4))
  expect ring_island(2).beside(ring_island(4)) == ring_island(4).beside(ring_island(2))
}

// The first ring takes boxes that are still listed as candidates, between some that aren't taken.
test "a box that one island has taken isn't tried for another" {
  twos = ring_island(2).beside(ring_island(2))
  expect ring_island(2).beside(ring_island(3)).beside(ring_island(4))
    == ring_island(4).beside(ring_island(2)).beside(ring_island(3))
  expect twos.beside(ring_island(4))
    != ring_island(4).beside(ring_island(2)).beside(ring_island(1)).beside(ring_island(1))
}

test "a label can be a diagram, and is compared as one" {
  plain = Diagram<Flow, Int>.box(straight(2), [], [])
  expect plain == Diagram<Flow, Int>.box(crossing().then(crossing()), [], [])
  expect plain != Diagram<Flow, Int>.box(crossing(), [], [])
}

test "a float in a label acts as it does in a list" {
  nan = Diagram<F64, Text>.box(0.0 / 0.0, ["n"], ["n"])
  expect nan.stages() == [[0]] and nan != copy nan
  expect Diagram<F64, Text>.box(0.0, ["n"], ["n"]) == Diagram.box(-0.0, ["n"], ["n"])
}

test "the laws of composition hold for any diagrams" (seed: u64) {
  var rng = random.new(seed)
  a = model.build(model.any_term(edit rng, 4))
  b = model.build(model.random_term(edit rng, a.outputs(), 4))
  c = model.build(model.any_term(edit rng, 4))
  d = model.build(model.random_term(edit rng, c.outputs(), 4))
  e = model.build(model.random_term(edit rng, b.outputs(), 4))

  expect a.then(b).then(e) == a.then(b.then(e))
  expect a.beside(b).beside(c) == a.beside(b.beside(c))
  expect a.beside(c).then(b.beside(d)) == a.then(b).beside(c.then(d))
  expect Flow.wires(a.inputs()).then(a).then(Flow.wires(a.outputs())) == a
  expect straight(0).beside(a).beside(straight(0)) == a

  there = Flow.cross(a.outputs(), c.outputs())
  expect a.beside(c).then(there).then(Flow.cross(c.outputs(), a.outputs())) == a.beside(c)
  expect a.beside(c).then(there) == Flow.cross(a.inputs(), c.inputs()).then(c.beside(a))
}
