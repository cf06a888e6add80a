// Holds each call to README.md's promises of speed, on large diagrams of awkward shapes.
//
// Each shape takes about a second at most. A call that became quadratic would take tens of billions
// of steps, so a limit on CPU time tells the two apart, even on a slow or busy machine.

import wiring { Diagram, Source }
import ./support/flows { chain, numbers, op, stack, straight }
import ./support/timing { timed }

type Flow = Diagram<Int, Text>

const size = 200_000
const teeth = 14

fn numbered_chain(length: Size) -> Flow { chain(length, label => op(label)) }

fn long_chains() -> Bool {
  long = numbered_chain(size)
  upper_first = long.beside(long)
  lower_first = straight<Int>(1).beside(long).then(long.beside(straight(1)))
  upper_first == lower_first
    and upper_first.stages().size == size
    and lower_first.evaluate([0, 1], (_, values) => [values[0] + 1]) == [size, size + 1]
}

// README.md's way to keep a diagram after a refusal, without copying it at each step.
fn try_to_add(edit flow: Flow, step: Flow) -> Bool {
  if flow.outputs() != step.inputs() { return false }
  flow = flow.then(step) catch _ { panic("the ports fit") }
  true
}

fn refused_steps() -> Bool {
  var flow: Flow = straight(1)
  for at in 0..2 * size { _ = try_to_add(edit flow, op(at, at % 2, 1)) }
  flow.boxes().size == size
}

fn wide_stacks() -> Bool {
  wide = stack(size, at => op(at, 1, 1))
  half = numbers(size / 2)
  swapped = stack(size, at => op((at + size / 2) % size, 1, 1))
  Flow.cross(half, half).then(swapped).then(Flow.cross(half, half)) == wide
    and swapped != wide
    and wide.stages().size == 1
    and wide.evaluate(List.filled(size, 0), (box, _) => [box.label])[size - 1] == size - 1
}

// The time for a box is in proportion to its ports too.
fn wide_boxes() -> Bool {
  turn = Flow.cross(numbers(1), numbers(size - 1))
  flow = op(0, 0, size).then(turn).then(op(1, size, size))
  flow == op(0, 0, size).then(op(2, size, size)).then(op(1, size, size)).replace(1, turn)
    and flow.stages().size == 2
    and flow.evaluate(List<Int>(), (_, _) => List.filled(size, 0)).size == size
}

fn many_islands() -> Bool {
  ours = stack(size, at => op(at, 0, 1).then(op(-1, 1, 0)))
  theirs = stack(size, at => op(at, 0, 1)).then(stack(size, _ => op(-1, 1, 0)))
  ours == theirs
}

// An island of two boxes, whose nine wires are in a different order for each number below 9!.
fn braid(number: Int) -> Flow {
  var flow = op(0, 0, 9), rest = number
  for width in 2..=9 {
    turn = Flow.cross(numbers(rest % width), numbers(width - rest % width))
    flow = flow.then(turn.beside(straight(9 - width)))
    rest /= width
  }

  flow.then(op(1, 9, 0))
}

// No two of these are wired alike, so their order mustn't matter.
fn unlike_islands() -> Bool {
  braids = List.filled_by(size / 4, braid)
  stack(braids.size, at => braids[at]) == stack(braids.size, at => braids[braids.size - 1 - at])
}

// Two boxes, whose two wires are crossed for an odd number.
fn twist(number: Int, inputs: Size, outputs: Size) -> Flow {
  turn = Flow.cross(numbers(number % 2), numbers(2 - number % 2))
  op(1, inputs, 2).then(turn).then(op(2, 2, outputs))
}

// An island with a twist for each bit of a number. They all leave one box, or all arrive at one, so
// only the wiring after that box tells the islands apart, or only the wiring before it.
fn comb_island(number: Int, is_leaving: Bool) -> Flow {
  if is_leaving {
    return op(0, 0, teeth).then(stack(teeth, bit => twist(number >> bit, 1, 0)))
  }

  stack(teeth, bit => twist(number >> bit, 0, 1)).then(op(0, teeth, 0))
}

fn unlike_combs(is_leaving: Bool) -> Bool {
  combs = List.filled_by(1 << teeth, number => comb_island(number, is_leaving))
  stack(combs.size, at => combs[at]) == stack(combs.size, at => combs[combs.size - 1 - at])
}

// One island, in which a row of identical sources feeds a row of identical sinks, each of which is
// shared between two neighbors. The sources are written starting from the one at `first`.
fn fence(first: Size) -> Flow {
  sources = stack(size, _ => op(0, 0, 2))
  turn = Flow.cross(numbers(2 * (size - first)), numbers(2 * first))
  sinks = op(1, 1, 0).beside(stack(size - 1, _ => op(2, 2, 0))).beside(op(1, 1, 0))
  sources.then(turn).then(sinks)
}

fn one_large_island() -> Bool { fence(size / 2) == fence(0) }

// An island in which sources and sinks take turns around a ring, so its neighborhoods look alike.
fn ring_island(length: Size) -> Flow {
  turn = Flow.cross(numbers(1), numbers(2 * length - 1))
  stack(length, _ => op(0, 0, 2)).then(turn).then(stack(length, _ => op(1, 2, 0)))
}

// However alike islands are, they're quick to compare if they're in the same order.
fn rings_in_order() -> Bool {
  rings = stack(size, at => ring_island(2 + at % 2))
  rings == stack(size / 2, _ => ring_island(2).beside(ring_island(3)))
}

fn many_replacements() -> Bool {
  doubled = numbered_chain(size).replace_where(_ => true, numbered_chain(2))
  doubled.stages().size == 2 * size and doubled.replace(0, straight(1)).boxes().size == 2 * size - 1
}

fn reversing_routings() -> Bool {
  reversal = Flow.route(numbers(size), List.filled_by(size, place => size - 1 - place))
  reversal.then(reversal) == straight(size) and reversal != straight(size)
}

// The first input is copied to every other place, and most of the rest are discarded.
fn copying_routings() -> Bool {
  ports = List.filled_by(size, place => if place % 2 == 0 { 0 } else { place / 4 })
  routing = Flow.route(numbers(size), ports)
  routing.evaluate(List.filled_by(size, port => Int(port)), (_, values) => values) == ports
    and routing.origins().outputs == ports.map(port => Source.input(port))
    and routing == routing.then(straight(size))
    and routing.is_same_flow(routing)
}

fn main() {
  timed("long chains", long_chains)
  timed("refused steps", refused_steps)
  timed("wide stacks", wide_stacks)
  timed("wide boxes", wide_boxes)
  timed("many islands", many_islands)
  timed("unlike islands", unlike_islands)
  timed("leaving combs", () => unlike_combs(true))
  timed("arriving combs", () => unlike_combs(false))
  timed("one large island", one_large_island)
  timed("rings in order", rings_in_order)
  timed("many replacements", many_replacements)
  timed("reversing routings", reversing_routings)
  timed("copying routings", copying_routings)
}
