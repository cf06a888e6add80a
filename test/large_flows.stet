// Holds the calls on flows to README.md's promises of speed, as large.stet does for the others.

import wiring { BoxPort }
import ./support/flows { Flow, are_same, chain, differ, numbers, op, stack, straight }
import ./support/timing { timed }

// The calls take time in proportion to diagrams of the first size, and may not for the second.
const size = 200_000
const steps = 10_000

fn split() -> Flow { Flow.duplicate("n") }
fn drop() -> Flow { Flow.discard("n") }
fn crossing() -> Flow { Flow.cross(["n"], ["n"]) }
fn save() -> Flow { op("save", 1, 0) }
fn mail() -> Flow { op("mail", 1, 0) }

// One value feeds each branch, through a balanced tree of copies.
fn fan<E>(count: Size, branch: fn(Int) -> Flow fails E) -> Flow {
  var flow: Flow = straight()
  while flow.outputs().size < count {
    width = flow.outputs().size
    flow = flow.then(stack(width, at => if width + at < count { split() } else { straight() }))
  }

  flow.then(stack(count, branch))
}

// The same through a row of copies, for branches that have no outputs.
fn fan_in_a_row<E>(count: Size, branch: fn(Int) -> Flow fails E) -> Flow {
  chain(count, at => split().then(branch(at).beside(straight()))).then(drop())
}

// The flows are the same, also when a step that's first in one and last in the other rules out
// pairing them in order.
fn are_same_by_search(a: Flow, b: Flow) -> Bool {
  tick = op("tick", 0, 0)
  a.is_same_flow(b) and tick.beside(a).is_same_flow(b.beside(tick))
}

fn copies_in_a_row() -> Bool {
  flow = op("f").then(chain(size, _ => split().then(drop().beside(straight())))).then(op("g"))
  last = flow.boxes().size - 1
  flow.origins().boxes[last] == [:output(BoxPort { box: 0, port: 0 })]
    and flow.flow_stages() == [[0], [last]]
    and are_same(flow, op("f").then(op("g")))
}

fn long_chains() -> Bool {
  long = chain(size, at => op("step {at}"))
  long.flow_stages().size == size
    and are_same_by_search(long, split().then(long.beside(drop())))
    and not long.then(op("f")).is_same_flow(long.then(op("g")))
    and are_same_by_search(long.then(save()), long.then(save()))
}

fn many_outputs(label_of: fn(Int) -> Text) -> Bool {
  wide = fan(size, at => op(label_of(at)))
  half = numbers(size / 2)
  turned = fan(size, at => op(label_of((at + size / 2) % size))).then(Flow.cross(half, half))
  wide.flow_stages().size == 1 and wide.is_same_flow(turned)
}

// The time for a step is in proportion to its ports too, even if they all read one value.
fn wide_steps() -> Bool {
  flow = op("f").then(fan(size, _ => straight())).then(op("sum", size, 0))
  twice = split().then(flow.beside(flow))
  are_same_by_search(twice, twice)
}

// The branch at `mails` ends in "mail", and the one at `g` starts with "g".
fn branch(at: Int, g: Int, mails: Int) -> Flow {
  op(if at == g { "g" } else { "f" }).then(if at == mails { mail() } else { save() })
}

fn alike_branches() -> Bool {
  p = fan_in_a_row(5000, at => branch(at, 0, 0))
  q = fan(5000, at => branch(at, 4999, 4999))
  r = fan_in_a_row(5000, at => branch(at, 4999, 4998))
  are_same(p, q) and differ(p, r) and differ(q, r)
}

fn unlike_labels() -> Bool {
  forward = fan_in_a_row(steps, at => op("save {at}", 1, 0))
  forward.is_same_flow(fan(steps, at => op("save {steps - 1 - at}", 1, 0)))
    and not forward.is_same_flow(fan(steps, at => op("save {steps - at}", 1, 0)))
}

// Each label is there once on both sides, so only the wiring can differ.
fn unlike_branches() -> Bool {
  count = steps / 2
  named = fan_in_a_row(count, at => named_branch(at, at))
  named.is_same_flow(fan(count, at => named_branch(count - 1 - at, count - 1 - at)))
    and not named.is_same_flow(fan(count, at => named_branch(at, if at < 2 { 1 - at } else { at })))
}

fn named_branch(first: Int, last: Int) -> Flow { op("f {first}").then(op("save {last}", 1, 0)) }

// Links join the results of `count` alike steps in a ring, so no fingerprint tells them apart.
fn linked_ring(count: Size) -> Flow {
  fan(count, _ => op("f").then(split()))
    .then(Flow.cross(numbers(1), numbers(2 * count - 1)))
    .then(stack(count, _ => op("link", 2, 0)))
}

fn long_rings() -> Bool {
  whole = linked_ring(steps / 2)
  are_same_by_search(whole, linked_ring(steps / 2))
    and not whole.is_same_flow(fan(2, _ => linked_ring(steps / 4)))
}

// Two branches, each of which splits and joins again. If they're tangled, each joins its "g" to the
// other's "h", which no fingerprint shows.
fn diamonds(are_tangled: Bool) -> Flow {
  middle: Flow = if are_tangled {
    Flow.cross(numbers(1), numbers(3)).then(crossing().beside(crossing()))
  } else {
    straight(4)
  }

  fan(2, _ => op("f").then(split()).then(op("g").beside(op("h"))))
    .then(middle)
    .then(stack(2, _ => op("join", 2).then(save())))
}

fn one_tangle() -> Bool {
  count = steps / 10
  first = fan_in_a_row(count, at => diamonds(at == 0))
  are_same(first, fan(count, at => diamonds(at == count - 1)))
    and differ(first, fan(count, _ => diamonds(false)))
}

fn many_tangles() -> Bool {
  count = steps / 10
  half = fan_in_a_row(count, at => diamonds(at < count / 2))
  are_same(half, fan(count, at => diamonds(at >= count / 2)))
    and differ(half, fan(count, at => diamonds(at > count / 2)))
}

// Alike branches of alike branches, of which only the leaf at `tangled` is.
// allow(deep-input): it is only called with a depth of 10
fn tree(depth: Size, tangled: Int) -> Flow {
  decreases depth

  if depth <= 0 { return diamonds(tangled == 0) }
  upper = tree(depth - 1, tangled)
  lower = tree(depth - 1, tangled - (1 << (depth - 1)))
  op("f").then(split()).then(upper.beside(lower))
}

fn deep_tangle() -> Bool {
  are_same(tree(10, 0), tree(10, 1023)) and differ(tree(10, 500), tree(10, -1))
}

// Two alike branches that are too long to follow by recursion, and save twice at each step.
fn long_branches() -> Bool {
  tapped =
    chain(size / 6, _ => op("f").then(fan(3, at => if at < 2 { save() } else { straight() })))
  are_same_by_search(
    fan(2, _ => tapped).then(drop().beside(drop())),
    fan_in_a_row(2, _ => tapped.then(drop())),
  )
}

fn jobs() -> Flow { stack(50_000, at => op("load {at}", 0, 1).then(save())) }

fn jobs_in_order() -> Bool {
  (a, b) = (jobs(), jobs())
  in_place = List.filled_by(a.boxes().size, at => Size.of(at))
  a.flow_matching(b) == in_place and b.flow_matching(a) == in_place
}

fn main() {
  timed("copies in a row", copies_in_a_row)
  timed("long chains", long_chains)
  timed("many alike outputs", () => many_outputs(_ => "f"))
  timed("many unlike outputs", () => many_outputs(at => "step {at}"))
  timed("wide steps", wide_steps)
  timed("alike branches", alike_branches)
  timed("unlike labels", unlike_labels)
  timed("unlike branches", unlike_branches)
  timed("long rings", long_rings)
  timed("one tangle", one_tangle)
  timed("many tangles", many_tangles)
  timed("deep tangle", deep_tangle)
  timed("long branches", long_branches)
  timed("jobs in order", jobs_in_order)
}
