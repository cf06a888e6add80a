// Comparing flows against the model, which tries every pairing of the steps.

import random { Rng }
import wiring { Source }
import ./flow_model
import ./helpers { Flow, numbers, output, results_of }
import ./model { Box, Connections, Term }

// Whether the answer is `wanted` both ways round, and any pairing is a right one.
fn answers(a: Term, b: Term, wanted: Bool) -> Bool {
  answers_one_way(a, b, wanted) and answers_one_way(b, a, wanted)
}

fn answers_one_way(a: Term, b: Term, wanted: Bool) -> Bool {
  partners = model.build(a).flow_matching(model.build(b)) else return not wanted
  wanted and flow_model.is_pairing(a, b, partners)
}

test "however a diagram's values are copied, it's the same flow" (seed: u64) {
  var rng = random.new(seed)
  term = model.with_islands(edit rng, 4)
  again = flow_model.write(edit rng, model.inputs_of(term), flow_model.steps(term))
  expect answers(term, again, true)
}

test "equal diagrams are the same flow" (seed: u64) {
  var rng = random.new(seed)
  term = model.with_islands(edit rng, 4)
  again = try model.assemble(edit rng, model.inputs_of(term), model.connections(term))
  expect answers(term, again, true)
}

// Changes a label, or has one port read what another does. Either may change nothing.
fn altered(edit rng: Rng, steps: Connections) -> Connections {
  var changed = steps
  at = rng.below(steps.boxes.size)
  origin = rng.choice(steps.boxes[..=at].flat_map(step => step.1)) else return steps
  match rng.below(4) {
    0 if not steps.outputs.is_empty() => changed.outputs[0] = origin
    1..=2 if not steps.boxes[at].1.is_empty() => changed.boxes[at].1[0] = origin
    else => changed.boxes[at].0.kind = model.random_label(edit rng)
  }

  changed
}

test "after one small change, comparing flows agrees with the model" (seed: u64) {
  var rng = random.new(seed)
  inputs = numbers(rng.below(3))
  steps = flow_model.random_steps(edit rng, inputs.size, 8)
  changed = altered(edit rng, steps)
  a = flow_model.write(edit rng, inputs, steps)
  b = flow_model.write(edit rng, inputs, changed)
  expect answers(a, b, flow_model.are_same_flow(a, b))
}

fn evaluated(flow: Flow, edit names: Map<Text, Int>) -> List<Int> {
  flow.evaluate(List.filled_by(flow.inputs().size, port => -1 - port), (box, values) => {
    results_of("{box.label} {box.outputs} {values}", box.outputs.size, edit names)
  })
}

test "the same flow has the same outputs, and partners share a flow stage" (seed: u64) {
  var rng = random.new(seed), names = Map<Text, Int>()
  term = model.any_term(edit rng, 5)
  ours = model.build(term)
  theirs = model.build(flow_model.write(edit rng, ours.inputs(), flow_model.steps(term)))
  expect evaluated(ours, edit names) == evaluated(theirs, edit names)

  partners = try ours.flow_matching(theirs)
  expect ours.flow_stages().map(stage => stage.filter_map(at => partners[at]).sorted())
    == theirs.flow_stages()
}

fn f_of(origin: Source) -> (Box, List<Source>) { (model.step("f"), [origin]) }

// A step that reads the results of two others, and has no outputs.
fn link(a: Size, b: Size) -> (Box, List<Source>) {
  (model.step("link", 2, 0), [output(a), output(b)])
}

// One input feeds `count` steps "f", and a "link" reads each of these pairs of them.
fn linked(edit rng: Rng, count: Size, pairs: [(Size, Size)]) -> Term {
  var boxes = List.filled(count, f_of(:input(0)))
  for (a, b) in pairs { boxes.push(link(a, b)) }
  flow_model.write(edit rng, numbers(1), Connections { boxes, outputs: [] })
}

test "a ring of six links is another such ring, and isn't two rings of three" (seed: u64) {
  var rng = random.new(seed)
  ring = linked(edit rng, 6, [(0, 1), (1, 2), (2, 3), (3, 4), (4, 5), (5, 0)])
  skipping = linked(edit rng, 6, [(0, 2), (2, 4), (4, 1), (1, 5), (5, 3), (3, 0)])
  two_rings = linked(edit rng, 6, [(0, 1), (1, 2), (2, 0), (3, 4), (4, 5), (5, 3)])
  expect answers(ring, skipping, true) and answers(ring, two_rings, false)
}

// Each "f" is read as often as any other at each port, so only guessing can tell them apart.
fn even_pairs(edit rng: Rng, count: Size, rounds: Size) -> List<(Size, Size)> {
  var pairs = List<(Size, Size)>(), seconds = List.filled_by(count, at => Size(at))
  for _ in 0..rounds {
    rng.shuffle(edit seconds)
    for first, second in seconds { pairs.push((first, second)) }
  }

  pairs
}

fn evenly_linked(edit rng: Rng, count: Size, rounds: Size) -> Term {
  pairs = even_pairs(edit rng, count, rounds)
  linked(edit rng, count, pairs)
}

test "cross-linked steps are compared as the model does" (seed: u64) {
  var rng = random.new(seed)
  (count, rounds) = [(5, 1), (3, 2), (4, 2)][rng.below(3)]
  a = evenly_linked(edit rng, count, rounds)
  b = evenly_linked(edit rng, count, rounds)
  expect answers(a, b, flow_model.are_same_flow(a, b))
  expect answers(a, flow_model.write(edit rng, numbers(1), flow_model.steps(a)), true)
}

test "repeating each link changes no answer" (seed: u64) {
  var rng = random.new(seed)
  (ours, theirs) = (even_pairs(edit rng, 4, 1), even_pairs(edit rng, 4, 1))
  wanted = flow_model.are_same_flow(linked(edit rng, 4, ours), linked(edit rng, 4, theirs))
  a = linked(edit rng, 4, ours + ours + ours)
  b = linked(edit rng, 4, theirs + theirs + theirs)
  expect answers(a, b, wanted)
}

// Each group is a "load" whose result feeds rings of these lengths. No fingerprint shows a length.
fn ring_groups(edit rng: Rng, groups: [List<Size>]) -> Term {
  var boxes = List<(Box, List<Source>)>()
  for lengths in groups {
    loaded = output(boxes.size)
    boxes.push((model.step("load", 0, 1), []))
    for length in lengths {
      first = boxes.size
      boxes.grow_by(length, f_of(loaded))
      for at in 0..length { boxes.push(link(first + at, first + (at + 1) % length)) }
    }
  }

  flow_model.write(edit rng, [], Connections { boxes, outputs: [] })
}

test "going back past finished branches never misses a pairing" (seed: u64) {
  var rng = random.new(seed)
  ways: List<List<Size>> = [[4], [1, 3], [2, 2], [1, 1, 2]]
  ours = List.filled_by(3, _ => ways[rng.below(ways.size)])
  var theirs = copy ours
  theirs[0] = ways[rng.below(ways.size)]
  a = ring_groups(edit rng, ours)
  b = ring_groups(edit rng, theirs)
  expect answers(a, b, ours[0] == theirs[0])
}
