// Equality against the model, which tries every renumbering of the boxes.

import random { Rng }
import wiring { Source }
import ./helpers { output }
import ./model { Connections, Term }

test "any order of assembly gives an equal diagram" (seed: u64) {
  var rng = random.new(seed)
  term = model.with_islands(edit rng, 5)
  again = try model.assemble(edit rng, model.inputs_of(term), model.connections(term))
  expect model.build(term) == model.build(again) and model.build(again) == model.build(term)
}

// Swaps the destinations of two wires of one type, or changes a label. Either may change nothing.
fn altered(edit rng: Rng, term: Term) -> Connections {
  Connections { boxes, outputs } = model.connections(term)
  var changed = boxes
  at = rng.below(boxes.size)
  if rng.below(4) == 0 and boxes[at].0.kind is :labeled(_) {
    changed[at].0.kind = model.random_label(edit rng)
    return Connections { boxes: changed, outputs }
  }

  var wires = List<(Source, helpers.Wire)>()
  for (box, tokens) in boxes {
    for port, token in tokens { wires.push((token, box.inputs[port])) }
  }

  for port, wire in model.outputs_of(term) { wires.push((outputs[port], wire)) }
  rng.shuffle(edit wires)
  (a, wire) = wires.pop() else return Connections { boxes, outputs }
  (b, _) = wires.first_where(it => it.1 == wire) else return Connections { boxes, outputs }
  Connections {
    boxes: boxes.map(((box, tokens)) => (box, swapped(tokens, a, b))),
    outputs: swapped(outputs, a, b),
  }
}

fn swapped(tokens: [Source], a: Source, b: Source) -> List<Source> {
  tokens.map(token => if token == a { b } else if token == b { a } else { token })
}

test "after one small change, equality agrees with the model" (seed: u64) {
  var rng = random.new(seed)
  term = model.with_islands(edit rng, 3)
  wanted = altered(edit rng, term)
  other = model.assemble(edit rng, model.inputs_of(term), wanted) else return
  are_equal = model.are_equal(term, other)
  expect (model.build(term) == model.build(other)) == are_equal
  expect (model.build(other) == model.build(term)) == are_equal
}

fn orderings(tokens: [Source]) -> List<List<Source>> {
  if tokens.is_empty() { return [[]] }

  tokens.flat_map(first => orderings(tokens.filter(it => it != first)).map(rest => [first] + rest))
}

// No label or border helps here. Burnside's lemma says that the 720 wirings fall into 26 classes.
test "all the wirings of three sources to three sinks are told apart as the model does" {
  (source, sink) = (model.step("source", 0, 2), model.step("sink", 2, 0))
  var rng = random.new(1), classes = List<Term>()
  for tokens in orderings(List.filled_by(6, at => output(at / 2, at % 2))) {
    var boxes = List.filled(3, (source, List<Source>()))
    for pair in tokens.chunks(2) { boxes.push((sink, pair.list())) }
    term = try model.assemble(edit rng, [], Connections { boxes, outputs: [] })
    flow = model.build(term)
    matches = classes.filter(class => model.build(class) == flow)
    expect matches.size <= 1 and matches.all(class => model.are_equal(class, term))
    if matches.is_empty() { classes.push(term) }
  }

  expect classes.size == 26
}
