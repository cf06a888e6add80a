// A slow and plain model of a flow. It sends a named token down each wire, as model.tests does, but
// a copy passes on the token that it was given.

import random { Rng }
import wiring { Source }
import ./helpers { Wire, output }
import ./model { Box, Connections, Term }

// The boxes of a term, each with the origins of its inputs, and the origins of its outputs.
pub fn origins(term: Term) -> Connections {
  var boxes = List<(Box, List<Source>)>()
  tokens = List.filled_by(model.inputs_of(term).size, port => Source.input(port))
  outputs = model.send(term, tokens, (box, arrived) => {
    boxes.push((box, arrived.list()))
    if box.kind is :duplicate { return arrived + arrived }
    List.filled_by(box.outputs.size, port => output(boxes.size - 1, port))
  })

  Connections { boxes, outputs }
}

// The same for just the steps, which are numbered among themselves.
pub fn steps(term: Term) -> Connections {
  all = origins(term)
  numbers = List.filled_by(all.boxes.size, at => Int(all.boxes[..at].count(it => is_step(it.0))))
  Connections {
    boxes: all.boxes
      .filter(it => is_step(it.0))
      .map(((box, tokens)) => (box, model.renumbered(tokens, numbers))),
    outputs: model.renumbered(all.outputs, numbers),
  }
}

fn is_step(box: Box) -> Bool { box.kind is :labeled(_) }

// Tries every way to pair the steps.
pub fn are_same_flow(a: Term, b: Term) -> Bool {
  (ours, theirs) = (steps(a), steps(b))
  model.inputs_of(a) == model.inputs_of(b)
    and model.outputs_of(a) == model.outputs_of(b)
    and ours.boxes.size == theirs.boxes.size
    and model.can_renumber(ours, theirs, [])
}

// Whether just the steps have partners, one for one, which are declared alike and read alike.
pub fn is_pairing(a: Term, b: Term, partners: [Size?]) -> Bool {
  (ours, theirs) = (origins(a), origins(b))
  if partners.size != ours.boxes.size { return false }

  numbers = partners.map(partner => Int(partner else -1))
  for at, (box, tokens) in ours.boxes {
    if is_step(box) != (partners[at] is not none) { return false }
    if is_step(box) and theirs.boxes[numbers[at]] != (box, model.renumbered(tokens, numbers)) {
      return false
    }
  }

  for at, (box, _) in theirs.boxes {
    if numbers.count(number => number == at) != Int(is_step(box)) { return false }
  }

  model.renumbered(ours.outputs, numbers) == theirs.outputs
}

// A term with the wanted steps and origins. Its copies, its spare copies and the order of its boxes
// are all random.
pub fn write(edit rng: Rng, inputs: [Wire], wanted: Connections) -> Term {
  var wired = wanted
  for port, wire in inputs { share_out(edit rng, :input(port), wire, edit wired) }
  for at, (box, _) in wanted.boxes {
    for port, wire in box.outputs { share_out(edit rng, output(at, port), wire, edit wired) }
  }

  model.assemble(edit rng, inputs, wired) else panic("a step only reads earlier ones")
}

// Gives each reader of `origin` a wire of its own, by adding copies and discards.
fn share_out(edit rng: Rng, origin: Source, wire: Wire, edit wired: Connections) {
  readers = (wired.boxes.flat_map(it => it.1) + wired.outputs).count(token => token == origin)
  count = readers + Int(rng.below(4) == 0)
  var free: List<Source> = [origin], copies = List<(Box, List<Source>)>()
  while free.size < count {
    at = wired.boxes.size + copies.size
    copied = free.remove(rng.below(free.size))
    copies.push((Box { kind: :duplicate, inputs: [wire], outputs: [wire, wire] }, [copied]))
    free += [output(at, 0), output(at, 1)]
  }

  rng.shuffle(edit free)
  for edit step in wired.boxes { hand_out(edit step.1, origin, edit free) }
  hand_out(edit wired.outputs, origin, edit free)
  wired.boxes += copies
  for spare in free {
    wired.boxes.push((Box { kind: :discard, inputs: [wire], outputs: [] }, [spare]))
  }
}

fn hand_out(edit tokens: List<Source>, origin: Source, edit free: List<Source>) {
  for edit token in tokens {
    if token == origin {
      token = free.pop() else panic("there's a wire for each reader")
    }
  }
}

// Steps that each read any earlier values, which are all numbers. Few of them lead to an output.
pub fn random_steps(edit rng: Rng, inputs: Size, count: Size) -> Connections {
  var boxes = List<(Box, List<Source>)>()
  var made = List.filled_by(inputs, port => Source.input(port))
  for at in 0..count {
    tokens = random_tokens(edit rng, made)
    outputs = helpers.numbers([0, 1, 1, 1, 2][rng.below(5)])
    kind = model.random_label(edit rng)
    boxes.push((Box { kind, inputs: helpers.numbers(tokens.size), outputs }, tokens))
    for port in 0..outputs.size { made.push(output(at, port)) }
  }

  Connections { boxes, outputs: random_tokens(edit rng, made) }
}

fn random_tokens(edit rng: Rng, made: [Source]) -> List<Source> {
  if made.is_empty() { return [] }
  List.filled_by([0, 1, 1, 2][rng.below(4)], _ => made[rng.below(made.size)])
}
