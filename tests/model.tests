// A slow and plain model of a diagram. It keeps the expression that the user wrote, and finds the
// connections by sending a named token down each wire. Only building calls the package.

import random { Rng }
import wiring { Diagram, Kind, Source }
import ./helpers { Flow, Wire }

pub type Term =
  | box(Box)
  | wires(List<Wire>)
  | cross(List<Wire>, List<Wire>)
  | then(Term, Term)
  | beside(Term, Term)

pub data Box { kind: Kind<Text>, inputs: List<Wire>, outputs: List<Wire> }

// A labeled box whose ports all carry numbers.
pub fn step(label: Str, inputs: Size = 1, outputs: Size = 1) -> Box {
  Box { kind: :labeled(label), inputs: helpers.numbers(inputs), outputs: helpers.numbers(outputs) }
}

pub fn build(term: Term) -> Flow { build_with<Text>(term, label => label) }

pub fn build_with<Label: Equal + Copy + Owned>(
  term: Term,
  label_of: fn(Str) -> Label,
) -> Diagram<Label, Wire> {
  match term {
    :box(box) => match box.kind {
      :labeled(label) => Diagram.box(label_of(label), box.inputs, box.outputs)
      :duplicate => Diagram.duplicate(box.inputs[0])
      :discard => Diagram.discard(box.inputs[0])
    }
    :wires(types) => Diagram.wires(types)
    :cross(top, bottom) => Diagram.cross(top, bottom)
    :then(first, next) => build_with(first, label_of).then(build_with(next, label_of)) catch e {
      panic("refused: {e}")
    }
    :beside(above, below) => build_with(above, label_of).beside(build_with(below, label_of))
  }
}

pub fn inputs_of(term: Term) -> List<Wire> {
  match term {
    :box(box) => box.inputs
    :wires(types) => types
    :cross(top, bottom) => top + bottom
    :then(first, _) => inputs_of(first)
    :beside(above, below) => inputs_of(above) + inputs_of(below)
  }
}

pub fn outputs_of(term: Term) -> List<Wire> {
  match term {
    :box(box) => box.outputs
    :wires(types) => types
    :cross(top, bottom) => bottom + top
    :then(_, next) => outputs_of(next)
    :beside(above, below) => outputs_of(above) + outputs_of(below)
  }
}

// Sends values through a term, and calls `run` at each box in the order that they're written.
pub fn send<V: Copy + Owned>(term: Term, values: [V], run: fn(Box, [V]) -> List<V>) -> List<V> {
  match term {
    :box(box) => run(box, values)
    :wires(_) => values
    :cross(top, _) => values[top.size..] + values[..top.size]
    :then(first, next) => send(next, send(first, values, run), run)
    :beside(above, below) => {
      split = inputs_of(above).size
      send(above, values[..split], run) + send(below, values[split..], run)
    }
  }
}

// The boxes of a term, each with the tokens that reach it, and the tokens that reach its outputs.
pub data Connections { boxes: List<(Box, List<Source>)>, outputs: List<Source> }

pub fn connections(term: Term) -> Connections {
  var boxes = List<(Box, List<Source>)>()
  tokens = List.filled_by(inputs_of(term).size, port => Source.input(port))
  outputs = send(term, tokens, (box, arrived) => {
    boxes.push((box, arrived.list()))
    List.filled_by(box.outputs.size, port => helpers.output(boxes.size - 1, port))
  })

  Connections { boxes, outputs }
}

// Whether a diagram has the term's ports, and its boxes and connections in the same order.
pub fn agrees(flow: Flow, term: Term) -> Bool {
  boxes = flow.boxes().map(placed => {
    (Box { kind: placed.kind, inputs: placed.inputs, outputs: placed.outputs }, placed.sources)
  })

  flow.inputs() == inputs_of(term)
    and flow.outputs() == outputs_of(term)
    and Connections { boxes, outputs: flow.sources() } == connections(term)
}

// Labels and types are few, so that boxes often look alike.
pub fn random_types(edit rng: Rng) -> List<Wire> {
  List.filled_by(rng.below(3), _ => if rng.below(4) == 0 { Wire.text } else { Wire.number })
}

pub fn random_label(edit rng: Rng) -> Kind<Text> {
  :labeled(if rng.below(4) == 0 { "g" } else { "f" })
}

// A term that takes `inputs`, and has at most 2^depth boxes.
pub fn random_term(edit rng: Rng, inputs: [Wire], depth: Size) -> Term {
  split = rng.below(inputs.size + 1)
  if depth > 0 and rng.below(8) > 0 {
    if rng.below(2) == 0 {
      above = random_term(edit rng, inputs[..split], depth - 1)
      return :beside(above, random_term(edit rng, inputs[split..], depth - 1))
    }

    first = random_term(edit rng, inputs, depth - 1)
    next = random_term(edit rng, outputs_of(first), depth - 1)
    return :then(first, next)
  }

  match rng.below(6) {
    0 => :wires(inputs)
    1 => :cross(inputs[..split], inputs[split..])
    2 if inputs.size == 1 => :box(Box { kind: :duplicate, inputs, outputs: inputs + inputs })
    3 if inputs.size == 1 => :box(Box { kind: :discard, inputs, outputs: [] })
    else => :box(Box { kind: random_label(edit rng), inputs, outputs: random_types(edit rng) })
  }
}

pub fn any_term(edit rng: Rng, depth: Size) -> Term {
  inputs = random_types(edit rng)
  random_term(edit rng, inputs, depth)
}

// A term with some islands, of which two are twins.
pub fn with_islands(edit rng: Rng, depth: Size) -> Term {
  twin = random_island(edit rng)
  other = random_island(edit rng)
  :beside(:beside(twin, any_term(edit rng, depth)), :beside(other, twin))
}

fn random_island(edit rng: Rng) -> Term {
  start = random_term(edit rng, [], 2)
  end = Box { kind: random_label(edit rng), inputs: outputs_of(start), outputs: [] }
  :then(start, :box(end))
}

// Whether some renumbering of the boxes turns one term's connections into the other's.
pub fn are_equal(a: Term, b: Term) -> Bool {
  ours = connections(a)
  theirs = connections(b)
  inputs_of(a) == inputs_of(b)
    and ours.boxes.size == theirs.boxes.size
    and can_renumber(ours, theirs, [])
}

// Tries every way to go on from the new numbers that the first boxes have been given.
pub fn can_renumber(ours: Connections, theirs: Connections, numbers: [Int]) -> Bool {
  if numbers.size == ours.boxes.size { return renumbered(ours.outputs, numbers) == theirs.outputs }

  (box, tokens) = ours.boxes[numbers.size]
  wanted = (box, renumbered(tokens, numbers))
  for number, other in theirs.boxes {
    if not numbers.has(number)
        and other == wanted
        and can_renumber(ours, theirs, numbers + [number]) {
      return true
    }
  }

  false
}

pub fn renumbered(tokens: [Source], numbers: [Int]) -> List<Source> {
  tokens.map(token => if token is :output(from) {
    helpers.output(numbers[from.box], from.port)
  } else {
    token
  })
}

// A term that makes the given connections, one box at a time in a random order. This is none if
// they have a cycle.
pub fn assemble(edit rng: Rng, inputs: [Wire], wanted: Connections) -> Term? {
  var bench = Bench {
    term: :wires(inputs),
    open: List.filled_by(inputs.size, port => (Source.input(port), inputs[port])),
  }

  var left = List.filled_by(wanted.boxes.size, at => at)
  while not left.is_empty() {
    rng.shuffle(edit left)
    ready = try left.find_where(at => wanted.boxes[at].1.all(token => bench.has(token)))
    at = left.remove(ready)
    (box, tokens) = wanted.boxes[at]
    for token in tokens { bench.move_to_bottom(token) }
    bench.open.truncate(bench.open.size - tokens.size)
    bench.add_below(bench.open.size, :box(box))
    for port, wire in box.outputs { bench.open.push((helpers.output(at, port), wire)) }
  }

  for token in wanted.outputs { bench.move_to_bottom(token) }
  bench.term
}

// A term that's being assembled, with the token and the type at each of its outputs.
type Bench { term: Term, open: List<(Source, Wire)> }

fn Bench.has(self, token: Source) -> Bool { @open.any(it => it.0 == token) }

// Adds a step that leaves the top `skipped` wires alone.
fn Bench.add_below(edit self, skipped: Size, step: Term) {
  @term = :then(@term, :beside(:wires(@open[..skipped].map(it => it.1)), step))
}

fn Bench.move_to_bottom(edit self, token: Source) {
  at = @open.find_where(it => it.0 == token) else panic("the token is at an output")
  @add_below(at, :cross([@open[at].1], @open[at + 1..].map(it => it.1)))
  @open[at..].rotate_left(1)
}
