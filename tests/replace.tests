import random
import sim
import tasks
import wiring { Misfit, Mismatch }
import ./helpers { Flow, Wire, crossing, op, straight }
import ./model { Box, Term }

test "a box is replaced by a whole diagram, and its twins are left alone" {
  part = op("g", 1, 2).then(op("h", 2, 1))
  expect op("f").then(op("f")).replace(1, part) == op("f").then(part)
}

test "a replacement can be bare wires, or nothing at all" {
  flow = op("f").beside(op("g")).then(op("swap", 2, 2)).then(op("swap", 2, 2))
  expect flow.replace(2, crossing()).replace(2, crossing()) == op("f").beside(op("g"))
  expect op("tick", 0, 0).replace(0, straight(0)) == straight(0)
}

test "each chosen box is replaced once, even if the replacement has one like it" {
  twice = op("f").then(op("f"))
  flow = op("f").then(op("g")).then(op("f"))
  expect flow.replace_where(box => box.has_label("f"), twice) == twice.then(op("g")).then(twice)
  expect flow.replace_where(box => box.has_label("h"), crossing()) == flow
}

test "a diagram can replace one of its own boxes" {
  flow = op("f").then(op("g"))
  (replaced, written) = (flow.replace(0, flow), op("f").then(op("g")).then(op("g")))
  expect replaced == written and written == replaced
}

test "replacing a box moves the later ones, and not the earlier ones" {
  flow = op("clean").then(op("clean")).then(op("sum"))
  part = op("trim").then(op("lower"))
  expect flow.replace(0, part).replace(1, part)
    == op("trim").then(part).then(op("clean")).then(op("sum"))
  expect flow.replace(1, part).replace(0, part) == part.then(part).then(op("sum"))
}

test "a box that copies can be replaced too" {
  flow = Flow.duplicate(:number).replace_where(box => box.kind is :duplicate, op("fork", 1, 2))
  expect flow == op("fork", 1, 2)
}

test "a replacement is refused at the first bad port of the first box that it doesn't fit" {
  flow = op("f").then(op("f", 1, 2)).then(op("f", 2, 1))
  expect flow.replace_where(box => box.has_label("f"), straight()) fails Misfit {
    box: 1,
    side: :output,
    mismatch: Mismatch { port: 1, given: none, wanted: :number },
  }

  expect flow.replace(2, Flow.wires([:number, :text])) fails Misfit {
    box: 2,
    side: :input,
    mismatch: Mismatch { port: 1, given: :text, wanted: :number },
  }
}

test "replacing a box that isn't there panics" {
  sim.allow_panics(1)
  flow = each(straight(), op("f"), op("f").then(op("g")))
  at = flow.boxes().size + each(0, 1, 1000)
  expect tasks.isolated(() => flow.replace(at, op("h"))) fails tasks.StopReport {
    reason: :panic,
    ..,
  }
}

test "a misfit says what's wrong" {
  mismatch = Mismatch<Wire> { port: 0, given: :text, wanted: :number }
  misfit = Misfit { box: 4, side: :input, mismatch }
  expect "{misfit}" == "can't replace box 4: input port 0 has text where number is wanted"
}

// Writes `part` in place of the chosen boxes. `seen` counts the boxes so far.
fn written_in(term: Term, is_chosen: [Bool], part: Term, edit seen: Size) -> Term {
  match term {
    :box(_) => {
      seen += 1
      if is_chosen[seen - 1] { part } else { term }
    }
    :wires(_) | :cross(_, _) => term
    :then(a, b) => {
      first = written_in(a, is_chosen, part, edit seen)
      :then(first, written_in(b, is_chosen, part, edit seen))
    }
    :beside(a, b) => {
      above = written_in(a, is_chosen, part, edit seen)
      :beside(above, written_in(b, is_chosen, part, edit seen))
    }
  }
}

test "replacing is the same as writing the replacement in the box's place" (seed: u64) {
  var rng = random.new(seed)
  term = model.any_term(edit rng, 6)
  boxes = model.connections(term).boxes.map(it => it.0)
  if boxes.is_empty() { return }

  at = rng.below(boxes.size)
  var part = model.random_term(edit rng, boxes[at].inputs, 3)
  if model.outputs_of(part) != boxes[at].outputs {
    adapter = Box {
      kind: :labeled("f"),
      inputs: model.outputs_of(part),
      outputs: boxes[at].outputs,
    }

    part = :then(part, :box(adapter))
  }

  var seen: Size = 0
  just_one = written_in(term, List.filled_by(boxes.size, other => other == at), part, edit seen)
  expect model.agrees(model.build(term).replace(at, model.build(part)), just_one)

  seen = 0
  all_alike = written_in(term, boxes.map(box => box == boxes[at]), part, edit seen)
  replaced = model.build(term).replace_where(
    box => Box { kind: box.kind, inputs: box.inputs, outputs: box.outputs } == boxes[at],
    model.build(part),
  )

  expect model.agrees(replaced, all_alike)
}
