// Laws about several calls, each stated by a function that makes them. Users can't import this.

import ./equality/graph
import ./wiring { Diagram, Origins, Outcome, Replaced, Slide, Source, Square }

pub type Flow = Diagram<Text, Int>

// Where `==` is an equivalence, `is_same_type` in a Diagram's claims allows nothing more.
pub fn each_wire_has_one_type(flow: Flow) -> Bool {
  claim result

  prove every a: Int {
    every b: Int {
      if wiring.is_same_type(a, b) { a == b }
    }
  }

  flow.boxes().all(box => types_at(flow, box.sources) == box.inputs)
    and types_at(flow, flow.sources()) == flow.outputs()
}

fn types_at(flow: Flow, sources: [Source]) -> List<Int> {
  sources.map(source => match source {
    :input(port) => flow.inputs()[port]
    :output(from) => flow.boxes()[from.box].outputs[from.port]
  })
}

pub fn chains_regroup(a: Flow, b: Flow, c: Flow) -> Bool {
  require a.outputs() == b.inputs(), b.outputs() == c.inputs()
  claim succeeds and result

  a.then(b).then(c) == a.then(b.then(c))
}

pub fn stacks_regroup(a: Flow, b: Flow, c: Flow) -> Bool {
  claim result

  a.beside(b).beside(c) == a.beside(b.beside(c))
}

pub fn crossing_twice_is_straight(top: [Int], bottom: [Int]) -> Bool {
  claim succeeds and result

  Flow.cross(top, bottom).then(Flow.cross(bottom, top)) == Flow.wires(top + bottom)
}

pub fn crossing_twice_changes_nothing(a: Flow, top: [Int], bottom: [Int]) -> Bool {
  require a.outputs() == top + bottom
  claim succeeds and result

  a.then(Flow.cross(top, bottom)).then(Flow.cross(bottom, top)) == a
}

// Two bundles cross and cross back in the middle of a diagram, while others run above and below.
pub fn crossing_twice_among_others_changes_nothing(
  a: Flow,
  above: [Int],
  top: [Int],
  bottom: [Int],
  below: [Int],
  b: Flow,
) -> Bool {
  require a.outputs() == above + top + bottom + below, a.outputs() == b.inputs()
  claim succeeds and result

  there = crossing_among(above, top, bottom, below)
  back = crossing_among(above, bottom, top, below)
  crossed = a.then(there).then(back)
  prove crossed.sources() == a.sources(), crossed.boxes() == a.boxes()
  crossed.then(b) == a.then(b)
}

fn crossing_among(above: [Int], top: [Int], bottom: [Int], below: [Int]) -> Flow {
  claim result.inputs() == above + top + bottom + below
  claim result.outputs() == above + bottom + top + below
  claim result.boxes().is_empty()
  claim every port, source in result.sources() {
    source is :input(from)
      and from
        == if port < above.size or port >= above.size + top.size + bottom.size {
          port
        } else if port < above.size + bottom.size {
          port + top.size
        } else {
          port - bottom.size
        }
  }

  Flow.wires(above).beside(Flow.cross(top, bottom)).beside(Flow.wires(below))
}

pub fn straight_wires_change_nothing(a: Flow) -> Bool {
  claim succeeds and result

  Flow.wires(a.inputs()).then(a).then(Flow.wires(a.outputs())) == a
}

// Stacking and then chaining is the same as chaining and then stacking.
pub fn chains_and_stacks_interchange(a: Flow, b: Flow, c: Flow, d: Flow) -> Bool {
  require a.outputs() == b.inputs(), c.outputs() == d.inputs()
  claim succeeds and result

  (left, right, upper, lower) = (a.beside(c), b.beside(d), a.then(b), c.then(d))
  stacked_first = (copy left).then(right)
  chained_first = (copy upper).beside(lower)
  proof Square { a, b, c, d, upper, lower, left, right, stacked_first, chained_first }.commutes()
  stacked_first == chained_first
}

pub fn diagrams_slide_through_a_crossing(a: Flow, b: Flow) -> Bool {
  claim succeeds and result

  (ab, ba) = (a.beside(b), b.beside(a))
  inputs_crossed = Flow.cross(a.inputs(), b.inputs())
  outputs_crossed = Flow.cross(a.outputs(), b.outputs())
  crossed_first = (copy inputs_crossed).then(ba)
  crossed_last = (copy ab).then(outputs_crossed)
  proof Slide {
    a,
    b,
    ab,
    ba,
    inputs_crossed,
    outputs_crossed,
    crossed_first,
    crossed_last,
  }.commutes()

  crossed_last == crossed_first
}

// Crossings and straight wires make a diagram with no boxes. The routing that lists where its
// outputs start has just the same parts, so it can stand in for it in any expression.
pub fn a_routing_stands_for_crossings(a: Flow, ports: [Int]) -> Bool {
  require a.boxes().is_empty(), a.sources().size == ports.size
  require every place, source in a.sources() { source is :input(port) and port == ports[place] }
  claim succeeds and result

  proof a.lists_each_input_once(ports)
  routing = Flow.route(a.inputs(), ports)

  // With no boxes, a wire's origin is where it starts.
  prove every place, source in routing.sources() {
    routing.origin(source) == source and source == a.sources()[place]
  }

  prove routing.outputs() == a.outputs()
  are_the_same(routing, a) and routing == a
}

// This is about the values that the claims of `evaluate` describe, and doesn't call it.
pub proof fn a_routing_gives_each_output_its_input(
  a: Outcome,
  types: [Int],
  ports: [Int],
  place: Size,
) {
  require Flow.route(types, ports) returns routing and identical(routing, a.flow)
  require a.inputs.size == types.size, a.has_true_copies(), place < ports.size
  claim a.value(a.flow.sources()[place]) == a.inputs[ports[place]]

  a.copies_keep_values(a.flow.sources()[place])
}

pub fn equal_diagrams_are_the_same_flow(a: Flow, b: Flow) -> Bool {
  require a == b
  claim result

  if a.matching(b) is some(partners) {
    proof a.renumbering_pairs_steps(b, partners)
  }

  a.is_same_flow(b)
}

pub fn partners_share_a_flow_stage(a: Flow, b: Flow, stage: Size, at: Size) -> Bool {
  require a.flow_stages()[stage].has(at)
  claim result

  matching = a.flow_matching(b) else return true
  proof a.partners_share_stages(b, matching, a.boxes().size)
  matching[at] is some(partner) and b.flow_stages().get(stage) is some(steps) and steps.has(partner)
}

// This is about the values that the claims of `evaluate` describe, and doesn't call it.
pub proof fn the_same_flow_has_the_same_outputs(a: Outcome, b: Outcome, matching: List<Size?>) {
  require a.flow.flow_matching(b.flow) == matching, a.inputs == b.inputs
  require a.has_true_copies(), b.has_true_copies(), a.has_same_function(b)
  claim a.has_outputs_of(b)

  a.partners_agree(b, matching, matching.size)
}

pub fn flows_never_panic(a: Flow, b: Flow) -> (Origins, List<List<Size>>, Bool) {
  claim never panics
  claim terminates

  (a.origins(), a.flow_stages(), a.is_same_flow(b))
}

// The one exception is for more ports in all than a Size can count, which wouldn't fit in memory.
pub fn comparing_never_panics(a: Flow, b: Flow) -> Bool {
  claim never panics except [graph.starts_of]
  claim terminates

  a == b
}

pub fn building_never_panics(
  a: Flow,
  b: Flow,
  label: Text,
  wire: Int,
  top: [Int],
  bottom: [Int],
) -> Flow {
  claim never panics
  claim terminates

  boxes = Flow.box(label, top, bottom).beside(Flow.duplicate(wire)).beside(Flow.discard(wire))
  a.then(b).beside(boxes).beside(Flow.cross(top, bottom)).beside(Flow.wires(top))
}

pub fn replacing_never_panics(a: Flow, at: Size, label: Text, part: Flow) -> (Flow, Flow) {
  require at < a.boxes().size
  claim never panics
  claim terminates

  (replace_label(a, label, part), a.replace(at, part))
}

// Stands for any function that runs boxes, since a proof knows nothing about a port's answers.
pub port Machine {
  run(label: Str, values: [Int]) -> List<Int>
}

pub fn evaluating_only_panics_if_a_box_does(a: Flow, inputs: List<Int>) -> List<Int> {
  claim never panics
  claim terminates

  a.evaluate(inputs, (box, values) => Machine.run(box.label, values))
}

// Replacing a box gives the diagram that writing the replacement in its place would have. The laws
// below say so for each way of building a diagram, and so cover every expression.

pub fn replacing_a_lone_box(label: Text, part: Flow) -> Bool {
  claim succeeds and result

  box = Flow.box(label, part.inputs(), part.outputs())
  are_the_same(box.replace(0, part), part) and are_the_same(replace_label(box, label, part), part)
}

pub fn replacing_a_lone_copy_or_discard(wire: Int, is_copy: Bool, part: Flow) -> Bool {
  claim if succeeds { result }

  box = if is_copy { Flow.duplicate(wire) } else { Flow.discard(wire) }
  are_the_same(box.replace(0, part), part)
}

pub fn replacing_an_absent_label(a: Flow, label: Text, part: Flow) -> Bool {
  require not a.boxes().any(box => box.has_label(label))
  claim succeeds and result

  replaced = replace_label(a, label, part)
  proof {
    a.none_replaced(labeled(label, a), part)
    a.one_way_to_replace(labeled(label, a), part, replaced, a)
  }

  are_the_same(replaced, a)
}

pub fn replacing_in_a_chain(a: Flow, b: Flow, at: Size, part: Flow) -> Bool {
  require a.outputs() == b.inputs(), at < a.boxes().size + b.boxes().size
  claim if succeeds { result }

  whole = a.then(b)
  new_a = if at < a.boxes().size { a.replace(at, part) } else { a }
  new_b = if at < a.boxes().size { b } else { b.replace(at - a.boxes().size, part) }
  spec first = Replaced { before: a, is_chosen: only(at, a), after: new_a }
  spec next = Replaced { before: b, is_chosen: only(at - a.boxes().size, b), after: new_b }
  replaced = whole.replace(at, part)
  rewritten = new_a.then(new_b)
  proof {
    // The half that doesn't have the box stays as it is.
    if at < a.boxes().size {
      b.none_replaced(next.is_chosen, part)
    } else {
      a.none_replaced(first.is_chosen, part)
    }

    both = Replaced { before: whole, is_chosen: only(at, whole), after: rewritten }
    both.chain_replaced(first, next, part)
    whole.one_way_to_replace(only(at, whole), part, replaced, rewritten)
  }

  are_the_same(replaced, rewritten)
}

pub fn replacing_a_label_in_a_chain(a: Flow, b: Flow, label: Text, part: Flow) -> Bool {
  require a.outputs() == b.inputs()
  claim if succeeds { result }

  whole = a.then(b)
  new_a = replace_label(a, label, part)
  new_b = replace_label(b, label, part)
  spec first = Replaced { before: a, is_chosen: labeled(label, a), after: new_a }
  spec next = Replaced { before: b, is_chosen: labeled(label, b), after: new_b }
  replaced = replace_label(whole, label, part)
  rewritten = new_a.then(new_b)
  proof {
    both = Replaced { before: whole, is_chosen: labeled(label, whole), after: rewritten }
    both.chain_replaced(first, next, part)
    whole.one_way_to_replace(labeled(label, whole), part, replaced, rewritten)
  }

  are_the_same(replaced, rewritten)
}

pub fn replacing_in_a_stack(a: Flow, b: Flow, at: Size, part: Flow) -> Bool {
  require at < a.boxes().size + b.boxes().size
  claim if succeeds { result }

  whole = a.beside(b)
  new_a = if at < a.boxes().size { a.replace(at, part) } else { a }
  new_b = if at < a.boxes().size { b } else { b.replace(at - a.boxes().size, part) }
  spec first = Replaced { before: a, is_chosen: only(at, a), after: new_a }
  spec next = Replaced { before: b, is_chosen: only(at - a.boxes().size, b), after: new_b }
  replaced = whole.replace(at, part)
  rewritten = new_a.beside(new_b)
  proof {
    // The half that doesn't have the box stays as it is.
    if at < a.boxes().size {
      b.none_replaced(next.is_chosen, part)
    } else {
      a.none_replaced(first.is_chosen, part)
    }

    both = Replaced { before: whole, is_chosen: only(at, whole), after: rewritten }
    both.stack_replaced(first, next, part)
    whole.one_way_to_replace(only(at, whole), part, replaced, rewritten)
  }

  are_the_same(replaced, rewritten)
}

pub fn replacing_a_label_in_a_stack(a: Flow, b: Flow, label: Text, part: Flow) -> Bool {
  claim if succeeds { result }

  whole = a.beside(b)
  new_a = replace_label(a, label, part)
  new_b = replace_label(b, label, part)
  spec first = Replaced { before: a, is_chosen: labeled(label, a), after: new_a }
  spec next = Replaced { before: b, is_chosen: labeled(label, b), after: new_b }
  replaced = replace_label(whole, label, part)
  rewritten = new_a.beside(new_b)
  proof {
    both = Replaced { before: whole, is_chosen: labeled(label, whole), after: rewritten }
    both.stack_replaced(first, next, part)
    whole.one_way_to_replace(labeled(label, whole), part, replaced, rewritten)
  }

  are_the_same(replaced, rewritten)
}

fn replace_label(flow: Flow, label: Text, part: Flow) -> Flow {
  flow.replace_where(box => box.has_label(label), part)
}

// This asks more than `==` does, since the boxes have to be in the same order.
fn are_the_same(a: Flow, b: Flow) -> Bool {
  a.inputs() == b.inputs()
    and a.outputs() == b.outputs()
    and a.boxes() == b.boxes()
    and a.sources() == b.sources()
}

spec fn only(at: Int, flow: Flow) -> [Bool] {
  range_list(0, flow.boxes().size).map(other => other == at)
}

spec fn labeled(label: Text, flow: Flow) -> [Bool] { flow.boxes().map(box => box.has_label(label)) }
