// Laws about several calls, each stated by a function that makes them. Users can't import this.

import ./wiring { Diagram }

pub type Flow = Diagram<Text, Int>

pub fn chains_regroup(a: Flow, b: Flow, c: Flow) -> Bool {
  require a.outputs() == b.inputs(), b.outputs() == c.inputs()
  claim succeeds and result

  a.then(b).then(c) == a.then(b.then(c))
}

pub fn stacks_regroup(a: Flow, b: Flow, c: Flow) -> Bool {
  claim result

  a.beside(b).beside(c) == a.beside(b.beside(c))
}

pub fn crossing_twice_is_straight(top: [Int], bottom: [Int]) -> Bool {
  claim succeeds and result

  Flow.cross(top, bottom).then(Flow.cross(bottom, top)) == Flow.wires(top + bottom)
}

pub fn crossing_twice_changes_nothing(a: Flow, top: [Int], bottom: [Int]) -> Bool {
  require a.outputs() == top + bottom
  claim succeeds and result

  a.then(Flow.cross(top, bottom)).then(Flow.cross(bottom, top)) == a
}

// Two bundles cross and cross back in the middle of a diagram, while others run above and below.
pub fn crossing_twice_among_others_changes_nothing(
  a: Flow,
  above: [Int],
  top: [Int],
  bottom: [Int],
  below: [Int],
  b: Flow,
) -> Bool {
  require a.outputs() == above + top + bottom + below, a.outputs() == b.inputs()
  claim succeeds and result

  there = crossing_among(above, top, bottom, below)
  back = crossing_among(above, bottom, top, below)
  a.then(there).then(back).then(b) == a.then(b)
}

fn crossing_among(above: [Int], top: [Int], bottom: [Int], below: [Int]) -> Flow {
  claim result.inputs() == above + top + bottom + below
  claim result.outputs() == above + bottom + top + below
  claim result.boxes().is_empty()
  claim every port, source in result.sources() {
    source is :input(from)
      and from
        == if port < above.size or port >= above.size + top.size + bottom.size {
          port
        } else if port < above.size + bottom.size {
          port + top.size
        } else {
          port - bottom.size
        }
  }

  Flow.wires(above).beside(Flow.cross(top, bottom)).beside(Flow.wires(below))
}

pub fn straight_wires_change_nothing(a: Flow) -> Bool {
  claim succeeds and result

  Flow.wires(a.inputs()).then(a).then(Flow.wires(a.outputs())) == a
}
