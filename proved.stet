// Laws about several calls, each stated by a function that makes them. Users can't import this.

import ./wiring { Diagram }

pub type Flow = Diagram<Text, Int>

pub fn chains_regroup(a: Flow, b: Flow, c: Flow) -> Bool {
  require a.outputs() == b.inputs(), b.outputs() == c.inputs()
  claim succeeds and result

  a.then(b).then(c) == a.then(b.then(c))
}

pub fn stacks_regroup(a: Flow, b: Flow, c: Flow) -> Bool {
  claim result

  a.beside(b).beside(c) == a.beside(b.beside(c))
}

pub fn crossing_twice_is_straight(top: [Int], bottom: [Int]) -> Bool {
  claim succeeds and result

  Flow.cross(top, bottom).then(Flow.cross(bottom, top)) == Flow.wires(top + bottom)
}

pub fn crossing_twice_changes_nothing(a: Flow, top: [Int], bottom: [Int]) -> Bool {
  require a.outputs() == top + bottom
  claim succeeds and result

  a.then(Flow.cross(top, bottom)).then(Flow.cross(bottom, top)) == a
}

pub fn straight_wires_change_nothing(a: Flow) -> Bool {
  claim succeeds and result

  Flow.wires(a.inputs()).then(a).then(Flow.wires(a.outputs())) == a
}
