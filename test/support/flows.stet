// What the scripts that time flows build them from. Every wire has the type "n".

import wiring { Diagram }

pub type Flow = Diagram<Text, Text>

pub fn op(label: Str, inputs: Size = 1, outputs: Size = 1) -> Flow {
  Flow.box(label, numbers(inputs), numbers(outputs))
}

pub fn numbers(count: Size) -> List<Text> { List.filled(count, "n") }
pub fn straight(count: Size = 1) -> Flow { Flow.wires(numbers(count)) }

pub fn stack<E>(count: Size, part: fn(Int) -> Flow fails E) -> Flow {
  var flow = straight(0)
  for at in 0..count { flow = flow.beside(part(at)) }
  flow
}

pub fn are_same(a: Flow, b: Flow) -> Bool { a.is_same_flow(b) and b.is_same_flow(a) }
pub fn differ(a: Flow, b: Flow) -> Bool { not a.is_same_flow(b) and not b.is_same_flow(a) }
