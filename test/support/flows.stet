// What the scripts that time diagrams build them from. Every wire has the type "n". The labels can
// be of any type, since the package's claims are proved for each type that these scripts use.

import wiring { Diagram }

pub fn op<Label: Equal + Copy + Owned>(
  take label: Label,
  inputs: Size = 1,
  outputs: Size = 1,
) -> Diagram<Label, Text> {
  Diagram.box(label, numbers(inputs), numbers(outputs))
}

pub fn numbers(count: Size) -> List<Text> { List.filled(count, "n") }

pub fn straight<Label: Equal + Copy + Owned>(count: Size = 1) -> Diagram<Label, Text> {
  Diagram.wires(numbers(count))
}

pub fn stack<Label: Equal + Copy + Owned, E>(
  count: Size,
  part: fn(Int) -> Diagram<Label, Text> fails E,
) -> Diagram<Label, Text> {
  var flow = straight<Label>(0)
  for at in 0..count { flow = flow.beside(part(at)) }
  flow
}

// Each part has one input and one output.
pub fn chain<Label: Equal + Copy + Owned, E>(
  count: Size,
  part: fn(Int) -> Diagram<Label, Text> fails E,
) -> Diagram<Label, Text> {
  var flow = straight<Label>()
  for at in 0..count { flow = flow.then(part(at)) }
  flow
}

pub type Flow = Diagram<Text, Text>

pub fn are_same(a: Flow, b: Flow) -> Bool { a.is_same_flow(b) and b.is_same_flow(a) }
pub fn differ(a: Flow, b: Flow) -> Bool { not a.is_same_flow(b) and not b.is_same_flow(a) }
