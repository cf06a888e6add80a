import wiring { BoxPort, Diagram, Source }

pub type Wire = number | text
pub type Flow = Diagram<Text, Wire>

// A box whose ports all carry numbers.
pub fn op(label: Str, inputs: Size = 1, outputs: Size = 1) -> Flow {
  Flow.box(label, numbers(inputs), numbers(outputs))
}

pub fn numbers(count: Size) -> List<Wire> { List.filled(count, Wire.number) }
pub fn straight(count: Size = 1) -> Flow { Flow.wires(numbers(count)) }
pub fn crossing() -> Flow { Flow.cross([:number], [:number]) }
pub fn output(box: Size, port: Size = 0) -> Source { :output(BoxPort { box, port }) }
pub fn split() -> Flow { Flow.duplicate(:number) }
pub fn drop() -> Flow { Flow.discard(:number) }

// Divides a value's total by its count.
pub fn mean() -> Flow {
  split().then(op("total").beside(op("count"))).then(op("divide", 2, 1))
}

// Each result is a number for the call that made it, and so for all that went into that call.
pub fn results_of(call: Str, count: Size, edit names: Map<Text, Int>) -> List<Int> {
  List.filled_by(count, port => names.get_or_insert("{call} {port}", names.size))
}
