// Running a diagram, with a function that says what each labeled box does.

part of wiring

// A box as it was declared, for the function that runs it.
pub data LabeledBox<Label: Equal + Copy + Owned, Type: Equal + Copy + Owned> {
  label: read Label,
  inputs: [Type],
  outputs: [Type],
}

// There wasn't one value for each port. `box` is the position of the box that returned them, or
// none if they were the diagram's inputs.
pub data WrongCount { box: Size?, given: Size, wanted: Size }

WrongCount is Shown {
  fn text(self) -> Text {
    place = if @box is some(at) { "outputs of box {at}" } else { "diagram's inputs" }
    "got {@given.with_noun("value", "values")} for the {place}, and wanted {@wanted}"
  }
}

// Sends one value into each input, and returns the value at each output.
//
// `run` is called once for each labeled box, in the order of `stages`, even if the box's results
// are discarded. It gets a value for each input port and returns one for each output port. If it
// fails, no more boxes run, and its failure is passed on. Only a `duplicate` box copies a value.
pub fn Diagram.evaluate<Label: Equal + Copy + Owned, Type: Equal + Copy + Owned, Value: Copy + Owned, E>(
  self,
  take inputs: List<Value>,
  run: fn(LabeledBox<Label, Type>, take List<Value>) -> List<Value> fails E,
) -> List<Value> fails WrongCount | E {
  if inputs.size != @inputs.size {
    fail WrongCount { box: none, given: inputs.size, wanted: @inputs.size }
  }

  var waiting = Waiting<Value> {
    inputs: filled_wires(inputs),
    outputs: List.filled(@boxes.size, []),
  }

  for at in @running_order() {
    box = @boxes[at]
    var values = waiting.take_all(box.sources)
    match box.kind {
      :labeled(label) => {
        values = run(LabeledBox { label, inputs: box.inputs, outputs: box.outputs }, values)
      }
      :duplicate => values.push(values[0])
      :discard => values.clear()
    }

    if values.size != box.outputs.size {
      fail WrongCount { box: at, given: values.size, wanted: box.outputs.size }
    }

    waiting.outputs[at] = filled_wires(values)
  }

  waiting.take_all(@sources)
}

// The value at each source, from when it's made until its one destination takes it.
type Waiting<Value: Owned> { inputs: List<Value?>, outputs: List<List<Value?>> }

fn Waiting.take_all(edit self, sources: [Source]) -> List<Value> {
  sources.map(source => {
    value = match source {
      :input(port) => @inputs[port].take()
      :output(from) => @outputs[from.box][from.port].take()
    }

    value else panic("a wire has only one destination")
  })
}

fn filled_wires<Value: Owned>(take values: List<Value>) -> List<Value?> {
  var wires = List<Value?>()
  for value in take values { wires.push(some(value)) }
  wires
}
