// Running a diagram, with a function that says what each labeled box does.

part of wiring

// A box as it was declared, for the function that runs it.
pub data LabeledBox<Label: Equal + Copy + Owned, Type: Equal + Copy + Owned> {
  label: read Label,
  inputs: [Type],
  outputs: [Type],
}

// There wasn't one value for each port. `box` is the position of the box that returned them, or
// none if they were the diagram's inputs.
pub data WrongCount { box: Size?, given: Size, wanted: Size }

WrongCount is Shown {
  fn text(self) -> Text {
    place = if @box is some(at) { "outputs of box {at}" } else { "diagram's inputs" }
    "got {@given.with_noun("value", "values")} for the {place}, and wanted {@wanted}"
  }
}

// Sends one value into each input, and returns the value at each output.
//
// `run` is called once for each labeled box, in the order of `stages`, even if the box's results
// are discarded. It gets a value for each input port and returns one for each output port. If it
// fails, no more boxes run, and its failure is passed on. Only a `duplicate` box copies a value.
pub fn Diagram.evaluate<Label: Equal + Copy + Owned, Type: Equal + Copy + Owned, Value: Copy + Owned, E>(
  self,
  take inputs: List<Value>,
  run: fn(LabeledBox<Label, Type>, take List<Value>) -> List<Value> fails E,
) -> List<Value> fails WrongCount | E {
  spec given = old inputs

  // No box runs twice, or after a failure, and each gets the values that its wires bring it.
  claim before run_box<Label, Type, Value>(at, box, values, _) {
    run_box<Label, Type, Value>(at: at) never called
      and run_box never failed
      and at < @boxes.size
      and identical(box, @boxes[at])
      and bring<Label, Type, Value>(box.sources, given, values)
  }

  // They run stage by stage.
  claim before run_box<Label, Type, Value>(at, _, _, _) {
    @running_order().get(run_box.calls.size) == at
  }

  // No box is left out, and the outputs get what their wires bring.
  claim if succeeds {
    every at in 0..@boxes.size { run_box<Label, Type, Value>(at: at) returned _ }
  }

  claim if succeeds { bring<Label, Type, Value>(@sources, given, result) }
  claim fails == (given.size != @inputs.size or run_box failed _)
  claim if given.size != @inputs.size {
    run_box never called
      and fails WrongCount(wrong)
      and wrong.box is none
      and wrong.given == given.size
      and wrong.wanted == @inputs.size
  }

  if inputs.size != @inputs.size {
    fail WrongCount { box: none, given: inputs.size, wanted: @inputs.size }
  }

  var waiting = Waiting<Value> {
    inputs: filled_wires(inputs),
    outputs: List.filled(@boxes.size, []),
  }

  order = @running_order()
  proof @has_no_shared_sources()
  for turn, at in order {
    invariant run_box never failed, run_box.calls.size == turn
    invariant every box: Size {
      run_box<Label, Type, Value>(at: box) called == order[..turn].has(box)
    }

    invariant every box in order[..turn] { run_box<Label, Type, Value>(at: box) returned _ }
    invariant every source: Source {
      if waiting.at(source) is some(value) { brings<Label, Type, Value>(source, given, value) }
    }

    invariant @has_waiting(order[..turn], waiting)

    values = waiting.take_all(@boxes[at].sources)
    waiting.outputs[at] = filled_wires(run_box(at, @boxes[at], values, run))
  }

  prove not order.has(@boxes.size), @sources_at(@boxes.size) == @sources
  prove every source in @sources {
    if source is :output(from) { order.has(from.box) }
  }

  waiting.take_all(@sources)
}

// A claim can't name the calls of `run`, so those of `evaluate` name this function's. Call `run`
// nowhere else.
fn run_box<Label: Equal + Copy + Owned, Type: Equal + Copy + Owned, Value: Copy + Owned, E>(
  at: Size,
  box: PlacedBox<Label, Type>,
  take values: List<Value>,
  run: fn(LabeledBox<Label, Type>, take List<Value>) -> List<Value> fails E,
) -> List<Value> fails WrongCount | E {
  proved require values.size == box.inputs.size, has_its_ports(box.kind, box.inputs, box.outputs)
  claim if succeeds { result.size == box.outputs.size }
  claim if box.kind is :duplicate { succeeds and identical(result, old values + old values) }
  claim if box.kind is :discard { succeeds and result.is_empty() }
  claim if box.kind is :labeled(label) {
    if run(
      LabeledBox { label, inputs: box.inputs, outputs: box.outputs },
      old values,
    ) returns made {
      if made.size == box.outputs.size {
        succeeds and identical(result, made)
      } else {
        fails WrongCount(wrong)
          and wrong.box == at
          and wrong.given == made.size
          and wrong.wanted == box.outputs.size
      }
    }
  }

  match box.kind {
    :labeled(label) => {
      values = run(LabeledBox { label, inputs: box.inputs, outputs: box.outputs }, values)
    }
    :duplicate => values.push(values[0])
    :discard => values.clear()
  }

  if values.size != box.outputs.size {
    fail WrongCount { box: at, given: values.size, wanted: box.outputs.size }
  }

  values
}

// The value was put in at that input, or has come out of that port of a box.
spec fn brings<Label: Equal + Copy + Owned, Type: Equal + Copy + Owned, Value: Copy + Owned>(
  source: Source,
  given: [Value],
  value: Value,
) -> Bool {
  match source {
    :input(port) => port < given.size and identical(given[port], value)
    :output(from) => any run_box<Label, Type, Value>(at, _, _, _) returned made {
      at == from.box and from.port < made.size and identical(made[from.port], value)
    }
  }
}

spec fn bring<Label: Equal + Copy + Owned, Type: Equal + Copy + Owned, Value: Copy + Owned>(
  sources: [Source],
  given: [Value],
  values: [Value],
) -> Bool {
  values.size == sources.size
    and every port, source in sources { brings<Label, Type, Value>(source, given, values[port]) }
}

// There's a value on each wire that leads from an input or a box that's done, to an output or a box
// that isn't.
spec fn Diagram.has_waiting<Label: Equal + Copy + Owned, Type: Equal + Copy + Owned, Value: Copy + Owned>(
  self,
  done: [Size],
  waiting: Waiting<Value>,
) -> Bool {
  every node in 0..@boxes.size + 1 {
    every source in @sources_at(node) {
      is_made = if source is :output(from) { done.has(from.box) } else { true }
      if is_made and not done.has(node) { waiting.at(source) is not none }
    }
  }
}

// The value at each source, from when it's made until its one destination takes it.
type Waiting<Value: Owned> { inputs: List<Value?>, outputs: List<List<Value?>> }

spec fn Waiting.at(self, source: Source) -> Value? {
  match source {
    :input(port) => if port < @inputs.size { @inputs[port] } else { none }
    :output(from) => if from.box < @outputs.size and from.port < @outputs[from.box].size {
      @outputs[from.box][from.port]
    } else {
      none
    }
  }
}

fn Waiting.take_all(edit self, sources: [Source]) -> List<Value> {
  proved require every port, source in sources {
    @at(source) is not none and not sources[..port].has(source)
  }

  claim never panics
  claim result.size == sources.size, @outputs.size == old @outputs.size
  claim every port, source in sources {
    (old self).at(source) is some(value) and identical(value, result[port])
  }

  claim every source: Source {
    identical(@at(source), if sources.has(source) { none } else { (old self).at(source) })
  }

  sources.map(source => {
    value = match source {
      :input(port) => @inputs[port].take()
      :output(from) => @outputs[from.box][from.port].take()
    }

    value else panic("a wire has only one destination")
  })
}

fn filled_wires<Value: Owned>(take values: List<Value>) -> List<Value?> {
  claim result.size == values.size
  claim every port, value in values { identical(result[port], some(value)) }

  var wires = List<Value?>()
  for value in take values { wires.push(some(value)) }
  wires
}
