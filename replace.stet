// Replacing a box by a whole diagram.

part of wiring

// The replacement doesn't have the ports of the box at position `box`. Inputs are compared first.
// The Mismatch's `given` is the replacement's type, and its `wanted` is the box's.
pub data Misfit<Type: Equal + Copy + Owned> { box: Size, side: Side, mismatch: Mismatch<Type> }

pub type Side = input | output

Misfit<Type: Shown> is Shown {
  fn text(self) -> Text { "can't replace box {@box}: {@side} {@mismatch}" }
}

// Puts `part` in place of the box at position `at` of `boxes`, which has to exist.
pub fn Diagram.replace(self, at: Size, part: Diagram<Label, Type>) -> Diagram<Label, Type>
    fails Misfit<Type> {
  require at < @boxes().size
  claim fails == not part.fits(@boxes()[at])
  claim if fails misfit { misfit.box == at and part.is_misfit(misfit, @boxes()[at]) }
  claim if succeeds {
    @is_replaced(range_list(0, @boxes.size).map(other => other == at), part, result)
  }

  @replace_chosen(List.filled_by(@boxes.size, other => other == at), part)
}

// Puts `part` in place of each box that passes the test. The boxes of `part` itself aren't tested.
pub fn Diagram.replace_where(
  self,
  is_chosen: fn(PlacedBox<Label, Type>) -> Bool,
  part: Diagram<Label, Type>,
) -> Diagram<Label, Type> fails Misfit<Type> {
  claim fails == any box in @boxes { is_chosen(box) and not part.fits(box) }
  claim if fails misfit { @is_first_misfit(misfit, @boxes.map(is_chosen), part) }
  claim if succeeds { @is_replaced(@boxes.map(is_chosen), part, result) }

  @replace_chosen(@boxes.map(is_chosen), part)
}

pub fn PlacedBox.has_label(self, label: Label) -> Bool {
  claim result == (@kind == :labeled(label))

  @kind is :labeled(own) and own == label
}

fn Diagram.replace_chosen(
  self,
  is_chosen: [Bool],
  part: Diagram<Label, Type>,
) -> Diagram<Label, Type> fails Misfit<Type> {
  proved require is_chosen.size == @boxes.size
  claim fails == any at, box in @boxes { is_chosen[at] and not part.fits(box) }
  claim if fails misfit { @is_first_misfit(misfit, is_chosen, part) }
  claim if succeeds { @is_replaced(is_chosen, part, result) }

  for at, box in @boxes {
    invariant every done in 0..at { not is_chosen[done] or part.fits(@boxes[done]) }

    if is_chosen[at] and part.misfit(at, box) is some(misfit) { fail misfit }
  }

  // For each old box, `made` says where the wires that left it now start.
  var boxes = List<PlacedBox<Label, Type>>(), made = List<List<Source>>()
  spec var fed = List<List<Source>>()  // The same for the wires that reached it.
  spec change = Substitution { boxes: @boxes, is_chosen, part }
  for at, box in @boxes {
    invariant are_fed(@inputs, boxes)
    invariant made.size == at and fed.size == at
    invariant every source: Source {
      wires_from(boxes, source) + count_in(made, source)
        == Int(is_source(0, boxes, source)) + count_in(fed, source)
    }

    invariant every done in 0..at {
      are_sources_of(@inputs, boxes, boxes.size, made[done], @boxes[done].outputs)
    }

    invariant boxes.size == change.position(at)
    invariant every done in 0..at { change.has_placed(done, boxes) }
    invariant every done in 0..at { change.reroutes_outputs(done, made[done]) }

    feeds = box.sources.map(source => moved(source, made))
    prove change.reroutes_all(box.sources, feeds)
    spec fed += [feeds]
    prove are_sources_of(@inputs, boxes, boxes.size, feeds, box.inputs)
    if is_chosen[at] {
      // The types match on both sides of the part, which an importer's types may need to be told.
      prove every port, wire in box.inputs { is_same_type(wire, part.inputs[port]) }
      prove every port, wire in box.outputs { is_same_type(part.outputs[port], wire) }
      made.push(attach(edit boxes, part, feeds))
    } else {
      made.push(attach(edit boxes, Diagram.single(box.kind, box.inputs, box.outputs), feeds))
    }
  }

  sources = @sources.map(source => moved(source, made))
  prove every source: Source {
    wires_from(boxes, source) + sources.count_of(source)
      == Int(is_source(@inputs.size, boxes, source))
  } by {
    moving_keeps_wires(self, made, fed, sources, source)
  }

  Diagram { inputs: @inputs, outputs: @outputs, boxes, sources }
}

// Why this diagram can't stand in for a box, if it can't.
fn Diagram.misfit(self, at: Size, box: PlacedBox<Label, Type>) -> Misfit<Type>? {
  claim (result is none) == @fits(box)
  claim if result is some(misfit) { misfit.box == at and @is_misfit(misfit, box) }

  if first_mismatch(@inputs, box.inputs) is some(mismatch) {
    return Misfit { box: at, side: :input, mismatch }
  }

  Misfit { box: at, side: :output, mismatch: try first_mismatch(@outputs, box.outputs) }
}

fn moved(source: Source, made: [List<Source>]) -> Source {
  match source {
    :input(_) => source
    :output(from) => made[from.box][from.port]
  }
}

spec fn Diagram.fits(self, box: PlacedBox<Label, Type>) -> Bool {
  are_equal_types(@inputs, box.inputs) and are_equal_types(@outputs, box.outputs)
}

// The Misfit names the first port at which this diagram differs from the box, inputs first.
spec fn Diagram.is_misfit(self, misfit: Misfit<Type>, box: PlacedBox<Label, Type>) -> Bool {
  match misfit.side {
    :input => is_first_mismatch(misfit.mismatch, @inputs, box.inputs)
    :output => are_equal_types(@inputs, box.inputs)
      and is_first_mismatch(misfit.mismatch, @outputs, box.outputs)
  }
}

// The Misfit is about the first chosen box that `part` doesn't fit.
spec fn Diagram.is_first_misfit(
  self,
  misfit: Misfit<Type>,
  is_chosen: [Bool],
  part: Diagram<Label, Type>,
) -> Bool {
  misfit.box < @boxes.size
    and is_chosen.get(misfit.box) == true
    and part.is_misfit(misfit, @boxes[misfit.box])
    and every at in 0..misfit.box { not is_chosen[at] or part.fits(@boxes[at]) }
}
