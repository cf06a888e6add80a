// Arranging a diagram's boxes in stages, each of which needs only what earlier stages have made.

part of wiring

// The positions of the boxes in each stage, in rising order. Each box is in the earliest stage that
// its inputs allow, so one that no box feeds is in stage 0. Crossings aren't boxes, and take none.
pub fn Diagram.stages(self) -> List<List<Size>> {
  claim never panics
  claim lists_by_stage(result, @box_stages())
  claim every stage in result { not stage.is_empty() }

  var stages = List<List<Size>>()
  box_stages = @box_stages()
  for at, stage in box_stages {
    invariant lists_by_stage(stages, box_stages[..at])

    stages.grow_to(stage + 1, [])
    stages[stage].push(at)
  }

  stages
}

// The boxes of each stage in turn.
fn Diagram.running_order(self) -> List<Size> {
  claim is_by_stage(result, @box_stages())
  claim is_running_order(@boxes, result)

  stages = @stages()
  proof flattened_by_stage(stages, @box_stages(), stages.size)
  stages.flatten()
}

// The stage of each of `boxes`.
pub fn Diagram.box_stages(self) -> List<Size> {
  claim never panics
  claim is_schedule(@boxes, result)
  claim every at, stage in result { stage <= at }

  // No schedule has any box earlier.
  claim every other: List<Size> {
    if is_schedule(@boxes, other) {
      every at, stage in result { stage <= other[at] }
    }
  }

  // No stage is skipped.
  claim every at, stage in result {
    stage == 0 or any earlier in 0..at { result[earlier] == stage - 1 }
  }

  var stages = List<Size>()
  for box in @boxes { stages.push(earliest_stage(box.sources, stages)) }

  stages
}

fn earliest_stage(sources: [Source], stages: [Size]) -> Size {
  proved require every source in sources { rank(source) <= stages.size }
  proved require every at, stage in stages { stage <= at }
  claim never panics
  claim is_after(sources, stages, result)
  claim result == 0 or any source in sources {
    source is :output(from) and from.box < stages.size and result == stages[from.box] + 1
  }

  var earliest: Size = 0
  for source in sources {
    if source is :output(from) { earliest = max(earliest, stages[from.box] + 1) }
  }

  earliest
}

// Each box is in a later stage than all the boxes that feed it.
spec fn is_schedule<Label: Equal + Copy + Owned, Type: Equal + Copy + Owned>(
  boxes: [PlacedBox<Label, Type>],
  stages: [Size],
) -> Bool {
  stages.size == boxes.size and every at, box in boxes { is_after(box.sources, stages, stages[at]) }
}

spec fn is_after(sources: [Source], stages: [Size], stage: Int) -> Bool {
  every source in sources {
    if source is :output(from) { from.box < stages.size and stages[from.box] < stage }
  }
}

// Each box is listed once, in its own stage, and nothing else is listed.
spec fn lists_by_stage(lists: [List<Size>], stages: [Size]) -> Bool {
  (every at, stage in stages { stage < lists.size and lists[stage].has(at) })
    and every stage, list in lists {
      (every at in list { at < stages.size and stages[at] == stage })
        and every i in 1..list.size { list[i - 1] < list[i] }
    }
}

// Only boxes are listed, by their stages and then by their positions, so none is there twice.
spec fn is_by_stage(order: [Size], stages: [Size]) -> Bool {
  (every at in order { at < stages.size }) and every j, later in order {
    every i in 0..j {
      stages[order[i]] < stages[later] or (stages[order[i]] == stages[later] and order[i] < later)
    }
  }
}

// Each box is listed once, after those that feed it.
spec fn is_running_order<Label: Equal + Copy + Owned, Type: Equal + Copy + Owned>(
  boxes: [PlacedBox<Label, Type>],
  order: [Size],
) -> Bool {
  (every at in 0..boxes.size { order.has(at) }) and every turn, at in order {
    at < boxes.size and not order[..turn].has(at) and every source in boxes[at].sources {
      if source is :output(from) { order[..turn].has(from.box) }
    }
  }
}
