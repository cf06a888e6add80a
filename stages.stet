// Arranging a diagram's boxes in stages, each of which needs only what earlier stages have made.

part of wiring

// The positions of the boxes in each stage, in rising order. Each box is in the earliest stage that
// its inputs allow, so one that no box feeds is in stage 0. Crossings aren't boxes, and take none.
pub fn Diagram.stages(self) -> List<List<Size>> {
  var stages = List<List<Size>>()
  for at, stage in @box_stages() {
    stages.grow_to(stage + 1, [])
    stages[stage].push(at)
  }

  stages
}

// The stage of each of `boxes`.
pub fn Diagram.box_stages(self) -> List<Size> {
  var stages = List<Size>()
  for box in @boxes { stages.push(earliest_stage(box.sources, stages)) }
  stages
}

fn earliest_stage(sources: [Source], stages: [Size]) -> Size {
  var earliest: Size = 0
  for source in sources {
    if source is :output(from) { earliest = max(earliest, stages[from.box] + 1) }
  }

  earliest
}
