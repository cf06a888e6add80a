// Arranging just a diagram's steps in stages, as if copying and discarding took no time.

part of wiring

// The positions of the steps in each stage, in rising order. Each step is in the earliest stage
// that's after all the steps whose results it reads.
pub fn Diagram.flow_stages(self) -> List<List<Size>> {
  claim never panics
  claim @lists_steps(result, @stages_by_origin(), @boxes.size)
  claim every stage in result { not stage.is_empty() }

  var stages = List<List<Size>>()
  box_stages = @stages_by_origin()
  for at, stage in box_stages {
    invariant @lists_steps(stages, box_stages, at)
    invariant every listed in stages { not listed.is_empty() }

    if not @boxes[at].is_step() { continue }
    stages.grow_to(stage + 1, [])
    stages[stage].push(at)
  }

  stages
}

// The flow stage of each step. A copy or a discard gets one too, but is no box's origin, and so
// holds none back.
fn Diagram.stages_by_origin(self) -> List<Size> {
  claim never panics
  claim result.size == @boxes.size, every at, stage in result { stage <= at }
  claim every at in 0..@boxes.size { @has_earliest_stage(at, result) }

  var stages = List<Size>()
  for at, origins in @origins().boxes {
    invariant stages.size == at, every done in 0..at { @has_earliest_stage(done, stages) }

    stages.push(earliest_stage(origins, stages))
  }

  stages
}

// The box is after each step that it reads, and is in stage 0 or right after one of them.
spec fn Diagram.has_earliest_stage(self, at: Int, stages: [Size]) -> Bool {
  require 0 <= at < @boxes.size, at < stages.size

  (every source in @boxes[at].sources {
    if @origin(source) is :output(from) { from.box < at and stages[from.box] < stages[at] }
  })
    and (stages[at] == 0 or any source in @boxes[at].sources {
      @origin(source) is :output(from) and stages[at] == stages[from.box] + 1
    })
}

// Each step among the first `count` boxes is listed once, in its own stage, and nothing else is.
spec fn Diagram.lists_steps(self, lists: [List<Size>], stages: [Size], count: Int) -> Bool {
  count <= @boxes.size
    and stages.size == @boxes.size
    and (every at in 0..count {
      if @boxes[at].is_step() { stages[at] < lists.size and lists[stages[at]].has(at) }
    })
    and every stage, list in lists {
      (every at in list { at < count and @boxes[at].is_step() and stages[at] == stage })
        and every i in 1..list.size { list[i - 1] < list[i] }
    }
}
