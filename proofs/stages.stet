// Why listing each stage in turn gives an order that the boxes can run in. None of this is
// compiled.

part of wiring

// The first `count` stages, one after another, are in order and have all their boxes.
proof fn flattened_by_stage(lists: [List<Size>], stages: [Size], count: Int) {
  spec order = lists[..count].flat_map(list => list)

  require lists_by_stage(lists, stages), 0 <= count <= lists.size

  claim is_by_stage(order, stages)
  claim every at in order { stages[at] < count }
  claim every at, stage in stages {
    if stage < count { order.has(at) }
  }

  decreases count

  if count > 0 { flattened_by_stage(lists, stages, count - 1) }
}
