// Why attaching and replacing leave each source with one destination. None of this is compiled.
//
// Both rename the sources of a diagram. Each of those had one destination, so a new source gets as
// many destinations as there are old sources that were renamed to it.

part of wiring

// The sources of all the input ports of some boxes.
spec fn box_sources<Label: Equal + Copy + Owned, Type: Equal + Copy + Owned>(
  boxes: [PlacedBox<Label, Type>],
) -> [Source] {
  claim every source: Source { result.count_of(source) == wires_from(boxes, source) }

  last = boxes.last() else return []
  box_sources(boxes[..boxes.size - 1]) + last.sources
}

// How many of `sources` become `target` when they're attached.
spec fn count_becoming(sources: [Source], feeds: [Source], offset: Int, target: Source) -> Int {
  sources.count(source => becomes(source, feeds, offset, target))
}

proof fn renamed_list(
  sources: [Source],
  feeds: [Source],
  offset: Int,
  after: [Source],
  target: Source,
) {
  require all_become(sources, feeds, offset, after)
  claim after.count_of(target) == count_becoming(sources, feeds, offset, target)
}

// The wires that a source gains are those of the part's sources that become it.
proof fn renamed_boxes<Label: Equal + Copy + Owned, Type: Equal + Copy + Owned>(
  before: [PlacedBox<Label, Type>],
  part: [PlacedBox<Label, Type>],
  feeds: [Source],
  after: [PlacedBox<Label, Type>],
  target: Source,
) {
  require is_attached(before, part, feeds, after)
  claim wires_from(after, target)
    == wires_from(before, target) + count_becoming(box_sources(part), feeds, before.size, target)
  decreases part.size

  if part.size > 0 {
    renamed_boxes(before, part[..part.size - 1], feeds, after[..after.size - 1], target)
    renamed_list(
      part[part.size - 1].sources,
      feeds,
      before.size,
      after[after.size - 1].sources,
      target,
    )
  }
}

// How many of `sources` are inputs that `target` feeds.
spec fn count_fed(sources: [Source], feeds: [Source], target: Source) -> Int {
  sources.count(source => source is :input(port) and port < feeds.size and feeds[port] == target)
}

// If each input is used once, a source gains one wire for each input that it feeds.
proof fn fed_once(sources: [Source], feeds: [Source], target: Source) {
  require feeds.size <= 1 << 48
  require every source: Source {
    if source is :input(port) and port < feeds.size { sources.count_of(source) == 1 }
  }

  claim count_fed(sources, feeds, target) == feeds.count_of(target)
  decreases feeds.size

  if feeds.size > 0 {
    last = feeds.size - 1
    fed_once(sources, feeds[..last], target)
    prove count_fed(sources, feeds, target)
      == count_fed(sources, feeds[..last], target)
        + if feeds[last] == target { sources.count_of(Source.input(last)) } else { 0 }
  }
}

// An output of a new box gets the wires that left it in the part, and any that it feeds.
proof fn becoming_an_output(sources: [Source], feeds: [Source], offset: Int, to: BoxPort) {
  require 0 <= offset <= to.box
  claim count_becoming(sources, feeds, offset, :output(to))
    == count_fed(sources, feeds, :output(to))
      + sources.count_of(Source.output(BoxPort { box: to.box - offset, port: to.port }))
  decreases sources.size

  if sources.size > 0 {
    becoming_an_output(sources[..sources.size - 1], feeds, offset, to)
  }
}

// `ends` is where the part's outputs start once it's attached.
proof fn attaching_keeps_wires<Label: Equal + Copy + Owned, Type: Equal + Copy + Owned>(
  before: [PlacedBox<Label, Type>],
  part: Diagram<Label, Type>,
  feeds: [Source],
  after: [PlacedBox<Label, Type>],
  ends: [Source],
  target: Source,
) {
  require feeds.size == part.inputs.size
  require is_attached(before, part.boxes, feeds, after),
    all_become(part.sources, feeds, before.size, ends)
  claim wires_from(after, target) + ends.count_of(target) - wires_from(before, target)
    == feeds.count_of(target)
      + Int(is_source(0, after, target) and not is_source(0, before, target))

  all = box_sources(part.boxes) + part.sources
  renamed_boxes(before, part.boxes, feeds, after, target)
  renamed_list(part.sources, feeds, before.size, ends, target)
  prove wires_from(after, target) + ends.count_of(target) - wires_from(before, target)
    == count_becoming(all, feeds, before.size, target)
  fed_once(all, feeds, target)
  if target is :output(to) and to.box >= before.size {
    becoming_an_output(all, feeds, before.size, to)
  }
}

// `after` is what `moved` makes of `source`.
spec fn moves(source: Source, made: [List<Source>], after: Source) -> Bool {
  match source {
    :input(_) => source == after
    :output(_) => is_made(source, made, after)
  }
}

// `source` is an old box's output, whose wire now starts at `after`.
spec fn is_made(source: Source, made: [List<Source>], after: Source) -> Bool {
  source is :output(from)
    and from.box < made.size
    and from.port < made[from.box].size
    and made[from.box][from.port] == after
}

spec fn all_move(sources: [Source], made: [List<Source>], after: [Source]) -> Bool {
  after.size == sources.size and every port, source in sources { moves(source, made, after[port]) }
}

spec fn count_made(sources: [Source], made: [List<Source>], target: Source) -> Int {
  sources.count(source => is_made(source, made, target))
}

spec fn count_in(lists: [List<Source>], target: Source) -> Int {
  lists.sum(list => list.count_of(target))
}

proof fn moved_list(sources: [Source], made: [List<Source>], after: [Source], target: Source) {
  require all_move(sources, made, after)
  claim after.count_of(target)
    == count_made(sources, made, target)
      + if target is :input(_) { sources.count_of(target) } else { 0 }
  decreases sources.size

  if sources.size > 0 {
    moved_list(sources[..sources.size - 1], made, after[..after.size - 1], target)
  }
}

// Counts the new sources in `fed` by the old sources that moved to them.
proof fn moved_boxes<Label: Equal + Copy + Owned, Type: Equal + Copy + Owned>(
  boxes: [PlacedBox<Label, Type>],
  made: [List<Source>],
  fed: [List<Source>],
  target: Source,
) {
  require fed.size == boxes.size, every at, box in boxes { all_move(box.sources, made, fed[at]) }
  claim count_in(fed, target)
    == count_made(box_sources(boxes), made, target)
      + if target is :input(_) { wires_from(boxes, target) } else { 0 }
  decreases boxes.size

  if boxes.size > 0 {
    last = boxes.size - 1
    moved_boxes(boxes[..last], made, fed[..last], target)
    moved_list(boxes[last].sources, made, fed[last], target)
  }
}

// The part of `count_made` that comes from one old box, whose outputs moved to `ends`.
spec fn count_made_by(sources: [Source], box: Int, ends: [Source], target: Source) -> Int {
  sources.count(
    source => source is :output(from)
      and from.box == box
      and from.port < ends.size
      and ends[from.port] == target
  )
}

proof fn made_once_by(sources: [Source], box: Size, ends: [Source], target: Source) {
  require ends.size <= 1 << 48
  require every source: Source {
    if source is :output(from) and from.box == box and from.port < ends.size {
      sources.count_of(source) == 1
    }
  }

  claim count_made_by(sources, box, ends, target) == ends.count_of(target)
  decreases ends.size

  if ends.size > 0 {
    port = ends.size - 1
    made_once_by(sources, box, ends[..port], target)
    prove count_made_by(sources, box, ends, target)
      == count_made_by(sources, box, ends[..port], target)
        + if ends[port] == target {
          sources.count_of(Source.output(BoxPort { box, port }))
        } else {
          0
        }
  }
}

// If each old output is used once, a source gains one wire for each time that it's in `made`.
proof fn made_once(sources: [Source], made: [List<Source>], target: Source) {
  require made.size <= 1 << 48, every ends in made { ends.size <= 1 << 48 }
  require every source: Source {
    if source is :output(from) and from.box < made.size and from.port < made[from.box].size {
      sources.count_of(source) == 1
    }
  }

  claim count_made(sources, made, target) == count_in(made, target)
  decreases made.size

  if made.size > 0 {
    box = made.size - 1
    made_once(sources, made[..box], target)
    made_once_by(sources, box, made[box], target)
  }
}

// `fed` has the new sources of each old box's inputs, `made` those of its outputs, and `ends` those
// of the diagram's outputs.
proof fn moving_keeps_wires<Label: Equal + Copy + Owned, Type: Equal + Copy + Owned>(
  diagram: Diagram<Label, Type>,
  made: [List<Source>],
  fed: [List<Source>],
  ends: [Source],
  target: Source,
) {
  require made.size == diagram.boxes.size, fed.size == diagram.boxes.size
  require every at, box in diagram.boxes {
    made[at].size == box.outputs.size and all_move(box.sources, made, fed[at])
  }

  require all_move(diagram.sources, made, ends)
  claim count_in(fed, target) + ends.count_of(target)
    == count_in(made, target) + Int(target is :input(port) and port < diagram.inputs.size)

  all = box_sources(diagram.boxes) + diagram.sources
  moved_boxes(diagram.boxes, made, fed, target)
  moved_list(diagram.sources, made, ends, target)
  made_once(all, made, target)
}

// `ends` says where the wires that left the old box at `at` now start.
spec fn Substitution.reroutes_outputs(self, at: Size, ends: [Source]) -> Bool {
  every port, end in ends {
    port < 1 << 48 and @reroutes(:output(BoxPort { box: at, port }), end)
  }
}

proof fn flattened_by_stage(lists: [List<Size>], stages: [Size], count: Int) {
  spec order = lists[..count].flat_map(list => list)

  require lists_by_stage(lists, stages), 0 <= count <= lists.size

  claim is_by_stage(order, stages)
  claim every at in order { stages[at] < count }
  claim every at, stage in stages {
    if stage < count { order.has(at) }
  }

  decreases count

  if count > 0 { flattened_by_stage(lists, stages, count - 1) }
}

// No two destinations share a source.
internal proof fn Diagram.has_no_shared_sources(self) {
  claim every a in 0..@boxes.size + 1 {
    every b in 0..@boxes.size + 1 {
      every a_port, source in @sources_at(a) {
        every b_port, other in @sources_at(b) {
          if source == other { a == b and a_port == b_port }
        }
      }
    }
  }
}

internal proof fn Diagram.has_a_destination(self, source: Source) {
  require is_source(@inputs.size, @boxes, source)
  claim any node in 0..@boxes.size + 1 { @sources_at(node).has(source) }
}
