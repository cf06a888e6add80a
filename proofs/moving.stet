// Why replacing boxes, which moves their wires, leaves each source with one destination. None of
// this is compiled.
//
// As in attaching.stet, a new source gets a destination for each old source that was moved to it.

part of wiring

// `after` is what `moved` makes of `source`.
spec fn moves(source: Source, made: [List<Source>], after: Source) -> Bool {
  match source {
    :input(_) => source == after
    :output(_) => is_made(source, made, after)
  }
}

// `source` is an old box's output, whose wire now starts at `after`.
spec fn is_made(source: Source, made: [List<Source>], after: Source) -> Bool {
  source is :output(from)
    and from.box < made.size
    and from.port < made[from.box].size
    and made[from.box][from.port] == after
}

spec fn all_move(sources: [Source], made: [List<Source>], after: [Source]) -> Bool {
  after.size == sources.size and every port, source in sources { moves(source, made, after[port]) }
}

spec fn count_made(sources: [Source], made: [List<Source>], target: Source) -> Int {
  sources.count(source => is_made(source, made, target))
}

spec fn count_in(lists: [List<Source>], target: Source) -> Int {
  lists.sum(list => list.count_of(target))
}

proof fn moved_list(sources: [Source], made: [List<Source>], after: [Source], target: Source) {
  require all_move(sources, made, after)
  claim after.count_of(target)
    == count_made(sources, made, target)
      + if target is :input(_) { sources.count_of(target) } else { 0 }
  decreases sources.size

  if sources.size > 0 {
    moved_list(sources[..sources.size - 1], made, after[..after.size - 1], target)
  }
}

// Counts the new sources in `fed` by the old sources that moved to them.
proof fn moved_boxes<Label: Equal + Copy + Owned, Type: Equal + Copy + Owned>(
  boxes: [PlacedBox<Label, Type>],
  made: [List<Source>],
  fed: [List<Source>],
  target: Source,
) {
  require fed.size == boxes.size, every at, box in boxes { all_move(box.sources, made, fed[at]) }
  claim count_in(fed, target)
    == count_made(box_sources(boxes), made, target)
      + if target is :input(_) { wires_from(boxes, target) } else { 0 }
  decreases boxes.size

  if boxes.size > 0 {
    last = boxes.size - 1
    moved_boxes(boxes[..last], made, fed[..last], target)
    moved_list(boxes[last].sources, made, fed[last], target)
  }
}

// The part of `count_made` that comes from one old box, whose outputs moved to `ends`.
spec fn count_made_by(sources: [Source], box: Int, ends: [Source], target: Source) -> Int {
  sources.count(
    source => source is :output(from)
      and from.box == box
      and from.port < ends.size
      and ends[from.port] == target
  )
}

proof fn made_once_by(sources: [Source], box: Size, ends: [Source], target: Source) {
  require ends.size <= 1 << 48
  require every source: Source {
    if source is :output(from) and from.box == box and from.port < ends.size {
      sources.count_of(source) == 1
    }
  }

  claim count_made_by(sources, box, ends, target) == ends.count_of(target)
  decreases ends.size

  if ends.size > 0 {
    port = ends.size - 1
    made_once_by(sources, box, ends[..port], target)
    prove count_made_by(sources, box, ends, target)
      == count_made_by(sources, box, ends[..port], target)
        + if ends[port] == target {
          sources.count_of(Source.output(BoxPort { box, port }))
        } else {
          0
        }
  }
}

// If each old output is used once, a source gains one wire for each time that it's in `made`.
proof fn made_once(sources: [Source], made: [List<Source>], target: Source) {
  require made.size <= 1 << 48, every ends in made { ends.size <= 1 << 48 }
  require every source: Source {
    if source is :output(from) and from.box < made.size and from.port < made[from.box].size {
      sources.count_of(source) == 1
    }
  }

  claim count_made(sources, made, target) == count_in(made, target)
  decreases made.size

  if made.size > 0 {
    box = made.size - 1
    made_once(sources, made[..box], target)
    made_once_by(sources, box, made[box], target)
  }
}

// `fed` has the new sources of each old box's inputs, `made` those of its outputs, and `ends` those
// of the diagram's outputs.
proof fn moving_keeps_wires<Label: Equal + Copy + Owned, Type: Equal + Copy + Owned>(
  diagram: Diagram<Label, Type>,
  made: [List<Source>],
  fed: [List<Source>],
  ends: [Source],
  target: Source,
) {
  require made.size == diagram.boxes.size, fed.size == diagram.boxes.size
  require every at, box in diagram.boxes {
    made[at].size == box.outputs.size and all_move(box.sources, made, fed[at])
  }

  require all_move(diagram.sources, made, ends)
  claim count_in(fed, target) + ends.count_of(target)
    == count_in(made, target) + Int(target is :input(port) and port < diagram.inputs.size)

  all = box_sources(diagram.boxes) + diagram.sources
  moved_boxes(diagram.boxes, made, fed, target)
  moved_list(diagram.sources, made, ends, target)
  made_once(all, made, target)
}

// `ends` says where the wires that left the old box at `at` now start.
spec fn Substitution.reroutes_outputs(self, at: Size, ends: [Source]) -> Bool {
  every port, end in ends {
    port < 1 << 48 and @reroutes(:output(BoxPort { box: at, port }), end)
  }
}
