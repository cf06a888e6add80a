// Why `attach` leaves each source with one destination. None of this is compiled.
//
// It renames the sources of a diagram. Each of those had one destination, so a new source gets as
// many destinations as there are old sources that were renamed to it.

part of wiring

// How many of `sources` become `target` when they're attached.
spec fn count_becoming(sources: [Source], feeds: [Source], offset: Int, target: Source) -> Int {
  sources.count(source => becomes(source, feeds, offset, target))
}

proof fn renamed_list(
  sources: [Source],
  feeds: [Source],
  offset: Int,
  after: [Source],
  target: Source,
) {
  require all_become(sources, feeds, offset, after)
  claim after.count_of(target) == count_becoming(sources, feeds, offset, target)
}

// The wires that a source gains are those of the part's sources that become it.
proof fn renamed_boxes<Label: Equal + Copy + Owned, Type: Equal + Copy + Owned>(
  before: [PlacedBox<Label, Type>],
  part: [PlacedBox<Label, Type>],
  feeds: [Source],
  after: [PlacedBox<Label, Type>],
  target: Source,
) {
  require is_attached(before, part, feeds, after)
  claim wires_from(after, target)
    == wires_from(before, target) + count_becoming(box_sources(part), feeds, before.size, target)
  decreases part.size

  if part.size > 0 {
    renamed_boxes(before, part[..part.size - 1], feeds, after[..after.size - 1], target)
    renamed_list(
      part[part.size - 1].sources,
      feeds,
      before.size,
      after[after.size - 1].sources,
      target,
    )
  }
}

// How many of `sources` are inputs that `target` feeds.
spec fn count_fed(sources: [Source], feeds: [Source], target: Source) -> Int {
  sources.count(source => source is :input(port) and port < feeds.size and feeds[port] == target)
}

// If each input is used once, a source gains one wire for each input that it feeds.
proof fn fed_once(sources: [Source], feeds: [Source], target: Source) {
  require feeds.size <= 1 << 48
  require every source: Source {
    if source is :input(port) and port < feeds.size { sources.count_of(source) == 1 }
  }

  claim count_fed(sources, feeds, target) == feeds.count_of(target)
  decreases feeds.size

  if feeds.size > 0 {
    last = feeds.size - 1
    fed_once(sources, feeds[..last], target)
    prove count_fed(sources, feeds, target)
      == count_fed(sources, feeds[..last], target)
        + if feeds[last] == target { sources.count_of(Source.input(last)) } else { 0 }
  }
}

// An output of a new box gets the wires that left it in the part, and any that it feeds.
proof fn becoming_an_output(sources: [Source], feeds: [Source], offset: Int, to: BoxPort) {
  require 0 <= offset <= to.box
  claim count_becoming(sources, feeds, offset, :output(to))
    == count_fed(sources, feeds, :output(to))
      + sources.count_of(Source.output(BoxPort { box: to.box - offset, port: to.port }))
  decreases sources.size

  if sources.size > 0 {
    becoming_an_output(sources[..sources.size - 1], feeds, offset, to)
  }
}

// `ends` is where the part's outputs start once it's attached.
proof fn attaching_keeps_wires<Label: Equal + Copy + Owned, Type: Equal + Copy + Owned>(
  before: [PlacedBox<Label, Type>],
  part: Diagram<Label, Type>,
  feeds: [Source],
  after: [PlacedBox<Label, Type>],
  ends: [Source],
  target: Source,
) {
  require feeds.size == part.inputs.size
  require is_attached(before, part.boxes, feeds, after),
    all_become(part.sources, feeds, before.size, ends)
  claim wires_from(after, target) + ends.count_of(target) - wires_from(before, target)
    == feeds.count_of(target)
      + Int(is_source(0, after, target) and not is_source(0, before, target))

  all = box_sources(part.boxes) + part.sources
  renamed_boxes(before, part.boxes, feeds, after, target)
  renamed_list(part.sources, feeds, before.size, ends, target)
  prove wires_from(after, target) + ends.count_of(target) - wires_from(before, target)
    == count_becoming(all, feeds, before.size, target)
  fed_once(all, feeds, target)
  if target is :output(to) and to.box >= before.size {
    becoming_an_output(all, feeds, before.size, to)
  }
}
