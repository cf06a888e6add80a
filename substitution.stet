// What a diagram is once some of its boxes have been replaced. None of this is compiled.

part of wiring

// `part` goes in place of each of `boxes` that's chosen.
spec data Substitution<Label: Equal + Copy + Owned, Type: Equal + Copy + Owned> {
  boxes: List<PlacedBox<Label, Type>>,
  is_chosen: List<Bool>,
  part: Diagram<Label, Type>,
}

// `after` has this diagram's ports. It has its boxes in the same order, with those of `part` in
// place of each chosen one, and every wire is rerouted.
spec fn Diagram.is_replaced(
  self,
  is_chosen: [Bool],
  part: Diagram<Label, Type>,
  after: Diagram<Label, Type>,
) -> Bool {
  change = Substitution { boxes: @boxes, is_chosen, part }
  is_chosen.size == @boxes.size
    and identical(after.inputs, @inputs)
    and identical(after.outputs, @outputs)
    and after.boxes.size == change.position(@boxes.size)
    and change.reroutes_all(@sources, after.sources)
    and every at in 0..@boxes.size { change.has_placed(at, after.boxes) }
}

spec fn Substitution.chooses(self, at: Int) -> Bool { @is_chosen.get(at) == true }

// How many new boxes stand for the old ones before `at`.
spec fn Substitution.position(self, at: Int) -> Int {
  claim result >= 0
  decreases at

  if at <= 0 { return 0 }
  @position(at - 1) + if @chooses(at - 1) { @part.boxes.size } else { 1 }
}

// What stands for the old box at `at` is in its place among `after`.
spec fn Substitution.has_placed(self, at: Int, after: [PlacedBox<Label, Type>]) -> Bool {
  require 0 <= at < @boxes.size

  first = @position(at)
  if not @chooses(at) {
    return first < after.size
      and after[first].is_declared_as(@boxes[at])
      and @reroutes_all(@boxes[at].sources, after[first].sources)
  }

  first + @part.boxes.size <= after.size and every inner, box in @part.boxes {
    placed = after[first + inner]
    placed.is_declared_as(box)
      and placed.sources.size == box.sources.size
      and every port, source in box.sources { @reroutes_inside(at, source, placed.sources[port]) }
  }
}

spec fn Substitution.reroutes_all(self, sources: [Source], after: [Source]) -> Bool {
  after.size == sources.size and every port, source in sources { @reroutes(source, after[port]) }
}

// The wire that started at `source` now starts at `after`. One that left a chosen box starts where
// the wire to that output of the part does.
spec fn Substitution.reroutes(self, source: Source, after: Source) -> Bool {
  decreases (rank(source), 0)

  match source {
    :input(_) => after == source
    :output(from) if @chooses(from.box) =>
      @part.sources.get(from.port) is some(inner) and @reroutes_inside(from.box, inner, after)
    :output(from) => after is :output(to) and to.box == @position(from.box) and to.port == from.port
  }
}

// The same, for a source of the part that replaces box `at`. A wire from one of the part's inputs
// carries on the one that reached that input of the box.
spec fn Substitution.reroutes_inside(self, at: Int, source: Source, after: Source) -> Bool {
  decreases (at, 1)

  match source {
    :input(port) => 0 <= at < @boxes.size
      and @boxes[at].sources.get(port) is some(outer)
      and rank(outer) <= at
      and @reroutes(outer, after)
    :output(from) =>
      after is :output(to) and to.box == @position(at) + from.box and to.port == from.port
  }
}
