// Why replacing boxes in a chain or a stack is the same as replacing them in its two halves. None
// of this is compiled.

part of wiring

// `whole` makes the changes of `first`, and then those of `next`, whose inputs are wired to
// `feeds`.
spec data Join<Label: Equal + Copy + Owned, Type: Equal + Copy + Owned> {
  whole: Substitution<Label, Type>,
  first: Substitution<Label, Type>,
  next: Substitution<Label, Type>,
  feeds: List<Source>,
}

spec fn Join.is_valid(self) -> Bool {
  is_attached(@first.boxes, @next.boxes, @feeds, @whole.boxes)
    and @first.is_chosen.size == @first.boxes.size
    and @whole.is_chosen == @first.is_chosen + @next.is_chosen
    and identical(@whole.part, @first.part)
    and identical(@whole.part, @next.part)
}

proof fn Join.positions_add_up(self) {
  require @is_valid()
  claim every at in 0..@first.boxes.size + 1 { @whole.position(at) == @first.position(at) }
  claim every at in 0..@next.boxes.size + 1 {
    @whole.position(@first.boxes.size + at)
      == @first.position(@first.boxes.size) + @next.position(at)
  }
}

proof fn Join.first_reroutes(self, source: Source, after: Source) {
  require @is_valid(), rank(source) <= @first.boxes.size
  require @first.reroutes(source, after)
  claim @whole.reroutes(source, after)
  decreases rank(source)

  if source is :output(from)
      and @first.chooses(from.box)
      and @first.part.sources[from.port] is :input(port) {
    @first_reroutes(@first.boxes[from.box].sources[port], after)
  }
}

// Rerouting a source and then attaching it comes to the same as attaching and then rerouting it.
proof fn Join.next_reroutes(
  self,
  new_feeds: [Source],
  source: Source,
  attached: Source,
  rerouted: Source,
  after: Source,
) {
  require @is_valid(), rank(source) <= @next.boxes.size
  require @whole.reroutes_all(@feeds, new_feeds),
    every feed in @feeds { rank(feed) <= @first.boxes.size }
  require becomes(source, @feeds, @first.boxes.size, attached), @next.reroutes(source, rerouted)
  require becomes(rerouted, new_feeds, @first.position(@first.boxes.size), after)
  claim @whole.reroutes(attached, after)
  decreases rank(source)

  if source is :output(from)
      and @next.chooses(from.box)
      and @next.part.sources[from.port] is :input(port) {
    @next_reroutes(
      new_feeds,
      @next.boxes[from.box].sources[port],
      @whole.boxes[@first.boxes.size + from.box].sources[port],
      rerouted,
      after,
    )
  }
}

proof fn Join.first_is_placed(
  self,
  at: Int,
  before: [PlacedBox<Label, Type>],
  after: [PlacedBox<Label, Type>],
) {
  require @is_valid(), 0 <= at < @first.boxes.size
  require every source in @first.boxes[at].sources { rank(source) <= at }
  require @first.has_placed(at, before),
    before.size <= after.size,
    every i, box in before { identical(after[i], box) }
  claim @whole.has_placed(at, after)

  start = @first.position(at)
  if @first.chooses(at) {
    prove every inner, box in @first.part.boxes {
      every port, source in box.sources {
        @whole.reroutes_inside(at, source, before[start + inner].sources[port])
      }
    } by {
      if source is :input(outer) {
        @first_reroutes(@first.boxes[at].sources[outer], before[start + inner].sources[port])
      }
    }
  }
}

proof fn Join.next_is_placed(
  self,
  new_feeds: [Source],
  at: Int,
  before: [PlacedBox<Label, Type>],
  part: [PlacedBox<Label, Type>],
  after: [PlacedBox<Label, Type>],
) {
  require @is_valid(), 0 <= at < @next.boxes.size
  require @whole.reroutes_all(@feeds, new_feeds),
    every feed in @feeds { rank(feed) <= @first.boxes.size }
  require every source in @next.boxes[at].sources { rank(source) <= at }
  require @next.has_placed(at, part),
    before.size == @first.position(@first.boxes.size),
    is_attached(before, part, new_feeds, after)
  claim @whole.has_placed(@first.boxes.size + at, after)

  @positions_add_up()
  start = @next.position(at)
  ours = @next.boxes[at].sources
  attached = @whole.boxes[@first.boxes.size + at].sources
  if @next.chooses(at) {
    prove every inner, box in @next.part.boxes {
      every port, source in box.sources {
        @whole.reroutes_inside(
          @first.boxes.size + at,
          source,
          after[before.size + start + inner].sources[port],
        )
      }
    } by {
      if source is :input(outer) {
        @next_reroutes(
          new_feeds,
          ours[outer],
          attached[outer],
          part[start + inner].sources[port],
          after[before.size + start + inner].sources[port],
        )
      }
    }
  } else {
    prove every port, source in attached {
      @whole.reroutes(source, after[before.size + start].sources[port])
    } by {
      @next_reroutes(
        new_feeds,
        ours[port],
        source,
        part[start].sources[port],
        after[before.size + start].sources[port],
      )
    }
  }
}

// A diagram before and after a substitution.
internal spec data Replaced<Label: Equal + Copy + Owned, Type: Equal + Copy + Owned> {
  before: Diagram<Label, Type>,
  is_chosen: List<Bool>,
  after: Diagram<Label, Type>,
}

spec fn Replaced.change(self, part: Diagram<Label, Type>) -> Substitution<Label, Type> {
  Substitution { boxes: @before.boxes, is_chosen: @is_chosen, part }
}

spec fn Replaced.is_by(self, part: Diagram<Label, Type>) -> Bool {
  @before.is_replaced(@is_chosen, part, @after)
}

// What chaining and stacking share: both attach the boxes of `next` after those of `first`.
proof fn Replaced.attaching_keeps_replaced(
  self,
  first: Replaced<Label, Type>,
  next: Replaced<Label, Type>,
  part: Diagram<Label, Type>,
  feeds: [Source],
  new_feeds: [Source],
  ends: [Source],
  new_ends: [Source],
) {
  spec change = @change(part)

  require first.is_by(part), next.is_by(part), @is_chosen == first.is_chosen + next.is_chosen
  require is_attached(first.before.boxes, next.before.boxes, feeds, @before.boxes)
  require is_attached(first.after.boxes, next.after.boxes, new_feeds, @after.boxes)
  require all_become(next.before.sources, feeds, first.before.boxes.size, ends)
  require all_become(next.after.sources, new_feeds, first.after.boxes.size, new_ends)
  require first.change(part).reroutes_all(feeds, new_feeds),
    every feed in feeds { rank(feed) <= first.before.boxes.size }

  claim @after.boxes.size == change.position(@before.boxes.size)
  claim every at in 0..@before.boxes.size { change.has_placed(at, @after.boxes) }
  claim change.reroutes_all(first.before.sources, first.after.sources),
    change.reroutes_all(ends, new_ends)

  join = Join { whole: change, first: first.change(part), next: next.change(part), feeds }
  join.positions_add_up()
  prove every port, feed in feeds { change.reroutes(feed, new_feeds[port]) } by {
    join.first_reroutes(feed, new_feeds[port])
  }

  prove every port, source in first.before.sources {
    change.reroutes(source, first.after.sources[port])
  } by {
    join.first_reroutes(source, first.after.sources[port])
  }

  prove every port, end in ends { change.reroutes(end, new_ends[port]) } by {
    join.next_reroutes(
      new_feeds,
      next.before.sources[port],
      end,
      next.after.sources[port],
      new_ends[port],
    )
  }

  prove every at in 0..@before.boxes.size { change.has_placed(at, @after.boxes) } by {
    if at < first.before.boxes.size {
      join.first_is_placed(at, first.after.boxes, @after.boxes)
    } else {
      join.next_is_placed(
        new_feeds,
        at - first.before.boxes.size,
        first.after.boxes,
        next.after.boxes,
        @after.boxes,
      )
    }
  }
}

proof fn Substitution.one_way_to_reroute(self, source: Source, a: Source, b: Source) {
  require @reroutes(source, a), @reroutes(source, b)
  claim a == b
  decreases rank(source)

  if source is :output(from) and @chooses(from.box) and @part.sources[from.port] is :input(port) {
    @one_way_to_reroute(@boxes[from.box].sources[port], a, b)
  }
}

proof fn Substitution.one_way_to_place(
  self,
  count: Int,
  a: [PlacedBox<Label, Type>],
  b: [PlacedBox<Label, Type>],
  new: Int,
) {
  require 0 <= count <= @boxes.size, 0 <= new < @position(count), new < a.size, new < b.size
  require every at in 0..count { @has_placed(at, a) and @has_placed(at, b) }
  claim identical(a[new], b[new])
  decreases count

  at = count - 1
  if new < @position(at) {
    @one_way_to_place(at, a, b, new)
  } else if @chooses(at) {
    prove every port, source in @part.boxes[new - @position(at)].sources {
      a[new].sources[port] == b[new].sources[port]
    } by {
      if source is :input(outer) {
        @one_way_to_reroute(@boxes[at].sources[outer], a[new].sources[port], b[new].sources[port])
      }
    }
  } else {
    prove every port, source in @boxes[at].sources {
      a[new].sources[port] == b[new].sources[port]
    } by {
      @one_way_to_reroute(source, a[new].sources[port], b[new].sources[port])
    }
  }
}

// `is_replaced` leaves nothing open.
internal proof fn Diagram.one_way_to_replace(
  self,
  is_chosen: [Bool],
  part: Diagram<Label, Type>,
  a: Diagram<Label, Type>,
  b: Diagram<Label, Type>,
) {
  require @is_replaced(is_chosen, part, a), @is_replaced(is_chosen, part, b)
  claim identical(a, b)

  change = Substitution { boxes: @boxes, is_chosen, part }
  prove every new, box in a.boxes { identical(box, b.boxes[new]) } by {
    change.one_way_to_place(@boxes.size, a.boxes, b.boxes, new)
  }

  prove every port, source in @sources { a.sources[port] == b.sources[port] } by {
    change.one_way_to_reroute(source, a.sources[port], b.sources[port])
  }
}

internal proof fn Diagram.none_replaced(self, is_chosen: [Bool], part: Diagram<Label, Type>) {
  require is_chosen.size == @boxes.size, every chosen in is_chosen { not chosen }
  claim @is_replaced(is_chosen, part, self)

  change = Substitution { boxes: @boxes, is_chosen, part }
  prove every at in 0..@boxes.size + 1 { change.position(at) == at }
}

internal proof fn Replaced.chain_replaced(
  self,
  first: Replaced<Label, Type>,
  next: Replaced<Label, Type>,
  part: Diagram<Label, Type>,
) {
  require first.is_by(part), next.is_by(part), @is_chosen == first.is_chosen + next.is_chosen
  require @before.is_chain_of(first.before, next.before),
    @after.is_chain_of(first.after, next.after)
  claim @is_by(part)

  @attaching_keeps_replaced(
    first, next, part, first.before.sources, first.after.sources, @before.sources, @after.sources,
  )
}

internal proof fn Replaced.stack_replaced(
  self,
  first: Replaced<Label, Type>,
  next: Replaced<Label, Type>,
  part: Diagram<Label, Type>,
) {
  require first.is_by(part), next.is_by(part), @is_chosen == first.is_chosen + next.is_chosen
  require @before.is_stack_of(first.before, next.before),
    @after.is_stack_of(first.after, next.after)
  claim @is_by(part)

  feeds = inputs_from(first.before.inputs.size, next.before.inputs.size)
  above = first.before.sources.size
  @attaching_keeps_replaced(
    first,
    next,
    part,
    feeds,
    feeds,
    @before.sources[above..],
    @after.sources[above..],
  )
}
