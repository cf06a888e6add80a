// Why the same flow gives the same outputs. None of this is compiled.

part of wiring

// The values in one evaluation of a diagram: those put in, and those that came out of each box.
internal spec data Outcome { flow: Diagram<Text, Int>, inputs: List<Int>, made: List<List<Int>> }

internal spec fn Outcome.value(self, source: Source) -> Int? {
  match source {
    :input(port) => @inputs.get(port)
    :output(from) => (try @made.get(from.box)).get(from.port)
  }
}

// The wires from `ours` bring the values that those from `theirs` do in `other`.
spec fn Outcome.brings_as(self, ours: [Source], other: Outcome, theirs: [Source]) -> Bool {
  ours.size == theirs.size
    and every port, source in ours { @value(source) == other.value(theirs[port]) }
}

internal spec fn Outcome.has_outputs_of(self, other: Outcome) -> Bool {
  @brings_as(@flow.sources, other, other.flow.sources)
}

// Each copy gave out its value twice.
internal spec fn Outcome.has_true_copies(self) -> Bool {
  @made.size == @flow.boxes.size and every at, box in @flow.boxes {
    if box.kind is :duplicate {
      @value(box.sources[0]) is some(value) and @made[at] == [value, value]
    }
  }
}

// As with a function that has no effects, alike steps that got the same values made the same.
internal spec fn Outcome.has_same_function(self, other: Outcome) -> Bool {
  every i, ours in @flow.boxes {
    every j, theirs in other.flow.boxes {
      if ours.is_step()
          and ours.is_like(theirs)
          and @brings_as(ours.sources, other, theirs.sources) {
        @made.get(i) == other.made.get(j)
      }
    }
  }
}

internal proof fn Outcome.copies_keep_values(self, source: Source) {
  require @has_true_copies(), is_source(@flow.inputs.size, @flow.boxes, source)
  claim @value(source) == @value(@flow.origin(source))
  decreases rank(source)

  if source is :output(from) and @flow.boxes[from.box].kind is :duplicate {
    @copies_keep_values(@flow.boxes[from.box].sources[0])
  }
}

// The wires to a box or the border bring what its partner's do, and so it makes the same.
internal proof fn Outcome.partners_agree(self, other: Outcome, matching: [Size?], count: Int) {
  spec partner = if count < matching.size { matching[count] } else { other.flow.boxes.size }

  require @flow.pairs_steps_with(other.flow, matching), 0 <= count <= matching.size
  require @inputs == other.inputs,
    @has_true_copies(),
    other.has_true_copies(),
    @has_same_function(other)

  claim every at in 0..count {
    if matching[at] is some(paired) { @made[at] == other.made[paired] }
  }

  claim if partner is some(node) {
    @brings_as(@flow.sources_at(count), other, other.flow.sources_at(node))
  }

  decreases count

  if count > 0 { @partners_agree(other, matching, count - 1) }
  if partner is some(node) {
    (ours, theirs) = (@flow.sources_at(count), other.flow.sources_at(node))
    prove @flow.same_origins(ours, other.flow, theirs, matching)
    prove every port, source in ours { @value(source) == other.value(theirs[port]) } by {
      @copies_keep_values(source)
      other.copies_keep_values(theirs[port])
    }
  }
}
