// Compares our steps with theirs. It starts by trying each against the one in its place, and
// remembers those answers, so that no later phase compares those pairs again.

import ./steps { Steps }

pub type Comparer<Label: Equal + Copy + Owned, Type: Equal + Copy + Owned> {
  pub readonly ours: Steps<Label, Type>,
  pub readonly theirs: Steps<Label, Type>,
  in_order: InOrder,
}

// How far pairing the steps in the order that they're listed got. If the wiring rules that out, no
// steps are compared. Otherwise it stops at the first that's unlike the one in its place.
type InOrder = wired_differently | first_unlike(Size) | all_alike

pub fn Comparer.try_in_order(
  ours: Steps<Label, Type>,
  theirs: Steps<Label, Type>,
) -> Comparer<Label, Type> {
  claim never panics
  claim terminates
  claim identical(result.ours, ours), identical(result.theirs, theirs), result.remembers_truly()

  if ours.net.nodes != theirs.net.nodes {
    return Comparer { ours, theirs, in_order: :wired_differently }
  }

  for step in 0..ours.count() {
    invariant every done in 0..step { ours.is_like(done, theirs, done) }

    if not ours.is_like(step, theirs, step) {
      return Comparer { ours, theirs, in_order: :first_unlike(step) }
    }
  }

  Comparer { ours, theirs, in_order: :all_alike }
}

// Whether each step can be the partner of the one in its place.
pub fn Comparer.pairs_in_order(self) -> Bool { @in_order is :all_alike }

// Whether our step is like theirs. It only compares them if they weren't tried in order.
pub inline fn Comparer.recall_or_compare(self, our_step: Size, their_step: Size) -> Bool {
  if our_step == their_step and @recall(our_step) is some(are_alike) { return are_alike }
  @ours.is_like(our_step, @theirs, their_step)
}

// Whether a step was like the one in its place, or none if they haven't been compared.
inline fn Comparer.recall(self, step: Size) -> Bool? {
  match @in_order {
    :wired_differently => none
    :first_unlike(unlike) => if step <= unlike { step < unlike } else { none }
    :all_alike => step < @ours.count()
  }
}

// Each answer that it recalls is the one that comparing gives. This can't be the type's claim,
// since it depends on the labels' `==`.
pub spec fn Comparer.remembers_truly(self) -> Bool {
  match @in_order {
    :wired_differently => true
    :first_unlike(unlike) => not @ours.is_like(unlike, @theirs, unlike)
      and every step in 0..unlike { @ours.is_like(step, @theirs, step) }
    :all_alike => @ours.net.nodes == @theirs.net.nodes
      and every step in 0..@ours.count() { @ours.is_like(step, @theirs, step) }
  }
}
