// Pairs the steps of two flows. This is the only part of comparing them that looks at labels.
//
// The steps are tried in the order that they're listed, and if that fails, there's a search. It may
// try a pair many times, and a label may hold a diagram, so the steps are sorted into classes
// first, and the search compares those. A class is named by the first of our steps in it.
//
// As in equality/pairing.stet, a function that compares boxes mustn't owe a `proved require` or a
// type's claim.

import ../wiring { PlacedBox }
import ./fingerprints { Both, fingerprints_of }
import ./marks { Marked }
import ./net { Net }
import ./search

part proofs/classes

pub data Steps<Label: Equal + Copy + Owned, Type: Equal + Copy + Owned> {
  boxes: [PlacedBox<Label, Type>],
  net: read Net,
} where net.positions.all(at => at < boxes.size)

fn Steps.count(self) -> Size { @net.positions.size }

// The border isn't a step, and is like none.
inline fn Steps.is_like(self, step: Size, other: Steps<Label, Type>, other_step: Size) -> Bool {
  step < @count()
    and other_step < other.count()
    and @boxes[@net.positions[step]].is_like(other.boxes[other.net.positions[other_step]])
}

// The same, without comparing again a pair that was tried in order. `in_order` has those answers.
inline fn Steps.is_still_like(
  self,
  step: Size,
  other: Steps<Label, Type>,
  other_step: Size,
  in_order: [Bool],
) -> Bool {
  if step == other_step and step < in_order.size {
    in_order[step]
  } else {
    @is_like(step, other, other_step)
  }
}

// The partners have the same origins, and are both borders or are alike.
pub spec fn Steps.renumbers_to(self, other: Steps<Label, Type>, partners: [Size]) -> Bool {
  @net.renumbers_to(other.net, partners)
    and partners[@count()] == other.count()
    and every step in 0..@count() { @is_like(step, other, partners[step]) }
}

// The partner of each of our nodes, or none if they can't all be paired.
pub fn pair_steps<Label: Equal + Copy + Owned, Type: Equal + Copy + Owned>(
  ours: Steps<Label, Type>,
  theirs: Steps<Label, Type>,
) -> List<Size>? {
  require ours.count() == theirs.count()
  claim never panics
  claim terminates
  claim if result is some(partners) { ours.renumbers_to(theirs, partners) }
  claim every partners: List<Size> {
    if ours.renumbers_to(theirs, partners) { result is not none }
  } by {
    // Only never missing a match needs a law of `==`.
    ours.always_form_classes(theirs)
  }

  var in_order = List<Bool>()
  if ours.net.nodes == theirs.net.nodes {
    in_order = compare_in_order(ours, theirs)
    if not in_order.has(false) { return List.filled_by(ours.count() + 1, node => Size(node)) }
  }

  classes = try classes_of(ours, theirs, in_order)

  // These fingerprints cover the labels around each node too.
  fingerprints = fingerprints_of(ours.net, theirs.net, classes)
  partners = try search.pair_nodes(
    Marked.of(ours.net, classes.ours, fingerprints.ours),
    Marked.of(theirs.net, classes.theirs, fingerprints.theirs),
  )

  // If `==` isn't transitive, two steps of one class may differ. The first step of a class has
  // already been compared with its partner, and no other has.
  for step in 0..ours.count() {
    invariant every done in 0..step { ours.is_like(done, theirs, partners[done]) }

    if classes.ours[step] != step
        and not ours.is_still_like(step, theirs, partners[step], in_order) {
      return none
    }
  }

  partners
}

// Whether each step is like the one in its place, up to the first that isn't.
fn compare_in_order<Label: Equal + Copy + Owned, Type: Equal + Copy + Owned>(
  ours: Steps<Label, Type>,
  theirs: Steps<Label, Type>,
) -> List<Bool> {
  claim never panics
  claim terminates
  claim ours.gives_answers(theirs, result), result.size == ours.count() or result.has(false)

  var answers = List<Bool>()
  for step in 0..ours.count() {
    invariant answers.size == step, ours.gives_answers(theirs, answers)

    answers.push(ours.is_like(step, theirs, step))
    if not answers[step] { break }
  }

  answers
}

// The class of each node, or none if one of their steps is like none of ours. The borders have a
// class to themselves.
//
// Labels can't be sorted or hashed, so a step is compared with each class that's wired as it is. If
// every step leads to an output, no two are wired alike.
fn classes_of<Label: Equal + Copy + Owned, Type: Equal + Copy + Owned>(
  ours: Steps<Label, Type>,
  theirs: Steps<Label, Type>,
  in_order: [Bool],
) -> Both<Size>? {
  spec is_ready = ours.gives_answers(theirs, in_order)

  require ours.count() == theirs.count()
  claim never panics
  claim terminates
  claim if is_ready and result is some(classes) { ours.has_classes(theirs, classes) }
  claim every partners: List<Size> {
    if is_ready and ours.form_classes(theirs) and ours.renumbers_to(theirs, partners) {
      result is some(classes) and classes.are_shared_by(partners)
    }
  }

  no_seeds = List.filled(ours.net.nodes.size, Size(0))
  shapes = fingerprints_of(ours.net, theirs.net, Both { ours: no_seeds, theirs: no_seeds })

  var firsts = Map<u64, List<Size>>(), our_classes = List<Size>(), their_classes = List<Size>()
  for step in 0..ours.count() {
    invariant our_classes.size == step, ours.is_sorted_into(our_classes, shapes.ours)
    invariant lists_firsts(firsts, our_classes, shapes.ours)

    edit similar = firsts.get_or_insert(shapes.ours[step], [])
    class = similar.first_where(first => ours.is_like(first, ours, step)) else step
    if class == step { similar.push(step) }
    our_classes.push(class)
  }

  for step in 0..theirs.count() {
    invariant their_classes.size == step
    invariant every done, class in their_classes {
      (not is_ready or ours.is_like(class, theirs, done))
        and class < ours.count()
        and our_classes[class] == class
        and shapes.ours[class] == shapes.theirs[done]
    }

    // A partner is like the first step of the other's class.
    prove every partners: List<Size> {
      if ours.form_classes(theirs) and ours.renumbers_to(theirs, partners) {
        firsts.get(shapes.theirs[step]) is some(listed)
          and any first in listed { ours.is_like(first, theirs, step) }
      }
    } by {
      pigeonhole_in_range(partners, partner => partner, 0, partners.size)
      if partners.find(step) is some(own) { prove ours.is_like(our_classes[own], theirs, step) }
    }

    similar = try firsts.get(shapes.theirs[step])
    their_classes.push(
      try similar.first_where(first => ours.is_still_like(first, theirs, step, in_order))
    )
  }

  our_classes.push(ours.count())
  their_classes.push(ours.count())
  Both { ours: our_classes, theirs: their_classes }
}
