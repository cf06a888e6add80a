// Sorts the steps of two flows into classes of alike steps, so that the search, which may try a
// pair many times, never has to compare labels. A class is named by the first of our steps in it.

import ./comparer { Comparer }
import ./fingerprints { Both, fingerprints_of }
import ./steps { Steps }

part proofs/classes

// The class of each node, or none if one of their steps is like none of ours. The borders have a
// class to themselves.
//
// Labels can't be sorted or hashed, so a step is compared with each class that's wired as it is. If
// every step leads to an output, no two are wired alike.
pub fn classes_of<Label: Equal + Copy + Owned, Type: Equal + Copy + Owned>(
  comparer: Comparer<Label, Type>,
) -> Both<Size>? {
  spec is_ready = comparer.remembers_truly()

  require comparer.ours.count() == comparer.theirs.count()
  claim never panics
  claim terminates
  claim if is_ready and result is some(classes) {
    are_classes_of(comparer.ours, comparer.theirs, classes)
  }

  claim every partners: List<Size> {
    if is_ready
        and form_classes(comparer.ours, comparer.theirs)
        and comparer.ours.renumbers_to(comparer.theirs, partners) {
      result is some(classes) and classes.are_shared_by(partners)
    }
  }

  ours = comparer.ours
  theirs = comparer.theirs
  no_seeds = List.filled(ours.net.nodes.size, Size(0))
  shapes = fingerprints_of(ours.net, theirs.net, Both { ours: no_seeds, theirs: no_seeds })

  var firsts = Map<u64, List<Size>>(), our_classes = List<Size>(), their_classes = List<Size>()
  for step in 0..ours.count() {
    invariant our_classes.size == step, is_sorted_into(ours, our_classes, shapes.ours)
    invariant lists_firsts(firsts, our_classes, shapes.ours)

    // Both of these steps are ours, so they weren't tried in order.
    edit similar = firsts.get_or_insert(shapes.ours[step], [])
    class = similar.first_where(first => ours.is_like(first, ours, step)) else step
    if class == step { similar.push(step) }
    our_classes.push(class)
  }

  for step in 0..theirs.count() {
    invariant their_classes.size == step
    invariant every done, class in their_classes {
      (not is_ready or ours.is_like(class, theirs, done))
        and class < ours.count()
        and our_classes[class] == class
        and shapes.ours[class] == shapes.theirs[done]
    }

    // A partner is like the first step of the other's class.
    prove every partners: List<Size> {
      if form_classes(ours, theirs) and ours.renumbers_to(theirs, partners) {
        firsts.get(shapes.theirs[step]) is some(listed)
          and any first in listed { ours.is_like(first, theirs, step) }
      }
    } by {
      pigeonhole_in_range(partners, partner => partner, 0, partners.size)
      if partners.find(step) is some(own) { prove ours.is_like(our_classes[own], theirs, step) }
    }

    similar = try firsts.get(shapes.theirs[step])
    their_classes.push(try similar.first_where(first => comparer.recall_or_compare(first, step)))
  }

  our_classes.push(ours.count())
  their_classes.push(ours.count())
  Both { ours: our_classes, theirs: their_classes }
}

// Whether each of our steps is like its partner, which is in its class. If `==` isn't transitive,
// two steps of one class may differ. The first of a class was compared with its partner when that
// joined the class, so only the others are compared here.
pub fn confirm_partners<Label: Equal + Copy + Owned, Type: Equal + Copy + Owned>(
  comparer: Comparer<Label, Type>,
  classes: Both<Size>,
  partners: [Size],
) -> Bool {
  require classes.ours.size == partners.size == comparer.ours.count() + 1
  claim never panics
  claim terminates
  claim if comparer.remembers_truly() {
    result == every step in 0..comparer.ours.count() {
      classes.ours[step] == step or comparer.ours.is_like(step, comparer.theirs, partners[step])
    }
  }

  for step in 0..comparer.ours.count() {
    invariant if comparer.remembers_truly() {
      every done in 0..step {
        classes.ours[done] == done or comparer.ours.is_like(done, comparer.theirs, partners[done])
      }
    }

    is_first = classes.ours[step] == step
    if not is_first and not comparer.recall_or_compare(step, partners[step]) { return false }
  }

  true
}
