// Pairs the steps of two flows. They're tried in the order that they're listed. If that fails,
// they're sorted into classes, a search pairs them by class, and its answer is confirmed.
//
// A label may hold a diagram, so no two steps may be compared twice. Each phase meets a pair at
// most once, and they meet these pairs:
// - Trying in order meets each of our steps with the one in its place.
// - Sorting ours meets the first of a class with another of ours, which no other phase does.
// - Sorting theirs meets the first of a class with one of theirs.
// - Confirming meets each of ours that isn't the first of its class with its partner.
// Only the last two can repeat a pair, and only one that was tried in order. So they have to ask
// `Comparer.recall_or_compare`, and the first two can use `Steps.is_like`.
//
// As in equality/pairing.stet, a function that compares boxes mustn't owe a `proved require` or a
// type's claim.

import ./classes { always_form_classes, classes_of, confirm_partners }
import ./comparer { Comparer }
import ./fingerprints { Both, fingerprints_of }
import ./marks { Marked }
import ./net { Net }
import ./search
import ./steps { Steps }

// The partner of each of our nodes, or none if they can't all be paired.
pub fn pair_steps<Label: Equal + Copy + Owned, Type: Equal + Copy + Owned>(
  ours: Steps<Label, Type>,
  theirs: Steps<Label, Type>,
) -> List<Size>? {
  require ours.count() == theirs.count()
  claim never panics
  claim terminates
  claim if result is some(partners) { ours.renumbers_to(theirs, partners) }
  claim every partners: List<Size> {
    if ours.renumbers_to(theirs, partners) { result is not none }
  } by {
    // Only never missing a match needs a law of `==`.
    always_form_classes(ours, theirs)
  }

  comparer = Comparer.try_in_order(ours, theirs)
  if comparer.pairs_in_order() { return List.filled_by(ours.count() + 1, node => Size(node)) }

  classes = try classes_of(comparer)
  partners = try search_by_class(ours.net, theirs.net, classes)
  if not confirm_partners(comparer, classes, partners) { return none }
  partners
}

// Pairs each node with one of its class, without looking at a label.
fn search_by_class(ours: Net, theirs: Net, classes: Both<Size>) -> List<Size>? {
  require classes.ours.size == ours.nodes.size == theirs.nodes.size == classes.theirs.size
  claim never panics
  claim terminates
  claim if result is some(partners) {
    ours.renumbers_to(theirs, partners) and classes.are_shared_by(partners)
  }

  claim every partners: List<Size> {
    if ours.renumbers_to(theirs, partners) and classes.are_shared_by(partners) {
      result is not none
    }
  }

  // These fingerprints cover the labels around each node too.
  fingerprints = fingerprints_of(ours, theirs, classes)
  search.pair_nodes(
    Marked.of(ours, classes.ours, fingerprints.ours),
    Marked.of(theirs, classes.theirs, fingerprints.theirs),
  )
}
