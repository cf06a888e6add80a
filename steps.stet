// Pairs the steps of two flows. This is the only part of comparing them that looks at labels.
//
// The search may try a pair many times, and a label may hold a diagram, so the steps are sorted
// into classes first, and the search compares those. A class is named by the first of our steps in
// it.

import ./fingerprints { Both, fingerprints_of }
import ./flow_search { Mark, Marked }
import ./net { Net }
import ./wiring { PlacedBox }

pub data Steps<Label: Equal + Copy + Owned, Type: Equal + Copy + Owned> {
  boxes: [PlacedBox<Label, Type>],
  net: read Net,
}

fn Steps.count(self) -> Size { @net.positions.size }

fn Steps.is_like(self, step: Size, other: Steps<Label, Type>, other_step: Size) -> Bool {
  @boxes[@net.positions[step]].is_like(other.boxes[other.net.positions[other_step]])
}

// The partner of each of our nodes, or none if they can't all be paired.
pub fn find_partners<Label: Equal + Copy + Owned, Type: Equal + Copy + Owned>(
  ours: Steps<Label, Type>,
  theirs: Steps<Label, Type>,
) -> List<Size>? {
  require ours.count() == theirs.count()

  classes = try classes_of(ours, theirs)

  // These fingerprints cover the labels around each node too.
  fingerprints = fingerprints_of(ours.net, theirs.net, classes)
  partners = try flow_search.find_partners(
    marked(ours.net, classes.ours, fingerprints.ours),
    marked(theirs.net, classes.theirs, fingerprints.theirs),
  )

  // If `==` isn't transitive, two steps of one class may differ. The first step of a class has
  // already been compared with its partner, and no other has.
  for step in 0..ours.count() {
    if classes.ours[step] != step and not ours.is_like(step, theirs, partners[step]) { return none }
  }

  partners
}

// The class of each node, or none if one of their steps is like none of ours. The borders have a
// class to themselves.
//
// Labels can't be sorted or hashed, so a step is compared with each class that's wired as it is. If
// every step leads to an output, no two are wired alike.
fn classes_of<Label: Equal + Copy + Owned, Type: Equal + Copy + Owned>(
  ours: Steps<Label, Type>,
  theirs: Steps<Label, Type>,
) -> Both<Size>? {
  no_seeds = List.filled(ours.net.nodes.size, Size(0))
  shapes = fingerprints_of(ours.net, theirs.net, Both { ours: no_seeds, theirs: no_seeds })

  var firsts = Map<u64, List<Size>>(), our_classes = List<Size>(), their_classes = List<Size>()
  for step in 0..ours.count() {
    edit similar = firsts.get_or_insert(shapes.ours[step], [])
    class = similar.first_where(first => ours.is_like(first, ours, step)) else step
    if class == step { similar.push(step) }
    our_classes.push(class)
  }

  for step in 0..theirs.count() {
    similar = try firsts.get(shapes.theirs[step])
    their_classes.push(try similar.first_where(first => ours.is_like(first, theirs, step)))
  }

  our_classes.push(ours.count())
  their_classes.push(ours.count())
  Both { ours: our_classes, theirs: their_classes }
}

fn marked(net: Net, classes: [Size], fingerprints: [u64]) -> Marked {
  marks = List.filled_by(classes.size, node => Mark {
    class: classes[node],
    fingerprint: fingerprints[node],
  })

  Marked { net, marks }
}
