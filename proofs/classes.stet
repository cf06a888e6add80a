// How a node's class stands for the way that its box was declared. None of this is compiled.
//
// Alike boxes only form classes if the `==` of labels and types is symmetric and transitive, which
// the prover can't always show. An importer that has any claim proves the search's steps for its
// own types, so only the claims of `find_partners` may need there to be classes.

part of search

// A box's class is the position of the first box of `ours` that's like it, or else `unknown`. Each
// diagram has its own `unknown`, so a box that's like none of ours matches nothing.
spec fn class_of<Label: Equal + Copy + Owned, Type: Equal + Copy + Owned>(
  box: PlacedBox<Label, Type>,
  ours: Diagram<Label, Type>,
  unknown: Int,
) -> Int {
  ours.boxes().find_where(other => other.is_like(box)) else unknown
}

// One of our boxes is like one of theirs exactly when they have the same class.
spec fn form_classes<Label: Equal + Copy + Owned, Type: Equal + Copy + Owned>(
  ours: Diagram<Label, Type>,
  theirs: Diagram<Label, Type>,
) -> Bool {
  every box in ours.boxes() {
    every other in theirs.boxes() {
      box.is_like(other) == (class_of(box, ours, -2) == class_of(other, ours, -3))
    }
  }
}

// This is the one place where the search needs any law of `==`.
proof fn alike_boxes_form_classes<Label: Equal + Copy + Owned, Type: Equal + Copy + Owned>(
  ours: Diagram<Label, Type>,
  theirs: Diagram<Label, Type>,
) {
  claim form_classes(ours, theirs)
}

// The class of each box and then the border. If the boxes don't form classes, all have the same.
spec fn node_classes<Label: Equal + Copy + Owned, Type: Equal + Copy + Owned>(
  diagram: Diagram<Label, Type>,
  ours: Diagram<Label, Type>,
  unknown: Int,
  has_classes: Bool,
) -> [Int] {
  diagram.boxes().map(box => if has_classes { class_of(box, ours, unknown) } else { 0 }) + [-1]
}

// Boxes that are alike have nodes that are alike. If there are classes, no other boxes do.
spec fn stand_for<Label: Equal + Copy + Owned, Type: Equal + Copy + Owned>(
  our_nodes: [Node],
  their_nodes: [Node],
  ours: [PlacedBox<Label, Type>],
  theirs: [PlacedBox<Label, Type>],
  has_classes: Bool,
) -> Bool {
  ours.size <= our_nodes.size and theirs.size <= their_nodes.size and every a, box in ours {
    every b, other in theirs {
      if box.is_like(other) {
        our_nodes[a].is_like(their_nodes[b])
      } else {
        not (has_classes and our_nodes[a].is_like(their_nodes[b]))
      }
    }
  }
}

proof fn classes_are_right<Label: Equal + Copy + Owned, Type: Equal + Copy + Owned>(
  ours: Diagram<Label, Type>,
  theirs: Diagram<Label, Type>,
  our_nodes: [Node],
  their_nodes: [Node],
) {
  spec has_classes = form_classes(ours, theirs)

  require draws(our_nodes, ours), draws(their_nodes, theirs)
  require every at, node in our_nodes {
    node.class == node_classes(ours, ours, -2, has_classes)[at]
  }

  require every at, node in their_nodes {
    node.class == node_classes(theirs, ours, -3, has_classes)[at]
  }

  claim stand_for(our_nodes, their_nodes, ours.boxes(), theirs.boxes(), has_classes)
  claim if ours.inputs().size == theirs.inputs().size
      and ours.outputs().size == theirs.outputs().size {
    our_nodes[ours.boxes().size].is_like(their_nodes[theirs.boxes().size])
  }
}
