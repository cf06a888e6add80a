// What `==` knows about which boxes are alike. None of this is compiled.

part of pairing

// There's a node for each box, with a slot for each of its ports, and then one for the border.
spec fn has_ports_of<Label: Equal + Copy + Owned, Type: Equal + Copy + Owned>(
  nodes: [GraphNode],
  boxes: [PlacedBox<Label, Type>],
) -> Bool {
  nodes.size == boxes.size + 1 and every at, box in boxes {
    nodes[at].arriving == box.inputs.size
      and nodes[at].links.size == box.inputs.size + box.outputs.size
  }
}

// Each of our boxes is like its partner.
spec fn Boxes.are_alike_in(self, partners: [Size]) -> Bool {
  @ours.size <= partners.size and every at in 0..@ours.size { @are_alike(at, partners[at]) }
}

// If two of our boxes are like one of theirs, they're like all the same ones.
spec fn Boxes.form_classes(self) -> Bool {
  every a in 0..@ours.size {
    every b in 0..@ours.size {
      every c in 0..@theirs.size {
        every d in 0..@theirs.size {
          if @are_alike(a, c) and @are_alike(b, c) and @are_alike(b, d) { @are_alike(a, d) }
        }
      }
    }
  }
}

// This holds if the `==` of labels and types is symmetric and transitive.
proof fn Boxes.always_form_classes(self) { claim @form_classes() }
