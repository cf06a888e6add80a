// Comparing diagrams as flows, which looks through the boxes that copy and discard.

part of wiring

// Whether the diagrams have the same steps, which read the same values, however those are copied.
pub fn Diagram.is_same_flow(self, other: Diagram<Label, Type>) -> Bool {
  @flow_matching(other) is not none
}

// For each of `boxes`, the position of its partner in `other`, or none for a copy or a discard. The
// whole result is none if the diagrams aren't the same flow.
pub fn Diagram.flow_matching(self, other: Diagram<Label, Type>) -> List<Size?>? {
  if @inputs != other.inputs or @outputs != other.outputs { return none }

  (our_net, their_net) = (Net.of(self), Net.of(other))
  if our_net.nodes.size != their_net.nodes.size { return none }

  ours = Steps { boxes: @boxes, net: our_net }
  theirs = Steps { boxes: other.boxes, net: their_net }
  partners = try steps.find_partners(ours, theirs)

  var matching = List<Size?>.filled(@boxes.size, none)
  for node, at in our_net.positions { matching[at] = their_net.positions[partners[node]] }
  matching
}
