// Comparing diagrams as flows, which looks through the boxes that copy and discard. This says what
// it means to be the same flow, and same_flow/ finds out.

part of wiring

// Whether the diagrams have the same steps, which read the same values, however those are copied.
pub fn Diagram.is_same_flow(self, other: Diagram<Label, Type>) -> Bool {
  claim result == @flows_as(other)

  @flow_matching(other) is not none
}

// For each of `boxes`, the position of its partner in `other`, or none for a copy or a discard. The
// whole result is none if the diagrams aren't the same flow.
pub fn Diagram.flow_matching(self, other: Diagram<Label, Type>) -> List<Size?>? {
  claim if result is some(matching) {
    @inputs == other.inputs and @outputs == other.outputs and @pairs_steps_with(other, matching)
  }

  claim if @flows_as(other) { result is not none }
  claim never panics
  claim terminates

  if not @has_same_ports(other) { return none }

  (our_net, their_net) = (Net.of(self), Net.of(other))
  ours = Steps { boxes: @boxes, net: our_net }
  theirs = Steps { boxes: other.boxes, net: their_net }
  prove every matching: List<Size?> {
    if @pairs_steps_with(other, matching) {
      ours.renumbers_to(theirs, by_node(matching, our_net, their_net))
    }
  } by {
    pairings_renumber_steps(self, other, our_net, their_net, matching)
  }

  if our_net.nodes.size != their_net.nodes.size { return none }
  partners = try step_pairing.pair_steps(ours, theirs)

  var matching = List<Size?>.filled(@boxes.size, none)
  for node, at in our_net.positions {
    invariant matching.size == @boxes.size,
      places_partners(matching, our_net, their_net, partners, node)

    matching[at] = their_net.positions[partners[node]]
  }

  proof renumberings_pair_steps(self, other, our_net, their_net, partners, matching)
  matching
}

// The diagrams have the same ports, and their steps can be paired.
spec fn Diagram.flows_as(self, other: Diagram<Label, Type>) -> Bool {
  @inputs == other.inputs
    and @outputs == other.outputs
    and any matching: List<Size?> { @pairs_steps_with(other, matching) }
}

// Each step has a partner of its own in `other`, which is declared as it is and has the same
// origins, and no step there is left over. No other box has a partner. The outputs have the same
// origins too.
internal spec fn Diagram.pairs_steps_with(
  self,
  other: Diagram<Label, Type>,
  matching: [Size?],
) -> Bool {
  matching.size == @boxes.size
    and @same_origins(@sources, other, other.sources, matching)
    and (every at, box in other.boxes { box.is_step() == matching.has(at) })
    and every at, box in @boxes {
      if matching[at] is some(partner) {
        box.is_step()
          and partner < other.boxes.size
          and (every earlier in 0..at { matching[earlier] != partner })
          and box.kind == other.boxes[partner].kind
          and box.inputs == other.boxes[partner].inputs
          and box.outputs == other.boxes[partner].outputs
          and @same_origins(box.sources, other, other.boxes[partner].sources, matching)
      } else {
        not box.is_step()
      }
    }
}

// Port for port, the origins are the same input, or the same output of partners.
spec fn Diagram.same_origins(
  self,
  ours: [Source],
  other: Diagram<Label, Type>,
  theirs: [Source],
  matching: [Size?],
) -> Bool {
  ours.size == theirs.size and every port, source in ours {
    match @origin(source) {
      :input(input) => other.origin(theirs[port]) == :input(input)
      :output(from) => other.origin(theirs[port]) is :output(to)
        and from.box < matching.size
        and matching[from.box] == to.box
        and from.port == to.port
    }
  }
}
