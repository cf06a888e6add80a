// The steps of one flow, with their labels and port types, which its net leaves out.

import ../wiring { PlacedBox }
import ./net { Net }

pub data Steps<Label: Equal + Copy + Owned, Type: Equal + Copy + Owned> {
  boxes: [PlacedBox<Label, Type>],
  net: read Net,
} where net.positions.all(at => at < boxes.size)

pub fn Steps.count(self) -> Size { @net.positions.size }

// This compares labels afresh on each call, so step_pairing.stet says where it may be used. The
// border isn't a step, and is like none.
pub inline fn Steps.is_like(self, step: Size, other: Steps<Label, Type>, other_step: Size) -> Bool {
  step < @count()
    and other_step < other.count()
    and @boxes[@net.positions[step]].is_like(other.boxes[other.net.positions[other_step]])
}

// The partners have the same origins, and are both borders or are alike.
pub spec fn Steps.renumbers_to(self, other: Steps<Label, Type>, partners: [Size]) -> Bool {
  @net.renumbers_to(other.net, partners)
    and partners[@count()] == other.count()
    and every step in 0..@count() { @is_like(step, other, partners[step]) }
}
