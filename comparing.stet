// What `==` and `is_same_flow` share: when boxes and ports are alike, and what a pairing is.

part of wiring

// Whether two boxes were declared in the same way, however they're wired.
internal fn PlacedBox.is_like(self, other: PlacedBox<Label, Type>) -> Bool {
  @kind == other.kind
    and all_types_match(@inputs, other.inputs)
    and all_types_match(@outputs, other.outputs)
}

fn Diagram.has_same_ports(self, other: Diagram<Label, Type>) -> Bool {
  all_types_match(@inputs, other.inputs) and all_types_match(@outputs, other.outputs)
}

// This is `a == b`, spelled out. With the `==` of lists here, Stet refuses to release the first
// program in test/importer_with_diagrams_in_wire_types.sh, and says that it can't say why.
inline fn all_types_match<Type: Equal + Copy + Owned>(a: [Type], b: [Type]) -> Bool {
  claim result == (a == b)

  if a.size != b.size { return false }
  for port, wire in a {
    if wire != b[port] { return false }
  }

  true
}

// Each position below `count` is listed, and none twice.
internal spec fn has_each_once(positions: [Size], count: Int) -> Bool {
  positions.size == count and every j, position in positions {
    position < count and every i in 0..j { positions[i] != position }
  }
}

// Port for port, the wires start at the same input, or at the same output of partners.
internal spec fn same_ends(ours: [Source], theirs: [Source], partners: [Size]) -> Bool {
  ours.size == theirs.size and every port, source in ours {
    match source {
      :input(_) => theirs[port] == source
      :output(from) =>
        theirs[port] is :output(to) and partners.get(from.box) == to.box and from.port == to.port
    }
  }
}
