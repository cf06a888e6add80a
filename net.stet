// The wiring of a flow: which step reads which, with no labels, copies or discards.

import ./wiring { BoxPort, Diagram, Source }

// The nodes are the steps in order, and then the border, which reads the diagram's outputs.
// `positions` has the position of each step's box.
pub type Net { pub readonly nodes: List<Node>, pub readonly positions: List<Size> }

// The `box` of an origin here is a node.
pub data Node { origins: List<Source> }

pub fn Net.of<Label: Equal + Copy + Owned, Type: Equal + Copy + Owned>(
  diagram: Diagram<Label, Type>,
) -> Net {
  var positions = List<Size>(), steps_before = List<Size>()
  for at, box in diagram.boxes() {
    steps_before.push(positions.size)
    if box.is_step() { positions.push(at) }
  }

  origins = diagram.origins()
  var nodes = positions.map(at => node_of(origins.boxes[at], steps_before))
  nodes.push(node_of(origins.outputs, steps_before))
  Net { nodes, positions }
}

fn node_of(origins: [Source], steps_before: [Size]) -> Node {
  Node { origins: origins.map(origin => renumbered(origin, steps_before)) }
}

fn renumbered(origin: Source, steps_before: [Size]) -> Source {
  :output(from) = origin else return origin
  :output(BoxPort { box: steps_before[from.box], port: from.port })
}
