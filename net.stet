// The wiring of a flow: which step reads which, with no labels, copies or discards.

import ./wiring { BoxPort, Diagram, Source }

// The nodes are the steps in order, and then the border, which reads the diagram's outputs.
// `positions` has the position of each step's box.
pub type Net { pub readonly nodes: List<Node>, pub readonly positions: List<Size> }

// The `box` of an origin here is a node. `readers` has the nodes that read any of this one's
// results, in rising order.
pub data Node { origins: List<Source>, readers: List<Size> }

pub fn Net.of<Label: Equal + Copy + Owned, Type: Equal + Copy + Owned>(
  diagram: Diagram<Label, Type>,
) -> Net {
  var positions = List<Size>(), steps_before = List<Size>()
  for at, box in diagram.boxes() {
    steps_before.push(positions.size)
    if box.is_step() { positions.push(at) }
  }

  origins = diagram.origins()
  var nodes = List<Node>()
  for at in positions { add_node(edit nodes, origins.boxes[at], steps_before) }
  add_node(edit nodes, origins.outputs, steps_before)
  Net { nodes, positions }
}

fn add_node(edit nodes: List<Node>, box_origins: [Source], steps_before: [Size]) {
  reader = nodes.size
  origins = box_origins.map(origin => renumbered(origin, steps_before))
  for origin in origins {
    if origin is :output(from) and nodes[from.box].readers.last() != reader {
      nodes[from.box].readers.push(reader)
    }
  }

  nodes.push(Node { origins, readers: [] })
}

fn renumbered(origin: Source, steps_before: [Size]) -> Source {
  :output(from) = origin else return origin
  :output(BoxPort { box: steps_before[from.box], port: from.port })
}
