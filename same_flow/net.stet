// The wiring of a flow: which step reads which, with no labels, copies or discards.

import ../wiring { BoxPort, Diagram, Source, has_each_once, same_ends }

// The nodes are the steps in order, and then the border, which reads the diagram's outputs.
// `positions` has the position of each step's box.
pub type Net { pub readonly nodes: List<NetNode>, pub readonly positions: List<Size> }
  claim @nodes.size == @positions.size + 1, is_net(@nodes)

// The `box` of an origin here is a node. `readers` has the nodes that read any of this one's
// results, in rising order.
pub data NetNode { origins: List<Source>, readers: List<Size> }

pub fn Net.of<Label: Equal + Copy + Owned, Type: Equal + Copy + Owned>(
  diagram: Diagram<Label, Type>,
) -> Net {
  claim never panics
  claim result.draws(diagram)

  var positions = List<Size>(), steps_before = List<Size>()
  for at, box in diagram.boxes() {
    invariant steps_before.size == at, numbers_steps(diagram, positions, steps_before)

    steps_before.push(positions.size)
    if box.is_step() { positions.push(at) }
  }

  origins = diagram.origins()
  var nodes = List<NetNode>()
  for step, at in positions {
    invariant nodes.size == step, is_net(nodes)
    invariant every done, node in nodes {
      name_origins(node.origins, diagram, diagram.boxes()[positions[done]].sources, positions)
    }

    step_origins = renumbered(origins.boxes[at], steps_before)
    prove name_origins(step_origins, diagram, diagram.boxes()[at].sources, positions)
    add_node(edit nodes, step_origins)
  }

  add_node(edit nodes, renumbered(origins.outputs, steps_before))
  Net { nodes, positions }
}

fn add_node(edit nodes: List<NetNode>, take origins: List<Source>) {
  require origins.all(origin => is_before(origin, nodes.size))
  claim never panics
  claim if is_net(old nodes) { is_net(nodes) }
  claim nodes.size == old nodes.size + 1, nodes[old nodes.size].origins == old origins
  claim every at, node in old nodes { nodes[at].origins == node.origins }

  reader = nodes.size
  for port, origin in origins {
    // Only readers are added. Every importer with a claim repeats this proof, so it's spelled out.
    invariant nodes.size == reader
    invariant every at, node in nodes {
      node.origins == (old nodes)[at].origins
        and if is_net(old nodes) {
          is_rising(node.readers, reader + 1) and (old nodes)[at].readers.is_prefix_of(node.readers)
        }
    }

    invariant every done in origins[..port] {
      if done is :output(from) { nodes[from.box].readers.has(reader) }
    }

    if origin is :output(from) and nodes[from.box].readers.last() != reader {
      nodes[from.box].readers.push(reader)
    }
  }

  nodes.push(NetNode { origins, readers: [] })
}

fn is_before(origin: Source, node: Size) -> Bool {
  if origin is :output(from) { from.box < node } else { true }
}

fn renumbered(origins: [Source], steps_before: [Size]) -> List<Source> {
  origins.map(origin => match origin {
    :input(_) => origin
    :output(from) => :output(BoxPort { box: steps_before[from.box], port: from.port })
  })
}

// Each node reads only earlier ones, and is among their readers.
pub spec fn is_net(nodes: [NetNode]) -> Bool {
  every at, node in nodes {
    is_rising(node.readers, nodes.size) and every origin in node.origins {
      if origin is :output(from) { from.box < at and nodes[from.box].readers.has(at) }
    }
  }
}

// Each of our nodes has a partner of its own, with the same origins, and none of theirs is left
// over.
pub spec fn Net.renumbers_to(self, other: Net, partners: [Size]) -> Bool {
  partners.size == @nodes.size
    and has_each_once(partners, other.nodes.size)
    and every at, node in @nodes {
      same_ends(node.origins, other.nodes[partners[at]].origins, partners)
    }
}

pub spec fn is_rising(numbers: [Size], limit: Int) -> Bool {
  every j, later in numbers {
    later < limit and every i in 0..j { numbers[i] < later }
  }
}

// There's a node for each step of the diagram and one for its outputs, each with the same origins.
pub spec fn Net.draws<Label: Equal + Copy + Owned, Type: Equal + Copy + Owned>(
  self,
  diagram: Diagram<Label, Type>,
) -> Bool {
  boxes = diagram.boxes()
  is_rising(@positions, boxes.size)
    and (every at, box in boxes { box.is_step() == @positions.has(at) })
    and (every step, at in @positions {
      name_origins(@nodes[step].origins, diagram, boxes[at].sources, @positions)
    })
    and name_origins(@nodes[@positions.size].origins, diagram, diagram.sources(), @positions)
}

// `origins` are those of `sources`, with a node in place of each step's position.
pub spec fn name_origins<Label: Equal + Copy + Owned, Type: Equal + Copy + Owned>(
  origins: [Source],
  diagram: Diagram<Label, Type>,
  sources: [Source],
  positions: [Size],
) -> Bool {
  origins.size == sources.size and every port, origin in origins {
    match origin {
      :input(_) => diagram.origin(sources[port]) == origin
      :output(from) => diagram.origin(sources[port]) is :output(to)
        and positions.get(from.box) == to.box
        and from.port == to.port
    }
  }
}

// The boxes that `steps_before` covers have been numbered.
spec fn numbers_steps<Label: Equal + Copy + Owned, Type: Equal + Copy + Owned>(
  diagram: Diagram<Label, Type>,
  positions: [Size],
  steps_before: [Size],
) -> Bool {
  steps_before.size <= diagram.boxes().size
    and is_rising(positions, steps_before.size)
    and (every at in positions { diagram.boxes()[at].is_step() })
    and every at, step in steps_before {
      if diagram.boxes()[at].is_step() { positions.get(step) == at }
    }
}
