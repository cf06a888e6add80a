// Wiring diagrams as values: boxes and typed wires that compose in sequence and side by side.
//
// A diagram keeps only its boxes and their connections, and not the expression that built it.
// Labels and wire types can be any values that have `==`. Ports, boxes and stages count from 0.

pub module

import ./equality/graph
import ./equality/pairing
import ./same_flow/net { Net, name_origins }
import ./same_flow/step_pairing
import ./same_flow/steps { Steps }

part compose
part routing
part stages
part evaluate
part comparing
part equality
part replace
part origins
part flow_stages
part same_flow
part rules
part substitution
part proofs/types
part proofs/wires
part proofs/attaching
part proofs/moving
part proofs/stages
part proofs/routing
part proofs/replacing
part proofs/sliding
part same_flow/proofs/net
part same_flow/proofs/laws
part same_flow/proofs/outcomes

// Where a wire starts: at one of the diagram's inputs, or at an output port of one of its boxes.
pub type Source = input(Size) | output(BoxPort)

// `box` is a position in the diagram's `boxes`.
pub data BoxPort { box: Size, port: Size }

// A wire never splits or ends by itself, so copying and discarding are boxes too.
pub type Kind<Label: Equal + Copy + Owned> = labeled(Label) | duplicate | discard

// A box in a diagram. `sources` says where the wire to each of its input ports starts.
pub data PlacedBox<Label: Equal + Copy + Owned, Type: Equal + Copy + Owned> {
  kind: Kind<Label>,
  inputs: List<Type>,
  outputs: List<Type>,
  sources: List<Source>,
}

pub type Diagram<Label: Equal + Copy + Owned, Type: Equal + Copy + Owned> {
  inputs: List<Type>,
  outputs: List<Type>,
  boxes: List<PlacedBox<Label, Type>>,
  sources: List<Source>,
}
  // Each destination has one source, which has its type and comes before it.
  claim are_fed(@inputs, @boxes)
  claim are_sources_of(@inputs, @boxes, @boxes.size, @sources, @outputs)
  // A box that copies or discards has the ports for that.
  claim every box in @boxes { has_its_ports(box.kind, box.inputs, box.outputs) }
  // Each source has one destination.
  claim every source: Source {
    wires_from(@boxes, source) + @sources.count_of(source)
      == Int(is_source(@inputs.size, @boxes, source))
  }

pub fn Diagram.inputs(self) -> [Type] { @inputs }
pub fn Diagram.outputs(self) -> [Type] { @outputs }

// The boxes in the order that they were assembled, so each comes after those that feed it. Equal
// diagrams may have them in different orders.
pub fn Diagram.boxes(self) -> [PlacedBox<Label, Type>] { @boxes }

// Where the wire to each of the diagram's outputs starts.
pub fn Diagram.sources(self) -> [Source] { @sources }

// One box, whose ports are the diagram's own.
pub fn Diagram.box(take label: Label, inputs: [Type], outputs: [Type]) -> Diagram<Label, Type> {
  claim result.is_just(:labeled(label), inputs, outputs)

  Diagram.single(:labeled(label), inputs, outputs)
}

// The box that copies a wire's value to two wires.
pub fn Diagram.duplicate(wire: Type) -> Diagram<Label, Type> {
  claim result.is_just(:duplicate, [wire], [wire, wire])

  Diagram.single(:duplicate, [wire], [wire, wire])
}

// The box that ends a wire.
pub fn Diagram.discard(wire: Type) -> Diagram<Label, Type> {
  claim result.is_just(:discard, [wire], [])

  Diagram.single(:discard, [wire], [])
}

// Wires that run straight through. With no types, this is the empty diagram.
pub fn Diagram.wires(types: [Type]) -> Diagram<Label, Type> {
  claim identical(result.inputs, types), identical(result.outputs, types), result.boxes.is_empty()
  claim every port, source in result.sources { source == :input(port) }

  Diagram { inputs: types, outputs: types, boxes: [], sources: input_sources(0, types.size) }
}

// Crosses two bundles of wires, so that `top` goes in above `bottom` and comes out below it.
pub fn Diagram.cross(top: [Type], bottom: [Type]) -> Diagram<Label, Type> {
  claim result.is_crossing_of(top, bottom)

  Diagram {
    inputs: top + bottom,
    outputs: bottom + top,
    boxes: [],
    sources: input_sources(top.size, bottom.size) + input_sources(0, top.size),
  }
}

fn Diagram.single(take kind: Kind<Label>, inputs: [Type], outputs: [Type]) -> Diagram<Label, Type> {
  proved require has_its_ports(kind, inputs, outputs)

  box = PlacedBox { kind, inputs, outputs, sources: input_sources(0, inputs.size) }
  Diagram { inputs, outputs, boxes: [box], sources: output_sources(0, outputs.size) }
}

fn input_sources(first: Size, count: Size) -> List<Source> {
  claim result.size == count
  claim every at, source in result { source is :input(port) and port == first + at }
  claim every source: Source {
    result.count_of(source) == Int(source is :input(port) and first <= port < first + count)
  }

  List.filled_by(count, port => Source.input(first + port))
}

fn output_sources(box: Size, count: Size) -> List<Source> {
  claim result.size == count
  claim every port, source in result {
    source is :output(from) and from.box == box and from.port == port
  }

  claim every source: Source {
    result.count_of(source)
      == Int(source is :output(from) and from.box == box and from.port < count)
  }

  List.filled_by(count, port => Source.output(BoxPort { box, port }))
}
