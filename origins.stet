// Looking through the boxes that copy and discard, to where each value was made.

part of wiring

// The origin of each input of each box, and of each of the diagram's outputs. An origin is an input
// of the diagram or an output port of a step, and any number of wires may share it.
pub data Origins { boxes: List<List<Source>>, outputs: List<Source> }

// A step is a labeled box, whatever its label says.
pub fn PlacedBox.is_step(self) -> Bool { @kind is :labeled(_) }

// Where each wire starts, traced back through any boxes that copy it.
pub fn Diagram.origins(self) -> Origins {
  claim never panics
  claim result.boxes.size == @boxes.size, @are_origins(@sources, result.outputs)
  claim every at, box in @boxes { @are_origins(box.sources, result.boxes[at]) }

  var boxes = List<List<Source>>()
  for at, box in @boxes {
    invariant boxes.size == at, @has_origins(boxes)

    boxes.push(box.sources.map(source => @traced(source, boxes)))
  }

  outputs = @sources.map(source => @traced(source, boxes))
  Origins { boxes, outputs }
}

// A copy comes before the boxes that it feeds, so its own origin is already known.
fn Diagram.traced(self, source: Source, known: [List<Source>]) -> Source {
  // Importers repeat the proof of `origins`, which is far quicker with this.
  claim if @has_origins(known) and rank(source) <= known.size { result == @origin(source) }

  if source is :output(from) and @boxes[from.box].kind is :duplicate {
    known[from.box][0]
  } else {
    source
  }
}

// The origin of a wire that starts at `source`.
internal spec fn Diagram.origin(self, source: Source) -> Source {
  // It's never a copy or a discard.
  claim rank(result) <= rank(source)
  claim if is_source(@inputs.size, @boxes, source) {
    is_source(@inputs.size, @boxes, result)
      and if result is :output(from) { @boxes[from.box].is_step() }
  }

  decreases rank(source)

  if source is :output(from) and from.box < @boxes.size and @boxes[from.box].kind is :duplicate {
    @origin(@boxes[from.box].sources[0])
  } else {
    source
  }
}

spec fn Diagram.are_origins(self, sources: [Source], origins: [Source]) -> Bool {
  origins.size == sources.size
    and every port, source in sources { origins[port] == @origin(source) }
}

// These are the origins of the first few boxes.
spec fn Diagram.has_origins(self, known: [List<Source>]) -> Bool {
  known.size <= @boxes.size
    and every at, origins in known { @are_origins(@boxes[at].sources, origins) }
}
