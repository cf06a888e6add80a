// A slow and plain model of a flow. It sends a named token down each wire, as model.tests does, but
// a copy passes on the token that it was given.

import wiring { Source }
import ./helpers { output }
import ./model { Box, Connections, Term }

// The boxes of a term, each with the origins of its inputs, and the origins of its outputs.
pub fn origins(term: Term) -> Connections {
  var boxes = List<(Box, List<Source>)>()
  tokens = List.filled_by(model.inputs_of(term).size, port => Source.input(port))
  outputs = model.send(term, tokens, (box, arrived) => {
    boxes.push((box, arrived.list()))
    if box.kind is :duplicate { return arrived + arrived }
    List.filled_by(box.outputs.size, port => output(boxes.size - 1, port))
  })

  Connections { boxes, outputs }
}
