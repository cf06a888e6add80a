// Routing wires by a list of port numbers.

part of wiring

// The first place in a routing's list that has a number that no input has.
pub data NoSuchInput { place: Size, number: Int }

NoSuchInput is Shown {
  fn text(self) -> Text { "place {@place} lists input {@number}, which doesn't exist" }
}

// A diagram whose inputs have these types, with an output for each place in `ports` that carries
// the input listed there. If each input is listed once, it has no boxes.
//
// An input that isn't listed is discarded. One that's listed again is copied, by a chain of boxes
// that each send their first copy to an output and pass the second on.
pub fn Diagram.route(types: [Type], ports: [Int]) -> Diagram<Label, Type> fails NoSuchInput {
  if ports.find_where(port => not 0 <= port < types.size) is some(place) {
    fail NoSuchInput { place, number: ports[place] }
  }

  var boxes = List<PlacedBox<Label, Type>>(), sources = List<Source>()
  var last_places = List<Size?>.filled(types.size, none)
  for place, port in ports {
    if last_places[port] is some(last) {
      wire = types[port]
      boxes.push(PlacedBox {
        kind: :duplicate,
        inputs: [wire],
        outputs: [wire, wire],
        sources: [sources[last]],
      })

      sources[last] = :output(BoxPort { box: boxes.size - 1, port: 0 })
      sources.push(:output(BoxPort { box: boxes.size - 1, port: 1 }))
    } else {
      sources.push(:input(port))
    }

    last_places[port] = place
  }

  for port, wire in types {
    if last_places[port] is none {
      boxes.push(PlacedBox { kind: :discard, inputs: [wire], outputs: [], sources: [:input(port)] })
    }
  }

  Diagram { inputs: types, outputs: ports.map(port => types[port]), boxes, sources }
}
