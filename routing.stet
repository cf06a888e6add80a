// Routing wires by a list of port numbers.

part of wiring

// The first place in a routing's list that has a number that no input has.
pub data NoSuchInput { place: Size, number: Int }

NoSuchInput is Shown {
  fn text(self) -> Text { "place {@place} lists input {@number}, which doesn't exist" }
}

// A diagram whose inputs have these types, with an output for each place in `ports` that carries
// the input listed there. If each input is listed once, it has no boxes.
//
// An input that isn't listed is discarded. One that's listed again is copied, by a chain of boxes
// that each send their first copy to an output and pass the second on.
pub fn Diagram.route(types: [Type], ports: [Int]) -> Diagram<Label, Type> fails NoSuchInput {
  claim never panics
  claim terminates
  claim fails == any port in ports { port < 0 or port >= types.size }
  claim if fails bad { bad.is_first_in(ports, types.size) }
  claim if succeeds { result.is_routing_of(types, ports) }
  claim if succeeds and only_reorders(ports, types.size) { result.boxes.is_empty() }

  if ports.find_where(port => not 0 <= port < types.size) is some(place) {
    fail NoSuchInput { place, number: ports[place] }
  }

  var boxes = List<PlacedBox<Label, Type>>(), sources = List<Source>()
  var last_places = List<Size?>.filled(types.size, none)  // Where each input was last listed.
  spec var copied = List<Size>()                          // The input that each box copies.
  for place, port in ports {
    invariant last_places.size == types.size, sources.size == place, copied.size == boxes.size
    invariant are_places_in(ports[..place], last_places), are_copies(types, boxes, copied)
    invariant every at, source in sources { leads_from(ports[at], copied, source) }
    invariant are_wired_once(boxes, sources, last_places, 0)
    invariant if only_reorders(ports, types.size) { boxes.is_empty() }

    if last_places[port] is some(last) {
      // The wire to the earlier place now leads to a copy, which feeds both places.
      (box, wire) = (boxes.size, types[port])
      boxes.push(PlacedBox {
        kind: :duplicate,
        inputs: [wire],
        outputs: [wire, wire],
        sources: [sources[last]],
      })

      spec copied += [port]
      sources[last] = :output(BoxPort { box, port: 0 })
      sources.push(:output(BoxPort { box, port: 1 }))
    } else {
      sources.push(:input(port))
    }

    last_places[port] = place
  }

  spec copies = boxes
  for port, wire in types {
    invariant copies.is_prefix_of(boxes), are_discards(types, boxes, copies.size)
    invariant are_wired_once(boxes, sources, last_places, port)
    invariant if only_reorders(ports, types.size) { boxes.is_empty() }

    if last_places[port] is none {
      boxes.push(PlacedBox { kind: :discard, inputs: [wire], outputs: [], sources: [:input(port)] })
    }
  }

  routing = Diagram { inputs: types, outputs: ports.map(port => types[port]), boxes, sources }
  proof routing.copies_have_origins(copied, copied.size)
  routing
}

// The place has the number, no input has it, and every place before it lists an input.
spec fn NoSuchInput.is_first_in(self, ports: [Int], input_count: Int) -> Bool {
  ports.get(@place) == @number
    and (@number < 0 or @number >= input_count)
    and every port in ports[..@place] { 0 <= port < input_count }
}

// There are no steps, and each output has the type of its listed input, which is its origin.
spec fn Diagram.is_routing_of(self, types: [Type], ports: [Int]) -> Bool {
  identical(@inputs, types)
    and @outputs.size == ports.size
    and (every box in @boxes { not box.is_step() })
    and every place, port in ports {
      0 <= port < types.size
        and identical(@outputs[place], types[port])
        and @origin(@sources[place]) is :input(from)
        and from == port
    }
}

// Each input is listed, and no number is listed twice.
spec fn only_reorders(ports: [Int], input_count: Int) -> Bool {
  (every port in 0..input_count { ports.has(port) })
    and every place, port in ports { not ports[..place].has(port) }
}
