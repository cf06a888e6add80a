// The order in which the search guesses partners. Any order gives the right answer, and this one
// tries to make a wrong guess show soon.
//
// Nodes that have only one candidate go first. After them, each guess is followed by all that's
// still connected to it, before any other part of the net is started.

import ./net { Net, Node }

// Every node once. `rivals` says how many candidates each has.
pub fn guess_order(net: Net, rivals: [Size]) -> List<Size> {
  var plan = Plan.new(net.nodes), to_visit = List<Size>()
  for node, count in reverse rivals {
    if count <= 1 { _ = plan.place(net.nodes, node) } else { to_visit.push(node) }
  }

  // The next to visit is at the end.
  to_visit.sort_by_int(node => -rivals[node])
  while to_visit.pop() is some(node) {
    // A reader whose origins are all placed is the quickest check of the guesses so far.
    var readers = plan.place(net.nodes, node)
    readers.sort_by(reader => (plan.waiting[reader] == 0, -rivals[reader], -reader))
    to_visit.append(readers)
  }

  plan.order
}

// `waiting` counts the nodes that each one reads and that aren't placed yet.
type Plan { order: List<Size>, is_placed: List<Bool>, waiting: List<Int> }

fn Plan.new(nodes: [Node]) -> Plan {
  var waiting = List.filled(nodes.size, 0)
  for node in nodes {
    for reader in node.readers { waiting[reader] += 1 }
  }

  Plan { order: [], is_placed: List.filled(nodes.size, false), waiting }
}

// Places a node, and then those that lead to it, as a guess would pair them. It returns the readers
// of the ones that weren't placed before.
fn Plan.place(edit self, nodes: [Node], first: Size) -> List<Size> {
  var readers = List<Size>(), done = @order.size
  @add(first)
  while done < @order.size {
    node = nodes[@order[done]]
    for origin in node.origins {
      if origin is :output(from) { @add(from.box) }
    }

    for reader in node.readers { @waiting[reader] -= 1 }
    readers.extend(node.readers)
    done += 1
  }

  readers
}

fn Plan.add(edit self, node: Size) {
  if @is_placed[node] { return }
  @is_placed[node] = true
  @order.push(node)
}
