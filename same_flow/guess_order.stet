// The order in which the search guesses partners. Any order gives the right answer, and this one
// tries to make a wrong guess show soon.
//
// Nodes that have only one candidate go first. After them, each guess is followed by all that's
// still connected to it, before any other part of the net is started.

import ./net { Net }

// Every node once. `rivals` says how many candidates each has.
pub fn guess_order(net: Net, rivals: [Size]) -> List<Size> {
  require rivals.size == net.nodes.size
  claim never panics
  claim terminates
  claim every node in result { node < rivals.size }
  claim every node in 0..rivals.size { result.has(node) }

  var plan = Plan.new(net), to_visit = List<Size>()
  for node, count in reverse rivals {
    invariant identical(plan.net, net), every listed in to_visit { listed < rivals.size }
    invariant every done in node..rivals.size { plan.is_placed[done] or to_visit.has(done) }

    if count <= 1 { _ = plan.place(node) } else { to_visit.push(node) }
  }

  // The next to visit is at the end.
  to_visit.sort_by_int(node => -rivals[node])
  while to_visit.pop() is some(node) {
    invariant identical(plan.net, net), every listed in to_visit { listed < rivals.size }
    invariant every other in 0..rivals.size { plan.is_placed[other] or to_visit.has(other) }
    decreases (plan.unplaced(), to_visit.size)

    // A reader whose origins are all placed is the quickest check of the guesses so far. Next best
    // is one whose origin many readers are waiting for, since they'll check that guess at once.
    // Otherwise the search could run on along a window, and check nothing until it came back.
    var readers = plan.place(node)
    readers.sort_by(
      reader => (plan.is_ready(reader), plan.waiting_with(reader), -rivals[reader], -reader)
    )
    to_visit.append(readers)
  }

  plan.order
}

// `placed_origins` counts each node's origins, up to the first that isn't placed yet.
// `waiting` has the readers of placed nodes that have stopped at each node in that way.
type Plan {
  net: read Net,
  order: List<Size>,
  is_placed: List<Bool>,
  placed_origins: List<Size>,
  waiting: List<List<Size>>,
} where is_placed.size == placed_origins.size == waiting.size == net.nodes.size
  claim every node in @order { node < @is_placed.size }
  claim every node, is_placed in @is_placed { not is_placed or @order.has(node) }

fn Plan.new(net: Net) -> Plan {
  count = net.nodes.size
  Plan {
    net,
    order: [],
    is_placed: List.filled(count, false),
    placed_origins: List.filled(count, 0),
    waiting: List.filled(count, []),
  }
}

fn Plan.is_ready(self, node: Size) -> Bool {
  @placed_origins[node] == @net.nodes[node].origins.size
}

// How many readers are waiting for the same origin as this one.
fn Plan.waiting_with(self, node: Size) -> Size {
  origin = @net.nodes[node].origins.get(@placed_origins[node])
  if origin is some(:output(from)) { @waiting[from.box].size } else { 0 }
}

// Places a node, and then those that lead to it, as a guess would pair them. It returns the readers
// of the ones that weren't placed before.
fn Plan.place(edit self, first: Size) -> List<Size> {
  require first < @is_placed.size
  claim never panics
  claim terminates
  claim (old self).grows_to(self),
    @is_placed[first],
    every node in result { node < @is_placed.size }
  claim result.is_empty() or @order.size > old @order.size

  net = @net
  var readers = List<Size>(), done = @order.size
  @add(first)
  while done < @order.size {
    invariant (old self).grows_to(self), @is_placed[first], done >= old @order.size
    invariant readers.is_empty() or @order.size > old @order.size
    decreases @unplaced() + @order.size - done

    node = net.nodes[@order[done]]
    for origin in node.origins {
      invariant (old self).grows_to(self), @is_placed[first], done < @order.size

      if origin is :output(from) { @add(from.box) }
    }

    for reader in node.readers { @count_origins(reader) }
    readers.extend(node.readers)
    done += 1
  }

  readers
}

fn Plan.add(edit self, node: Size) {
  claim (old self).grows_to(self), @is_placed[node]

  if @is_placed[node] { return }
  @is_placed[node] = true
  @order.push(node)
}

// This goes on from where it last stopped, since a node may have many origins.
fn Plan.count_origins(edit self, node: Size) {
  origins = @net.nodes[node].origins
  while @placed_origins[node] < origins.size {
    decreases origins.size - @placed_origins[node]

    if origins[@placed_origins[node]] is :output(from) and not @is_placed[from.box] {
      @waiting[from.box].push(node)
      return
    }

    @placed_origins[node] += 1
  }
}

spec fn Plan.unplaced(self) -> Int { @is_placed.count(is_placed => not is_placed) }

spec fn Plan.grows_to(self, after: Plan) -> Bool {
  identical(after.net, @net)
    and after.order.size >= @order.size
    and after.unplaced() + after.order.size == @unplaced() + @order.size
    and every node, is_placed in @is_placed { after.is_placed[node] or not is_placed }
}
