// The pairs of nodes that a search has made so far, which it can take back a turn at a time.

// `partners` and `turns` are by our nodes, and `owners` is by theirs. `trail` has our paired nodes,
// in the order that they were paired.
pub type Pairs {
  pub readonly partners: List<Size?>,
  pub readonly owners: List<Size?>,
  pub readonly turns: List<Size>,
  pub readonly trail: List<Size>,
}

pub fn Pairs.new(count: Size) -> Pairs {
  Pairs {
    partners: List.filled(count, none),
    owners: List.filled(count, none),
    turns: List.filled(count, 0),
    trail: [],
  }
}

pub fn Pairs.add(edit self, node: Size, partner: Size, turn: Size) {
  require @partners[node] is none, @owners[partner] is none
  require @trail.is_empty() or @turns[@trail[@trail.size - 1]] <= turn

  @partners[node] = partner
  @owners[partner] = node
  @turns[node] = turn
  @trail.push(node)
}

pub fn Pairs.partner(self, node: Size) -> Size {
  @partners[node] else panic("the node has been paired")
}

// Takes back the pairs that were made in this turn or a later one.
pub fn Pairs.take_back(edit self, turn: Size) {
  while @trail.last() is some(node) and @turns[node] >= turn {
    partner = @partners[node] else panic("each node in the trail has a partner")
    @owners[partner] = none
    @partners[node] = none
    _ = @trail.pop()
  }
}
