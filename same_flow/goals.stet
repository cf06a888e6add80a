// What each turn of the search sets out to pair.
//
// Whichever of some twins a node is paired with, the same origins are paired. So a node has two
// turns, and its origins are settled before it's asked which twin is its partner. Otherwise, a row
// with three twins on each link would be tried in three times as many ways for each link.

// The guess for `origins_of` is the first of a set of twins, whose origins are taken while it stays
// free. The guess for `partner_of` is the partner itself.
pub type Goal = origins_of(Size) | partner_of(Size)

pub fn Goal.node(self) -> Size {
  match self {
    :origins_of(node) | :partner_of(node) => node
  }
}

// The goal of each turn, if the nodes are taken in this order.
pub fn goals_for(order: [Size]) -> List<Goal> {
  claim never panics
  claim every goal in result { order.has(goal.node()) }
  claim every node in order { result.has(:partner_of(node)) }

  var goals = List<Goal>()
  goals.reserve(2 * order.size)
  for node in order {
    goals.push(:origins_of(node))
    goals.push(:partner_of(node))
  }

  goals
}
