// What each turn of the search sets out to pair.
//
// Whichever of some twins a node is paired with, the same origins are paired. So a node has two
// turns, and its origins are settled before it's asked which twin is its partner. Otherwise, a row
// with three twins on each link would be tried in three times as many ways for each link.

pub data Goal { node: Size, wanted: Wanted }

// A guess for the node's `origins` is the first of a set of twins, whose origins are taken while it
// stays free. A guess for its `partner` is the partner itself.
pub type Wanted = origins | partner

// The goal of each turn, if the nodes are taken in this order.
pub fn goals_for(order: [Size]) -> List<Goal> {
  claim never panics
  claim every goal in result { order.has(goal.node) }
  claim every node in order { result.has(Goal { node, wanted: :partner }) }

  var goals = List<Goal>()
  goals.reserve(2 * order.size)
  for node in order {
    goals.push(Goal { node, wanted: :origins })
    goals.push(Goal { node, wanted: :partner })
  }

  goals
}
