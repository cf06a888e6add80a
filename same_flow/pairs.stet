// The pairs of nodes that a search has made so far, which it can take back a turn at a time.

// `partners` and `turns` are by our nodes, and `owners` is by theirs. `trail` has our paired nodes,
// in the order that they were paired. New pairs belong to `turn`.
pub type Pairs {
  pub readonly partners: List<Size?>,
  pub readonly owners: List<Size?>,
  pub readonly turns: List<Size>,
  pub readonly trail: List<Size>,
  pub readonly turn: Size,
}
  claim @owners.size == @partners.size, @turns.size == @partners.size
  // The pairs are one for one.
  claim are_undone_by(@partners, @owners), are_undone_by(@owners, @partners)
  claim every node in @trail {
    node < @partners.size and @partners[node] is not none and @turns[node] <= @turn
  }
  claim every node, partner in @partners { partner is none or @trail.has(node) }
  claim @trail.size == @partners.count(partner => partner is not none)
  claim every j, later in @trail {
    every i in 0..j { @trail[i] != later and @turns[@trail[i]] <= @turns[later] }
  }

pub fn Pairs.new(count: Size) -> Pairs {
  claim result.partners.size == count, result.turn == 0
  claim every partner in result.partners { partner is none }

  Pairs {
    partners: List.filled(count, none),
    owners: List.filled(count, none),
    turns: List.filled(count, 0),
    trail: [],
    turn: 0,
  }
}

pub fn Pairs.add(edit self, node: Size, partner: Size) {
  require @partners[node] is none, @owners[partner] is none
  claim never panics
  claim @partners == (old @partners).with_item_at(node, partner), @trail == old @trail + [node]
  claim (old self).grows_to(self)

  @partners[node] = partner
  @owners[partner] = node
  @turns[node] = @turn
  @trail.push(node)
}

pub fn Pairs.partner(self, node: Size) -> Size {
  @partners[node] else panic("the node has been paired")
}

// Starts a turn afresh, which takes back any pairs that were made in it or after it.
pub fn Pairs.start_turn(edit self, turn: Size) {
  claim never panics
  claim terminates
  claim @turn == turn, (old self).shrinks_to(self, turn)

  while @trail.last() is some(node) and @turns[node] >= turn {
    // The type's claims still hold. Every importer with a claim repeats this, so it's spelled out.
    invariant @owners.size == @partners.size, @turns.size == @partners.size
    invariant are_undone_by(@partners, @owners), are_undone_by(@owners, @partners)
    invariant @trail.is_prefix_of(old @trail), @trail.size == @partners.count(it => it is not none)
    invariant every listed in @trail { listed < @partners.size and @partners[listed] is not none }
    invariant every at, found in @partners {
      if found is none {
        not (old self).is_before(at, turn)
      } else {
        found == (old @partners)[at] and @trail.has(at)
      }
    }

    partner = @partners[node] else panic("each node in the trail has a partner")
    @owners[partner] = none
    @partners[node] = none
    _ = @trail.pop()
  }

  @turn = turn
}

spec fn are_undone_by(there: [Size?], back: [Size?]) -> Bool {
  every from, found in there {
    if found is some(to) { to < back.size and back[to] == from }
  }
}

// The node was paired in a turn before this one.
pub spec fn Pairs.is_before(self, node: Int, turn: Int) -> Bool {
  0 <= node < @partners.size and @partners[node] is not none and @turns[node] < turn
}

// `after` has all these pairs, and any others that it has were made in this turn.
pub spec fn Pairs.grows_to(self, after: Pairs) -> Bool {
  after.partners.size == @partners.size
    and after.turn == @turn
    and @trail.is_prefix_of(after.trail)
    and every node, partner in after.partners {
      if @partners[node] is none {
        partner is none or after.turns[node] == @turn
      } else {
        partner == @partners[node] and after.turns[node] == @turns[node]
      }
    }
}

// `after` has just the pairs that were made before this turn.
pub spec fn Pairs.shrinks_to(self, after: Pairs, turn: Int) -> Bool {
  after.turns == @turns and every node, partner in after.partners {
    partner == if @is_before(node, turn) { @partners[node] } else { none }
  }
}
