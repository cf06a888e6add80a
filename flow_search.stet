// Finds which node of one net is which node of another. It never sees a label.
//
// An input has only one origin, so pairing two nodes decides the partners of all that lead to them.
// But a result can have many readers, in no order, so their partners have to be guessed, and a
// guess may have to be taken back.

import ./guess_order { guess_order }
import ./net { Net }
import ./wiring { Source }

// Nodes can only be partners if they have the same mark.
pub data Mark { class: Size, fingerprint: u64 }

pub data Marked { net: read Net, marks: List<Mark> } where marks.size == net.nodes.size

// `turn` is when the pair was guessed, or none if an earlier pair forced it.
data Pair { ours: Size, theirs: Size, turn: Size? }

// The pairs so far. `trail` has them in the order that they were made.
type Pairs { trail: List<Pair>, partners: List<Size?>, is_taken: List<Bool> }

fn Pairs.new(count: Size) -> Pairs {
  Pairs { trail: [], partners: List.filled(count, none), is_taken: List.filled(count, false) }
}

fn Pairs.add(edit self, pair: Pair) {
  @partners[pair.ours] = pair.theirs
  @is_taken[pair.theirs] = true
  @trail.push(pair)
}

// Takes back all but the first `count` pairs.
fn Pairs.truncate(edit self, count: Size) {
  while @trail.size > count and @trail.pop() is some(pair) {
    @partners[pair.ours] = none
    @is_taken[pair.theirs] = false
  }
}

// `by_mark` lists their nodes, in rising order.
type Search { ours: Marked, theirs: Marked, by_mark: Map<Mark, List<Size>> }

// The partner in `theirs` of each node in `ours`, or none if they can't all be paired.
pub fn find_partners(take ours: Marked, take theirs: Marked) -> List<Size>? {
  require ours.marks.size == theirs.marks.size

  var by_mark = Map<Mark, List<Size>>()
  for node, mark in theirs.marks { by_mark.get_or_insert(mark, []).push(node) }

  order = guess_order(ours.net, ours.marks.map(mark => by_mark.get(mark)?.size else 0))
  Search { ours, theirs, by_mark }.run(order)
}

// Each node in turn takes the first partner that fits, unless an earlier guess has given it one.
fn Search.run(self, order: [Size]) -> List<Size>? {
  // Their nodes before `untried` have been ruled out for the node whose turn it is.
  var pairs = Pairs.new(@ours.marks.size), turn: Size = 0, untried: Size = 0
  while turn < order.size {
    node = order[turn]
    if pairs.partners[node] is not none {
      turn += 1
      untried = 0
    } else if @next_candidate(pairs, node, untried) is some(candidate) {
      _ = @try_pair(edit pairs, Pair { ours: node, theirs: candidate, turn })
      untried = candidate + 1
    } else {
      at = try @guess_to_blame(pairs)
      turn = pairs.trail[at].turn else panic("only a guess is blamed")
      untried = pairs.trail[at].theirs + 1
      pairs.truncate(at)
    }
  }

  pairs.partners.map(partner => partner else panic("every node has had its turn"))
}

// The first of their nodes, from `untried` on, that's free and might be the partner of `node`.
fn Search.next_candidate(self, pairs: Pairs, node: Size, untried: Size) -> Size? {
  listed = @shortlist(pairs, node)
  rest = listed[listed.partition_point(other => other < untried)..]
  rest.first_where(other => not pairs.is_taken[other] and @theirs.marks[other] == @ours.marks[node])
}

// A node's partner has its mark, and reads the partner of each of its origins. This is the shortest
// of those lists.
fn Search.shortlist(self, pairs: Pairs, node: Size) -> [Size] {
  var listed: [Size] = @by_mark.get(@ours.marks[node]) else return []
  for origin in @ours.net.nodes[node].origins {
    if origin is :output(from) and pairs.partners[from.box] is some(partner) {
      readers = @theirs.net.nodes[partner].readers[..]
      if readers.size < listed.size { listed = readers }
    }
  }

  listed
}

// Adds a guess, and all the pairs that it forces. If they don't fit, it adds none and returns
// false.
fn Search.try_pair(self, edit pairs: Pairs, guess: Pair) -> Bool {
  before = pairs.trail.size
  pairs.add(guess)

  var done = before
  while done < pairs.trail.size {
    pair = pairs.trail[done]
    if not @pair_origins(edit pairs, pair) {
      pairs.truncate(before)
      return false
    }

    done += 1
  }

  true
}

fn Search.pair_origins(self, edit pairs: Pairs, pair: Pair) -> Bool {
  ours = @ours.net.nodes[pair.ours].origins
  theirs = @theirs.net.nodes[pair.theirs].origins
  if ours.size != theirs.size { return false }

  for port, origin in ours {
    if not @pair_origin(edit pairs, origin, theirs[port]) { return false }
  }

  true
}

fn Search.pair_origin(self, edit pairs: Pairs, ours: Source, theirs: Source) -> Bool {
  :output(from) = ours else return ours == theirs
  :output(to) = theirs else return false
  if from.port != to.port { return false }
  if pairs.partners[from.box] is some(partner) { return partner == to.box }
  if pairs.is_taken[to.box] or @ours.marks[from.box] != @theirs.marks[to.box] { return false }

  pairs.add(Pair { ours: from.box, theirs: to.box, turn: none })
  true
}

// Where in the trail to go back to when a node can't be paired, or none if no guess is left.
//
// The pairs after the last open one are whole branches, which no free node is wired to. Any other
// way to pair those would only swap branches that are just alike, and the node would be stuck
// again. Without this, thousands of alike branches would be tried in every order.
fn Search.guess_to_blame(self, pairs: Pairs) -> Size? {
  open = try pairs.trail.find_last_where(pair => @is_open(pairs, pair))
  Size(try pairs.trail[..=open].find_last_where(pair => pair.turn is not none))
}

// Either node of the pair has a reader that's still free.
fn Search.is_open(self, pairs: Pairs, pair: Pair) -> Bool {
  @ours.net.nodes[pair.ours].readers.any(reader => pairs.partners[reader] is none)
    or @theirs.net.nodes[pair.theirs].readers.any(reader => not pairs.is_taken[reader])
}
