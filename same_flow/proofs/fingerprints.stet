// Why a node of a net has the same fingerprint as its partner. None of this is compiled.

part of fingerprints

// A node's hash after the first `count` of its origins.
spec fn origins_hash(net: Net, before: [u64], at: Int, count: Int) -> u64 {
  require before.size == net.nodes.size,
    0 <= at < before.size,
    0 <= count <= net.nodes[at].origins.size
  decreases (at, count)

  if count == 0 { return before[at] }
  origin = match net.nodes[at].origins[count - 1] {
    :input(port) => u64(port)
    :output(from) =>
      mixed(origins_hash(net, before, from.box, net.nodes[from.box].origins.size), u64(from.port))
  }

  mixed(origins_hash(net, before, at, count - 1), origin)
}

spec fn has_mixed_origins(net: Net, before: [u64], hashes: [u64]) -> Bool {
  hashes.size <= before.size and before.size == net.nodes.size and every at, hash in hashes {
    hash == origins_hash(net, before, at, net.nodes[at].origins.size)
  }
}

// What a reader with this hash adds to the total of `node`, by the first `count` of its origins.
spec fn shares_of(origins: [Source], count: Int, hash: u64, node: Int) -> Int {
  require 0 <= count <= origins.size, count <= Size.largest()
  decreases count

  if count == 0 { return 0 }
  before = shares_of(origins, count - 1, hash, node)
  if origins[count - 1] is :output(from) and from.box == node {
    before + share(hash, count - 1, from.port)
  } else {
    before
  }
}

spec fn reader_share(net: Net, hashes: [u64], reader: Int, node: Int) -> Int {
  if reader < 0 or reader >= net.nodes.size or reader >= hashes.size { return 0 }
  origins = net.nodes[reader].origins
  shares_of(origins, origins.size, hashes[reader], node)
}

// What all the nodes from `first` on add to the total of `node`.
spec fn shares_from(net: Net, hashes: [u64], first: Int, node: Int) -> Int {
  range_list(first, net.nodes.size).sum(reader => reader_share(net, hashes, reader, node))
}

spec fn wrapped(total: Int) -> u64 { u64(total.floor_mod(1 << 64)) }

spec fn has_mixed_readers(net: Net, before: [u64], hashes: [u64]) -> Bool {
  hashes.size == before.size and before.size == net.nodes.size and every at, hash in hashes {
    hash == mixed(before[at], wrapped(shares_from(net, hashes, 0, at)))
  }
}

proof fn adds_a_reader(net: Net, earlier: [u64], hashes: [u64], at: Int, node: Int) {
  require earlier.size == hashes.size, hashes.size == net.nodes.size, 0 <= at < hashes.size
  require every later in at + 1..hashes.size { hashes[later] == earlier[later] }
  claim shares_from(net, hashes, at, node)
    == shares_from(net, earlier, at + 1, node) + reader_share(net, hashes, at, node)

  sum_same(
    range_list(at + 1, hashes.size),
    reader => reader_share(net, hashes, reader, node),
    reader => reader_share(net, earlier, reader, node),
  )
}

spec data Renumbering { ours: Net, theirs: Net, partners: List<Size> }

spec fn Renumbering.is_valid(self) -> Bool { @ours.renumbers_to(@theirs, @partners) }

proof fn Renumbering.same_origins_hash(self, before: Both<u64>, at: Int, count: Int) {
  require @is_valid(), before.are_shared_by(@partners), before.theirs.size == @partners.size
  require 0 <= at < @partners.size, 0 <= count <= @ours.nodes[at].origins.size
  claim origins_hash(@ours, before.ours, at, count)
    == origins_hash(@theirs, before.theirs, @partners[at], count)
  decreases (at, count)

  if count > 0 {
    @same_origins_hash(before, at, count - 1)
    if @ours.nodes[at].origins[count - 1] is :output(from) {
      @same_origins_hash(before, from.box, @ours.nodes[from.box].origins.size)
    }
  }
}

proof fn Renumbering.shares_forward(self, before: Both<u64>, after: Both<u64>) {
  require @is_valid(), before.are_shared_by(@partners)
  require after.ours.size == @partners.size, after.theirs.size == @partners.size
  require has_mixed_origins(@ours, before.ours, after.ours),
    has_mixed_origins(@theirs, before.theirs, after.theirs)
  claim after.are_shared_by(@partners)

  prove every at, partner in @partners { after.ours[at] == after.theirs[partner] } by {
    @same_origins_hash(before, at, @ours.nodes[at].origins.size)
  }
}

// Only a later node adds anything, so the readers' hashes only have to agree after `node`.
proof fn Renumbering.same_share(self, hashes: Both<u64>, reader: Int, count: Int, node: Int) {
  spec ours = @ours.nodes[reader].origins
  spec theirs = @theirs.nodes[@partners[reader]].origins

  require @is_valid(), hashes.ours.size == @partners.size, hashes.theirs.size == @partners.size
  require 0 <= node < @partners.size, 0 <= reader < @partners.size, 0 <= count <= ours.size
  require reader <= node or hashes.ours[reader] == hashes.theirs[@partners[reader]]

  claim shares_of(ours, count, hashes.ours[reader], node)
    == shares_of(theirs, count, hashes.theirs[@partners[reader]], @partners[node])

  decreases count

  if count > 0 { @same_share(hashes, reader, count - 1, node) }
}

// What each node adds to the total of `node`.
spec fn shares_to(net: Net, hashes: [u64], node: Int) -> [Int] {
  claim result.sum() == shares_from(net, hashes, 0, node)

  range_list(0, net.nodes.size).map(reader => reader_share(net, hashes, reader, node))
}

// The order of a sum's terms doesn't matter.
proof fn sums_renumber(partners: [Size], ours: [Int], theirs: [Int]) {
  require has_each_once(partners, theirs.size), ours.size == theirs.size
  require every at, partner in partners { ours[at] == theirs[partner] }
  claim ours.sum() == theirs.sum()

  sums_renumber_up_to(partners, ours, theirs, theirs.size)
  pigeonhole_in_range(partners, partner => partner, 0, theirs.size)

  // Importers repeat this proof without proofs/found, so it shouldn't need a long search.
  prove identical(terms_among(partners, theirs.size, theirs), theirs)
}

proof fn sums_renumber_up_to(partners: [Size], ours: [Int], theirs: [Int], count: Int) {
  require has_each_once(partners, theirs.size), ours.size == theirs.size, 0 <= count <= ours.size
  require every at, partner in partners { ours[at] == theirs[partner] }
  claim ours[..count].sum() == terms_among(partners, count, theirs).sum()
  decreases count

  if count > 0 {
    sums_renumber_up_to(partners, ours, theirs, count - 1)
    last = partners[count - 1]
    prove terms_among(partners, count, theirs)
      == terms_among(partners, count - 1, theirs).with_item_at(last, theirs[last])
  }
}

// The terms of the first `count` partners, with 0 for the rest.
spec fn terms_among(partners: [Size], count: Int, terms: [Int]) -> [Int] {
  range_list(0, terms.size).map(at => if is_among(partners, count, at) { terms[at] } else { 0 })
}

spec fn is_among(partners: [Size], count: Int, node: Int) -> Bool {
  any at, partner in partners { at < count and partner == node }
}

proof fn Renumbering.shares_back_from(self, before: Both<u64>, after: Both<u64>, first: Int) {
  require @is_valid(), before.are_shared_by(@partners), 0 <= first <= @partners.size
  require has_mixed_readers(@ours, before.ours, after.ours),
    has_mixed_readers(@theirs, before.theirs, after.theirs)
  claim every at in first..@partners.size { after.ours[at] == after.theirs[@partners[at]] }
  decreases @partners.size - first

  if first == @partners.size { return }
  @shares_back_from(before, after, first + 1)
  ours = shares_to(@ours, after.ours, first)
  theirs = shares_to(@theirs, after.theirs, @partners[first])
  prove every reader, partner in @partners { ours[reader] == theirs[partner] } by {
    @same_share(after, reader, @ours.nodes[reader].origins.size, first)
  }

  sums_renumber(@partners, ours, theirs)
}

proof fn Renumbering.shares_back(self, before: Both<u64>, after: Both<u64>) {
  require @is_valid(), before.are_shared_by(@partners)
  require has_mixed_readers(@ours, before.ours, after.ours),
    has_mixed_readers(@theirs, before.theirs, after.theirs)
  claim after.are_shared_by(@partners)

  @shares_back_from(before, after, 0)
}
