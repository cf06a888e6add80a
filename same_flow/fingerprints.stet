// A hash of the wiring around each node of a net, which doesn't depend on how they're numbered.
//
// Partners always have the same fingerprint. Other nodes may too, which only costs time.

import splitmix
import ./net { Net }
import ../wiring { Source, has_each_once, same_ends }

part proofs/fingerprints

// One round sees all that a node leads to, and all that leads to those. The later ones see what's
// off to the side.
const rounds = 3

// A value for each node of two nets.
pub data Both<T: Copy + Owned> { ours: List<T>, theirs: List<T> }

pub spec fn Both.are_shared_by(self, partners: [Size]) -> Bool {
  @ours.size == partners.size and every node, partner in partners {
    partner < @theirs.size and identical(@ours[node], @theirs[partner])
  }
}

// Each node starts from its seed.
pub fn fingerprints_of(ours: Net, theirs: Net, seeds: Both<Size>) -> Both<u64> {
  require seeds.ours.size == ours.nodes.size, seeds.theirs.size == theirs.nodes.size
  claim never panics
  claim result.ours.size == ours.nodes.size, result.theirs.size == theirs.nodes.size
  claim every partners: List<Size> {
    if ours.renumbers_to(theirs, partners) and seeds.are_shared_by(partners) {
      result.are_shared_by(partners)
    }
  }

  var hashes = Both {
    ours: seeds.ours.map(seed => u64(seed)),
    theirs: seeds.theirs.map(seed => u64(seed)),
  }

  for _ in 0..rounds {
    // Partners have the same hashes after each round.
    invariant every partners: List<Size> {
      if ours.renumbers_to(theirs, partners) and seeds.are_shared_by(partners) {
        hashes.are_shared_by(partners)
      }
    }

    forward = Both {
      ours: with_origins(ours, hashes.ours),
      theirs: with_origins(theirs, hashes.theirs),
    }

    back = Both {
      ours: with_readers(ours, forward.ours),
      theirs: with_readers(theirs, forward.theirs),
    }

    prove every partners: List<Size> {
      if ours.renumbers_to(theirs, partners) and hashes.are_shared_by(partners) {
        back.are_shared_by(partners)
      }
    } by {
      Renumbering { ours, theirs, partners }.shares_forward(hashes, forward)
      Renumbering { ours, theirs, partners }.shares_back(forward, back)
    }

    hashes = back
  }

  hashes
}

// Mixes each node's hash with those of its origins, in order.
fn with_origins(net: Net, before: [u64]) -> List<u64> {
  require before.size == net.nodes.size
  claim never panics
  claim result.size == before.size, has_mixed_origins(net, before, result)

  var hashes = List<u64>()
  for at, node in net.nodes {
    invariant hashes.size == at, has_mixed_origins(net, before, hashes)

    var hash = before[at]
    for port, origin in node.origins {
      invariant hash == origins_hash(net, before, at, port)

      hash = mixed(hash, hash_of(origin, hashes))
    }

    hashes.push(hash)
  }

  hashes
}

fn hash_of(origin: Source, hashes: [u64]) -> u64 {
  match origin {
    :input(port) => u64(port)
    :output(from) => mixed(hashes[from.box], u64(from.port))
  }
}

// Mixes each node's hash with those of its readers. They have no order, so they're added up.
fn with_readers(net: Net, before: [u64]) -> List<u64> {
  require before.size == net.nodes.size
  claim never panics
  claim has_mixed_readers(net, before, result)

  var hashes = List.filled(before.size, u64(0)), totals = List.filled(before.size, u64(0))
  for at, node in reverse net.nodes {
    invariant every done in at..before.size { hashes[done] == mixed(before[done], totals[done]) }
    invariant every origin, total in totals {
      total == wrapped(shares_from(net, hashes, at, origin))
    }

    spec earlier = hashes
    hashes[at] = mixed(before[at], totals[at])
    for port, origin in node.origins {
      invariant every done in at..before.size { hashes[done] == mixed(before[done], totals[done]) }
      invariant every other, total in totals {
        total == wrapped(
          shares_from(net, earlier, at + 1, other)
            + shares_of(node.origins, port, hashes[at], other)
        )
      }

      if origin is :output(from) { totals[from.box] +%= share(hashes[at], port, from.port) }
    }

    prove every origin, total in totals {
      total == wrapped(shares_from(net, hashes, at, origin))
    } by {
      adds_a_reader(net, earlier, hashes, at, origin)
    }
  }

  hashes
}

// What a reader adds for the wire that reaches its port `to` from the origin's port `from`.
fn share(reader: u64, to: Size, from: Size) -> u64 { mixed(mixed(reader, u64(to)), u64(from)) }

fn mixed(hash: u64, more: u64) -> u64 { splitmix.mix(splitmix.mix(hash +% 1) ^ more) }
