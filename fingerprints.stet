// A hash of the wiring around each node of a net, which doesn't depend on how they're numbered.
//
// Partners always have the same fingerprint. Other nodes may too, which only costs time.

import splitmix
import ./net { Net, Node }
import ./wiring { Source }

// One round sees all that a node leads to, and all that leads to those. The later ones see what's
// off to the side.
const rounds = 3

// Each node starts from its seed, which has to be the same for partners.
pub fn fingerprints_of(net: Net, seeds: [Size]) -> List<u64> {
  var hashes = seeds.map(seed => u64(seed))
  for _ in 0..rounds {
    hashes = with_readers(net.nodes, with_origins(net.nodes, hashes))
  }

  hashes
}

// Mixes each node's hash with those of its origins, in order.
fn with_origins(nodes: [Node], before: [u64]) -> List<u64> {
  var hashes = List<u64>()
  for at, node in nodes {
    var hash = before[at]
    for origin in node.origins { hash = mixed(hash, hash_of(origin, hashes)) }
    hashes.push(hash)
  }

  hashes
}

fn hash_of(origin: Source, hashes: [u64]) -> u64 {
  match origin {
    :input(port) => u64(port)
    :output(from) => mixed(hashes[from.box], u64(from.port))
  }
}

// Mixes each node's hash with those of its readers. They have no order, so they're added up.
fn with_readers(nodes: [Node], before: [u64]) -> List<u64> {
  var hashes = List.filled(nodes.size, u64(0)), totals = List.filled(nodes.size, u64(0))
  for at, node in reverse nodes {
    hashes[at] = mixed(before[at], totals[at])
    for port, origin in node.origins {
      if origin is :output(from) { totals[from.box] +%= share(hashes[at], port, from.port) }
    }
  }

  hashes
}

// What a reader adds for the wire that reaches its port `to` from the origin's port `from`.
fn share(reader: u64, to: Size, from: Size) -> u64 { mixed(mixed(reader, u64(to)), u64(from)) }

fn mixed(hash: u64, more: u64) -> u64 { splitmix.mix(splitmix.mix(hash +% 1) ^ more) }
