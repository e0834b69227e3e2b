// A min-heap in the form of a tournament: each key stays in a leaf of its own, and each node above
// holds the smaller of its two children.
//
// Replacing a key follows a path that's known in advance, so it takes no unpredictable branch, and
// no load has to wait for a comparison. Sifting down an ordinary binary heap has one or the other.

// The root is at 1, node n's children are at 2n and 2n + 1, and the leaves are the second half.
pub type Tournament { nodes: List<Int> } where nodes.size >= 2, nodes.size % 2 == 0

pub fn Tournament.new(keys: [Int]) -> Tournament {
  require keys.size > 0

  var nodes = List.filled(keys.size, 0)
  nodes.extend(keys)
  for node in reverse 1..keys.size { nodes[node] = min(nodes[2 * node], nodes[2 * node + 1]) }
  Tournament { nodes }
}

pub inline fn Tournament.smallest(self) -> Int { @nodes[1] }

pub inline fn Tournament.set(edit self, leaf: Size, key: Int) {
  require leaf < @nodes.size / 2

  var node = @nodes.size / 2 + leaf, winner = key
  @nodes[node] = winner
  while node > 1 {
    winner = min(winner, @nodes[node ^ 1])
    node >>= 1
    @nodes[node] = winner
  }
}
