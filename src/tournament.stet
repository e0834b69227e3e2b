// A min-heap in the form of a tournament: each key stays in a leaf of its own, and each node above
// holds the smaller of its two children.
//
// Replacing a key follows a path that's known in advance, so it takes no unpredictable branch, and
// no load has to wait for a comparison. Sifting down an ordinary binary heap has one or the other.

// The root is at 1, node n's children are at 2n and 2n + 1, and the leaves are the second half.
pub type Tournament { nodes: List<Int> } where nodes.size >= 2, nodes.size % 2 == 0
  claim every node in 1..@nodes.size / 2 { is_settled(@nodes, node) }

spec fn is_settled(nodes: [Int], node: Int) -> Bool {
  1 <= node
    and 2 * node + 1 < nodes.size
    and nodes[node] == min(nodes[2 * node], nodes[2 * node + 1])
}

pub spec fn Tournament.leaves(self) -> [Int] { @nodes[@nodes.size / 2..] }

pub fn Tournament.new(keys: [Int]) -> Tournament {
  require keys.size > 0
  claim result.leaves() == keys

  var nodes = List.filled(keys.size, 0)
  nodes.extend(keys)
  for node in reverse 1..keys.size { nodes[node] = min(nodes[2 * node], nodes[2 * node + 1]) }
  Tournament { nodes }
}

pub inline fn Tournament.smallest(self) -> Int {
  claim every key in @leaves() { result <= key }
  claim @leaves().has(result)

  // By induction from the root, since no node is smaller than its parent.
  prove every node in 1..@nodes.size { @nodes[1] <= @nodes[node] }

  proof comes_from_a_leaf(self, 1)
  @nodes[1]
}

proof fn comes_from_a_leaf(heap: Tournament, node: Int) {
  require 1 <= node < heap.nodes.size
  claim heap.leaves().has(heap.nodes[node])
  decreases heap.nodes.size - node

  if node < heap.nodes.size / 2 {
    comes_from_a_leaf(heap, 2 * node)
    comes_from_a_leaf(heap, 2 * node + 1)
  }
}

pub inline fn Tournament.set(edit self, leaf: Size, key: Int) {
  require leaf < @nodes.size / 2
  claim @leaves() == (old self).leaves().with_item_at(leaf, key)

  var node = @nodes.size / 2 + leaf, winner = key
  @nodes[node] = winner
  while node > 1 {
    // Only the parent of the node that was just written can be out of date.
    invariant winner == @nodes[node]
    invariant every other in 1..@nodes.size / 2 { other == node / 2 or is_settled(@nodes, other) }

    winner = min(winner, @nodes[node ^ 1])
    node >>= 1
    @nodes[node] = winner
  }
}
