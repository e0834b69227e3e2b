// A min-heap in the form of a tournament: each key stays in a leaf of its own, and each node above
// holds the smaller of its two children.
//
// Leaves never move, so all of the keys below a bound can be found and replaced in one trip down
// the tree and back, with no unpredictable branch. An ordinary binary heap would sift for each of
// them.

// The root is at 1, node n's children are at 2n and 2n + 1, and the leaves are the second half.
pub type Tournament {
  nodes: List<Int>,
  queue: List<u32>,  // scratch space for `replace_below`
} where nodes.size >= 2, nodes.size % 2 == 0
  claim every node in 1..@nodes.size / 2 { is_settled(@nodes, node) }

spec fn is_settled(nodes: [Int], node: Int) -> Bool {
  1 <= node
    and 2 * node + 1 < nodes.size
    and nodes[node] == min(nodes[2 * node], nodes[2 * node + 1])
}

pub spec fn Tournament.leaves(self) -> [Int] { @nodes[@nodes.size / 2..] }

pub fn Tournament.filled(size: Size, key: Int) -> Tournament {
  require size > 0
  claim result.leaves().size == size and result.leaves().all(leaf => leaf == key)

  Tournament { nodes: List.filled(2 * size, key), queue: List.filled(2 * size, u32(0)) }
}

// Replaces every key. It asks for the new ones in the order of their leaves.
pub inline fn Tournament.refill(edit self, key_of: fn(Size) -> Int) {
  size = @nodes.size / 2
  for leaf in 0..size { @nodes[size + leaf] = key_of(leaf) }
  for node in reverse 1..size { @nodes[node] = min(@nodes[2 * node], @nodes[2 * node + 1]) }
}

pub inline fn Tournament.smallest(self) -> Int {
  claim every key in @leaves() { result <= key }
  claim @leaves().has(result)

  // By induction from the root, since no node is smaller than its parent.
  prove every node in 1..@nodes.size { @nodes[1] <= @nodes[node] }

  proof comes_from_a_leaf(self, 1)
  @nodes[1]
}

proof fn comes_from_a_leaf(heap: Tournament, node: Int) {
  require 1 <= node < heap.nodes.size
  claim heap.leaves().has(heap.nodes[node])
  decreases heap.nodes.size - node

  if node < heap.nodes.size / 2 {
    comes_from_a_leaf(heap, 2 * node)
    comes_from_a_leaf(heap, 2 * node + 1)
  }
}

// Replaces each key that's below the bound with `new_key(leaf, key)`, in the order of their leaves.
pub inline fn Tournament.replace_below(edit self, bound: Int, new_key: fn(Size, Int) -> Int) {
  // The other keys are left alone.
  claim @leaves().size == (old self).leaves().size
  claim every leaf, key in (old self).leaves() {
    if key >= bound { @leaves()[leaf] == key }
  }

  if @nodes[1] >= bound { return }

  // Goes down level by level. A child is always stored, but only counted if it's below the bound.
  first_leaf = @nodes.size / 2
  var parents: Size = 0, queued: Size = 1
  @queue[0] = 1
  while parents < queued and @queue[parents] < first_leaf {
    invariant parents <= queued <= @queue.size and @queue[0] == 1
    invariant every at in 0..queued { 1 <= @queue[at] < @nodes.size and @nodes[@queue[at]] < bound }
    invariant every at in 1..queued { is_queued(@queue, min(at, parents), Int(@queue[at]) / 2) }

    child = 2 * Int(@queue[parents])
    parents += 1
    @queue[queued] = u32(child)
    queued += Int(@nodes[child] < bound)
    @queue[queued] = u32(child + 1)
    queued += Int(@nodes[child + 1] < bound)
  }

  for at in parents..queued {
    node = Int(@queue[at])
    @nodes[node] = new_key(node - first_leaf, @nodes[node])
  }

  for at in reverse 0..parents {
    // Only the nodes that are still to come can be out of date.
    invariant every other in 1..first_leaf {
      is_queued(@queue, at, other) or is_settled(@nodes, other)
    }

    node = Int(@queue[at])
    @nodes[node] = min(@nodes[2 * node], @nodes[2 * node + 1])
  }
}

spec fn is_queued(queue: [u32], end: Int, node: Int) -> Bool {
  any at in 0..min(end, queue.size) { queue[at] == node }
}
