// A min-heap in the form of a tournament: each key stays in a leaf of its own, and each node above
// holds the smaller of its two children.
//
// Leaves never move, so all of the keys below a bound can be found and replaced in one trip down
// the tree and back, with no unpredictable branch. An ordinary binary heap would sift for each of
// them.

// The key for a leaf that has nothing left to give. It's above any total.
pub const exhausted = 1 << 62

// The root is at 1, node n's children are at 2n and 2n + 1, and the leaves are the second half.
pub type Tournament {
  nodes: List<Int>,
  queue: List<u32>,  // scratch space for `replace_below`

  // How many leaves `replace_below` has gone by, so that its closure's invariants can say that.
  pub readonly reached: ProofOnly<Int> = proof_only(0),
} where nodes.size >= 2, nodes.size % 2 == 0
  claim every node in 1..@nodes.size / 2 { is_settled(@nodes, node) }

spec fn is_settled(nodes: [Int], node: Int) -> Bool {
  1 <= node
    and 2 * node + 1 < nodes.size
    and nodes[node] == min(nodes[2 * node], nodes[2 * node + 1])
}

pub spec fn Tournament.leaves(self) -> [Int] { @nodes[@nodes.size / 2..] }

pub fn Tournament.filled(size: Size, key: Int) -> Tournament {
  require size > 0
  claim result.leaves().size == size and result.leaves().all(leaf => leaf == key)

  Tournament { nodes: List.filled(2 * size, key), queue: List.filled(2 * size, u32(0)) }
}

// Replaces every key. It asks for the new ones in the order of their leaves.
pub inline fn Tournament.refill(edit self, key_of: fn(Int) -> Int) {
  claim @leaves().size == (old self).leaves().size
  claim every leaf, key in @leaves() {
    any ask_for(asked, _) returned answer { asked == leaf and key == answer }
  }

  size = @nodes.size / 2
  for leaf in 0..size { @nodes[size + leaf] = ask_for(leaf, key_of) }
  for node in reverse 1..size { @nodes[node] = min(@nodes[2 * node], @nodes[2 * node + 1]) }
}

pub inline fn Tournament.smallest(self) -> Int {
  claim every key in @leaves() { result <= key }
  claim @leaves().has(result)

  // By induction from the root, since no node is smaller than its parent.
  prove every node in 1..@nodes.size { @nodes[1] <= @nodes[node] }

  proof comes_from_a_leaf(self, 1)
  @nodes[1]
}

proof fn comes_from_a_leaf(heap: Tournament, node: Int) {
  require 1 <= node < heap.nodes.size
  claim heap.leaves().has(heap.nodes[node])
  decreases heap.nodes.size - node

  if node < heap.nodes.size / 2 {
    comes_from_a_leaf(heap, 2 * node)
    comes_from_a_leaf(heap, 2 * node + 1)
  }
}

// Replaces each key that's below the bound with `new_key(leaf, key)`, in the order of their leaves.
pub inline fn Tournament.replace_below(edit self, bound: Int, new_key: fn(Int, Int) -> Int) {
  // The other keys are left alone.
  claim @leaves().size == (old self).leaves().size
  claim every leaf, key in (old self).leaves() {
    if key >= bound { @leaves()[leaf] == key }
  }

  // Each key below the bound is asked about, and its leaf gets the answer.
  claim every leaf, key in (old self).leaves() {
    if key < bound {
      any ask(asked, old_key, _) returned answer {
        asked == leaf and old_key == key and @leaves()[leaf] == answer
      }
    }
  }

  claim 0 <= @reached <= @leaves().size
  claim every leaf, key in (old self).leaves() { leaf < @reached or key >= bound }

  @reached = proof_only(0)
  if @nodes[1] >= bound {
    prove every node in 1..@nodes.size { @nodes[1] <= @nodes[node] }
    return
  }

  first_leaf = @nodes.size / 2
  (parents, queued) = queue_below(@nodes, bound, edit @queue)
  spec before = @nodes
  for at in parents..queued {
    invariant every node in 1..@nodes.size {
      @nodes[node] == before[node]
        or (first_leaf <= node and before[node] < bound and at > 0 and node <= @queue[at - 1])
    }

    invariant @reached == if at == parents { 0 } else { @queue[at - 1] - first_leaf + 1 }
    invariant every done in parents..at {
      any ask(asked, old_key, _) returned answer {
        asked == @queue[done] - first_leaf
          and old_key == before[@queue[done]]
          and @nodes[@queue[done]] == answer
      }
    }

    node = Int(@queue[at])
    prove first_leaf + @reached <= node and @nodes[node] == before[node]
    @nodes[node] = ask(node - first_leaf, @nodes[node], new_key)
    @reached = proof_only(node - first_leaf + 1)
  }

  spec replaced = @nodes
  for at in reverse 0..parents {
    // Only the nodes that are still to come can be out of date.
    invariant every other in 1..first_leaf {
      is_queued(@queue, at, other) or is_settled(@nodes, other)
    }

    invariant every node in first_leaf..@nodes.size { @nodes[node] == replaced[node] }

    node = Int(@queue[at])
    @nodes[node] = min(@nodes[2 * node], @nodes[2 * node + 1])
  }
}

// A claim can't name the calls of a closure, so they go through these.
inline fn ask_for(leaf: Int, key_of: fn(Int) -> Int) -> Int { key_of(leaf) }

inline fn ask(leaf: Int, key: Int, new_key: fn(Int, Int) -> Int) -> Int { new_key(leaf, key) }

// Lists the nodes that are below the bound, in order. Returns how many of them have children, and
// how many there are in all.
inline fn queue_below(nodes: [Int], bound: Int, edit queue: [u32]) -> (Size, Size) {
  proved require nodes.size >= 2 and nodes.size % 2 == 0 and nodes[1] < bound
  proved require every node in 1..nodes.size / 2 { is_settled(nodes, node) }
  claim result.0 <= result.1 <= queue.size
  claim every at in 0..result.1 { 1 <= queue[at] < nodes.size and nodes[queue[at]] < bound }
  claim every at in 0..result.1 { (queue[at] < nodes.size / 2) == (at < result.0) }
  claim is_rising(queue, result.1)
  claim every node in 1..nodes.size {
    if nodes[node] < bound { is_queued(queue, result.1, node) }
  }

  // Goes down level by level. A child is always stored, but only counted if it's below the bound.
  first_leaf = nodes.size / 2
  var parents: Size = 0, queued: Size = 1
  queue[0] = 1
  while parents < queued and queue[parents] < first_leaf {
    invariant parents <= queued <= queue.size and queue[0] == 1 and queued >= 1

    // Children are queued in their parents' order, so the leaves come last.
    invariant is_rising(queue, queued)
    invariant if parents < queued { queue[queued - 1] < 2 * queue[parents] }
    invariant every node in 2..nodes.size {
      if nodes[node] < bound and is_queued(queue, parents, node / 2) {
        is_queued(queue, queued, node)
      }
    }

    child = 2 * Int(queue[parents])
    parents += 1
    queue[queued] = u32(child)
    queued += Int(nodes[child] < bound)
    queue[queued] = u32(child + 1)
    queued += Int(nodes[child + 1] < bound)
  }

  prove every at in parents..queued { queue[at] >= first_leaf }

  // By induction from the root, since a node's parent is below the bound if it is.
  prove every node in 1..nodes.size {
    if nodes[node] < bound { is_queued(queue, queued, node) }
  }

  (parents, queued)
}

spec fn is_queued(queue: [u32], end: Int, node: Int) -> Bool {
  any at in 0..min(end, queue.size) { queue[at] == node }
}

spec fn is_rising(queue: [u32], end: Int) -> Bool {
  every later in 0..min(end, queue.size) {
    every earlier in 0..later { queue[earlier] < queue[later] }
  }
}
