test "it always knows the smallest key" (first: i8, others: List<i8>, changes: List<(u8, i8)>) {
  var keys = others.map(key => Int(key)) + [Int(first)]
  var heap = Tournament.filled(keys.size, 0)
  heap.refill(leaf => keys[leaf])
  expect keys.min() == heap.smallest()
  for (step, bound) in changes {
    var asked = List<(Int, Int)>(), expected = List<(Int, Int)>()
    heap.replace_below(bound, (leaf, key) => {
      asked.push((leaf, key))
      key + leaf * step % 31 - 9
    })

    for leaf, edit key in keys {
      if key < bound {
        expected.push((leaf, key))
        key += leaf * step % 31 - 9
      }
    }

    expect asked == expected
    expect heap.nodes[keys.size..] == keys
    expect keys.min() == heap.smallest()
  }
}
