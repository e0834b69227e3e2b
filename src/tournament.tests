test "it always knows the smallest key" (first: i8, others: List<i8>, changes: List<(u8, i8)>) {
  var keys = others.map(key => Int(key)) + [Int(first)]
  var heap = Tournament.new(keys)
  expect keys.min() == heap.smallest()
  for (choice, key) in changes {
    leaf = Int(choice) % keys.size
    keys[leaf] = key
    heap.set(leaf, key)
    expect keys.min() == heap.smallest()
  }
}
