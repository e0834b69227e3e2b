type Small = Int where -3 <= it <= 6  // With so few amounts, totals are often equal.

test "sets with equal totals share a bucket, and none is dropped" {
  group = Group.new([999, 10, 10, 20], 1, 4)
  expect group.buckets.map(bucket => bucket.total) == [0, 10, 20, 30, 40]
  expect group.buckets[3] == Bucket { total: 30, count: 2, common: 0b1000 }
  expect group.sets_in(2) == [0b0110, 0b1000]
  expect group.lowest() == 0 and group.highest() == 40
}

test "a group with no invoices has just the empty set" {
  expect Group.new([5], 1, 1).buckets == [Bucket { total: 0, count: 1, common: 0 }]
}

test "every set is in the one bucket that has its total" (drawn: List<Small>) {
  amounts: List<Cents> = drawn.first_items(7).map(amount => Cents(amount))
  group = Group.new(amounts, 0, amounts.size)
  var seen = List<Selection>()
  for index, bucket in group.buckets {
    expect index == 0 or group.buckets[index - 1].total < bucket.total
    var common = ~u64(0)
    for set in group.sets_in(index) {
      var total = 0
      for position, amount in amounts {
        if (set >> position) & 1 == 1 { total += amount }
      }

      expect total == bucket.total
      common &= set
      seen.push(set)
    }

    expect bucket.common == common
  }

  expect seen.sorted() == List.filled_by(1 << amounts.size, set => u64(set))
}
