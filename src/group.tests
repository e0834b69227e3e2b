type Small = Int where -3 <= it <= 6  // With so few amounts, totals are often equal.

fn Group.sets_in(self, index: Size) -> List<Selection> {
  List.filled_by(@count(index), number => @set(index, number))
}

test "sets with equal totals share an entry, and none is dropped" {
  group = Group.new([999, 10, 10, 20], 1, 4)
  expect group.totals == [0, 10, 20, 30, 40]
  expect group.count(3) == 2 and group.common(3) == 0b1000
  expect group.sets_in(2) == [0b0110, 0b1000]
  expect group.lowest() == 0 and group.highest() == 40
}

test "a group with no invoices has just the empty set" {
  group = Group.new([5], 1, 1)
  expect group.totals == [0] and group.sets_in(0) == [0] and group.common(0) == 0
}

test "merging gives the same sums as sorting" (drawn: List<i8>) {
  steps = drawn.first_items(8).map(step => Int(step))
  var sums: List<Int> = [0]
  for step in steps { sums.append(sums.map(sum => sum + step)) }
  expect sorted_sums(steps) == sums.sorted()
}

test "every set is in the one entry that has its total" (drawn: List<Small>) {
  amounts: List<Cents> = drawn.first_items(7).map(amount => Cents(amount))
  group = Group.new(amounts, 0, amounts.size)
  var seen = List<Selection>()
  for index, listed_total in group.totals {
    expect index == 0 or group.totals[index - 1] < listed_total
    var common = ~u64(0)
    for set in group.sets_in(index) {
      var total = 0
      for position, amount in amounts {
        if (set >> position) & 1 == 1 { total += amount }
      }

      expect total == listed_total
      common &= set
      seen.push(set)
    }

    expect group.common(index) == common
  }

  expect seen.sorted() == List.filled_by(1 << amounts.size, set => u64(set))
}
