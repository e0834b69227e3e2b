import ./money { Cents }

type Small = Int where -3 <= it <= 6  // With so few amounts, totals are often equal.

fn drain(amounts: [Cents], direction: Direction, from: Int) -> List<Bucket> {
  middle = amounts.size / 2
  first = Group.new(amounts, 0, middle)
  second = Group.new(amounts, middle, amounts.size)
  var stream = Stream.new(first, second, direction, from), buckets = List<Bucket>()
  while stream.next() is some(bucket) { buckets.push(bucket) }
  buckets
}

test "a stream rises or falls from where it's told to start" {
  expect drain([1, 2, 10, 20], :rising, 23).map(it => it.total) == [23, 30, 31, 32, 33]
  expect drain([1, 2, 10, 20], :falling, 9).map(it => it.total) == [3, 2, 1, 0]
  expect drain([1, 2, 10, 20], :rising, 34).is_empty()
}

test "cells that tie come out as one bucket" {
  expect drain([5, 5, 5, 100], :falling, 110)[0] == Bucket { total: 110, count: 3, common: 0b1000 }
}

test "a stream matches one table of all the invoices" (drawn: List<Small>, from: Small) {
  amounts: List<Cents> = drawn.first_items(10).map(amount => Cents(amount))
  all = Group.new(amounts, 0, amounts.size).buckets
  expect drain(amounts, :rising, from) == all.filter(it => it.total >= from)
  expect drain(amounts, :falling, from) == all.filter(it => it.total <= from).reversed()
}
