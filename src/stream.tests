import ./money { Cents }

type Small = Int where -3 <= it <= 6  // With so few amounts, totals are often equal.

fn drain(amounts: [Cents], direction: Direction, from: Int) -> List<Bucket> {
  middle = amounts.size / 2
  first = Group.new(amounts, 0, middle)
  second = Group.new(amounts, middle, amounts.size)
  var stream = Stream.new(first, second, direction), buckets = List<Bucket>()
  stream.seek(from)
  while not stream.is_finished() { buckets.push(stream.next_bucket()) }
  buckets
}

test "a stream rises or falls from where it's told to start" {
  expect drain([1, 2, 10, 20], :rising, 23).map(it => it.total) == [23, 30, 31, 32, 33]
  expect drain([1, 2, 10, 20], :falling, 9).map(it => it.total) == [3, 2, 1, 0]
  expect drain([1, 2, 10, 20], :rising, 34).is_empty()
}

test "cells that tie come out as one bucket" {
  expect drain([5, 5, 5, 100], :falling, 110)[0] == Bucket { total: 110, count: 3, common: 0b1000 }
}

test "a stream matches one table of all the invoices" (drawn: List<Small>, from: Small) {
  amounts: List<Cents> = drawn.first_items(10).map(amount => Cents(amount))
  whole = Group.new(amounts, 0, amounts.size)
  all = List.filled_by(whole.totals.size, at => {
    Bucket { total: whole.totals[at], count: u64(whole.count(at)), common: whole.common(at) }
  })

  expect drain(amounts, :rising, from) == all.filter(it => it.total >= from)
  expect drain(amounts, :falling, from) == all.filter(it => it.total <= from).reversed()
}

test "a stream keeps its order after a band that's far too wide" {
  small = List.filled_by(16, i => Cents(1 << i))
  amounts = small[..8] + [Cents(-40_000_000)] + small[8..] + [Cents(each(7, 900_000_000_000))]
  first = Group.new(amounts, 0, 9)
  second = Group.new(amounts, 9, 18)
  var stream = Stream.new(first, second, :rising), totals = List<Int>()
  stream.seek(-40_000_000 + 65_500)
  stream.band_width = max_band_width
  while not stream.is_finished() {
    expect stream.band.size <= 2 * band_cells + first.totals.size
    cell = stream.next_cell()
    expect cell.total == first.totals[cell.row] + second.totals[cell.column]
    totals.push(cell.total)
  }

  all = first.totals.flat_map(row => second.totals.map(column => row + column))
  expect totals == all.filter(total => total >= -40_000_000 + 65_500).sorted()
}
