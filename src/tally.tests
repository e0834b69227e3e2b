import clock { FakeClock }
import random
import ./money
import ./plain

fn count(amounts: [Int], lowest: Int, highest: Int) -> u64 {
  counted = Tally.new(amounts, lowest, highest).count(Deadline.new(none))
  expect counted.is_finished
  counted.sets
}

test "a tally agrees with trying every set" (seed: u64) {
  var rng = random.new(seed)

  // The larger spreads take several bands and stretches, and a fee may be wider than a band.
  spread = [4, 40, 3000, 20_000][rng.below(4)]
  amounts = List.filled_by(rng.below(13), _ => rng.below(spread) - spread / 4)
  lowest = amounts.filter(_ => rng.below(2) == 0).sum() - rng.below(2) * rng.below(spread)
  fee = [0, rng.below(4), rng.below(spread)][rng.below(3)]
  expect count(amounts, lowest, lowest + fee) == u64(plain.matching_sets(amounts, lowest, fee).size)
}

test "a tally agrees on every small case" {
  var amounts = List<Int>()
  for _ in 0..each(0..4) { amounts.push(each(-1, 0, 1, 2)) }
  for lowest in -2..=5 {
    fee = lowest.abs() % 3
    expect count(amounts, lowest, lowest + fee)
      == u64(plain.matching_sets(amounts, lowest, fee).size)
  }
}

test "a tally of many invoices agrees with counting by total" {
  var rng = random.new(each(u64(1), u64(2)))
  amounts = List.filled_by(27, _ => 100 + rng.below(6000)) + [500, 500, 500, 1250, 1250]
  lowest = amounts.sum() * each(1, 5, 8) / 10
  fee = each(0, 250)
  expect count(amounts, lowest, lowest + fee) == plain.count_sets(amounts, lowest, fee)
}

test "a tally of many invoices, credit notes and zeros agrees with counting by total" (seed: u64) {
  var rng = random.new(seed)
  amounts = plain.mixed_amounts(edit rng, 13 + rng.below(32), [20, 1500][rng.below(2)])

  // A recount may ask for totals that are below zero.
  lowest = amounts.filter(_ => rng.below(2) == 0).sum() - rng.below(2) * rng.below(5000)
  fee = [0, rng.below(30), rng.below(2 * band_size)][rng.below(3)]
  expect count(amounts, lowest, lowest + fee) == plain.count_sets(amounts, lowest, fee)
}

test "the longest lists, with credit notes and zeros, agree with counting by total" {
  var rng = random.new(1)
  amounts = plain.mixed_amounts(edit rng, each(56, 64), 2000)
  expect amounts.count(amount => amount < 0) > 2 and amounts.count(amount => amount == 0) > 1

  (lowest, fee) = (amounts.sum() / 2 + 700, each(0, 25))
  expect count(amounts, lowest, lowest + fee) == plain.count_sets(amounts, lowest, fee)
}

test "a stretch that a large fee makes wide is counted over several rounds" {
  amounts: List<Int> = [9000, 12_345, 20_001, 30_000, 41_000, 777, -5000, each(15_000, 15_001)]
  fee = 5 * band_size + 3
  expect count(amounts, 40_000, 40_000 + fee) == u64(plain.matching_sets(amounts, 40_000, fee).size)
}

test "every invoice is in one group, and no group is too large" (drawn: List<u8>, size: u8) {
  amounts = List.filled_by(Int(size) % 65, at => 1 + Int(drawn.get(at) else 7) % 40)
  groups = split(amounts)
  all = [groups.left_rows, groups.left_columns, groups.right_rows, groups.right_columns]
  expect all.flatten().sorted() == amounts.sorted()
  expect all.all(it => it.size <= amounts.size / 4 + grid.extra_column_invoices)
  expect groups.left_rows.size + groups.left_columns.size <= max_invoices / 2
}

test "amounts and fees that are too large to tally are left to a search" {
  expect Tally.new([grid.max_cell_total, 1], 1, 1).cost() is none
  expect Tally.new([max_fee, 6], 1, 2 + max_fee).cost() is none
}

test "a payment or a fee may be far more than the invoices come to" {
  expect count([5, 6], money.max_cents, money.max_cents) == 0
  expect count([5, 6], 1, money.max_cents) == 3
}

test "a stretch may be stopped at any cent" (seed: u64) {
  var rng = random.new(seed)
  largest = [20, 6000][rng.below(2)]
  amounts = plain.mixed_amounts(edit rng, rng.below(24), largest)
  lowest = amounts.filter(_ => rng.below(2) == 0).sum()
  fee = [0, rng.below(3 * largest)][rng.below(2)]
  tally = Tally.new(amounts, lowest, lowest + fee)
  (left, right) = (Left.new(tally.groups), tally.right_grid())
  var sets = u64(0), stretches = tally.stretches(2 * band_size)
  for edit stretch in stretches {
    while not stretch.is_counted {
      tally.advance(left, right, edit stretch, 1 + rng.below(2 * largest))
    }

    sets += stretch.sets
  }

  expect sets << tally.zeros == plain.count_sets(amounts, lowest, fee)
}

test "a tally that's short of time takes more rounds, and gets the same count"
    with Clock = FakeClock { frozen: true } {
  var rng = random.new(1)
  amounts = List.filled_by(52, _ => 400 + rng.below(4600))
  half = amounts.sum() / 2
  tally = Tally.new(amounts, half, half)
  expected = Count { sets: plain.count_sets(amounts, half, 0), is_finished: true }
  expect tally.count(Deadline.new(1h)) == expected
  unhurried = Clock.monotonic.calls.size
  expect tally.count(Deadline.new(1ms)) == expected
  expect Clock.monotonic.calls.size > 2 * unhurried
}

// The clock moves on 10 s each time that it's read.
test "a tally may be suspended until its time is long past"
    with Clock = FakeClock { step: 10_000, frozen: true } {
  expect Tally.new([5, 6, 11], 11, 11).count(Deadline.new(15s))
    == Count { sets: 2, is_finished: true }
}
