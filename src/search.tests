import random
import ./helpers { certain_positions, positions_of }
import ./listing { Listing }
import ./money { Cents }
import ./plain
import ./verdict { Verdict }

type Small = Int where -3 <= it <= 9  // With so few amounts, totals are often equal.
type SmallPayment = Int where 1 <= it <= 30
type SmallFee = Int where 0 <= it <= 6

fn start(amounts: [Int], amount: Int, max_fee: Int = 0) -> Listing {
  Listing.new(Halves.new(amounts.map(it => Cents(it))), Payment { amount, max_fee })
}

fn take_over(take listing: Listing, amount: Int, max_fee: Int = 0) -> Search {
  progress = listing.progress()
  Search.new(listing.into_halves(), Payment { amount, max_fee }, progress)
}

fn finish(amounts: [Int], amount: Int, max_fee: Int = 0) -> Search {
  var search = take_over(start(amounts, amount, max_fee), amount, max_fee)
  while not search.is_finished() { search.step() }
  search
}

fn Search.verdict(self) -> (u64, List<Int>) { (@count, certain_positions(Verdict.of(self))) }

fn expect_plain_result(amounts: [Int], amount: Int, max_fee: Int) {
  sets = plain.matching_sets(amounts, amount, max_fee)
  in_order = plain.in_printed_order(amounts, sets)

  // The listing may be stopped at any set, or go on to its end.
  for wanted in [0, 1, sets.size / 2, sets.size, sets.size + 1] {
    var listing = start(amounts, amount, max_fee), listed = List<List<Int>>()
    while listed.size < wanted and not listing.is_finished() {
      var batch = List<Selection>()
      listing.add_sets(edit batch, min(wanted - listed.size, 3))
      for set in batch { listed.push(positions_of(set)) }
    }

    expect listed == in_order.first_items(wanted)

    var search = take_over(listing, amount, max_fee)
    while not search.is_finished() {
      expect Verdict.of(search).certainly_paid().is_empty()
      expect search.window.stored.size <= max_fee + 1
      search.step()
    }

    // More steps change nothing.
    for _ in 0..3 { search.step() }

    expect search.verdict() == (u64(sets.size), plain.in_every_set(sets))
  }
}

test "it agrees with trying every set" (drawn: List<Small>, amount: SmallPayment, fee: SmallFee) {
  expect_plain_result(drawn.first_items(10).map(it => Int(it)), amount, fee)
}

test "it agrees on every small case" {
  var amounts = List<Int>()
  for _ in 0..each(0..5) { amounts.push(each(-1, 0, 1, 2)) }
  for amount in 1..=5 {
    for max_fee in 0..=2 { expect_plain_result(amounts, amount, max_fee) }
  }
}

// Here few sets match, so some invoices are certain and others aren't.
test "it agrees when amounts are spread out" (seed: u64) {
  var rng = random.new(seed)
  amounts = List.filled_by(1 + rng.below(11), _ => 1 + rng.below(2000))
  expect_plain_result(amounts, 1 + rng.below(amounts.sum()), rng.below(30))
}

test "it agrees on every small case where nothing or less is due" {
  var amounts = List<Int>()
  for _ in 0..each(0..5) { amounts.push(each(-2, -1, 0, 1)) }
  for amount in -4..=0 {
    for max_fee in 0..=2 { expect_plain_result(amounts, amount, max_fee) }
  }
}

test "it agrees when more is due, or owed back, than any one amount can be" (seed: u64) {
  var rng = random.new(seed)
  most = money.max_cents
  amounts = List.filled_by(rng.below(10), _ => [most, -most, 1][rng.below(3)])
  amount = [-64, 66, rng.below(9) - 4, rng.below(9) - 4][rng.below(4)] * most
  expect_plain_result(amounts, amount, [0, most][rng.below(2)])
}

test "the fee is allowed to the cent, and only above the payment" {
  expect finish([1000], each(975, 1000), 25).verdict() == (1, [0])
  expect finish([1000], each(974, 1001), 25).verdict() == (0, [])
}

test "an invoice isn't used twice" { expect finish([500, 1, 2, 3], 1000).count == 0 }

test "neither of two equal invoices is certain" {
  expect finish([300, 300, 1000, 7], 1300).verdict() == (2, [2])
}

test "forty equal invoices make every set of twenty" {
  expect finish(List.filled(40, 50_000), 1_000_000).verdict() == (137_846_528_820, [])
}

test "the largest amounts, and the largest count" {
  most = money.max_cents
  expect finish(List.filled(64, most), most, most).count == 64 + 64 * 63 / 2
  expect finish(List.filled(63, -most) + [most], most).verdict() == (1, [63])
  expect finish(List.filled(64, 1), 1, 63).verdict() == (u64.max_value(), [])
}

test "listing stops when asked, and counting goes on" {
  wanted = each(1, 2, 69)
  var listing = start(List.filled(8, 5), 20)
  var sets = List<Selection>()
  listing.add_sets(edit sets, wanted)
  expect sets.size == wanted and listing.count() == wanted

  var search = take_over(listing, 20)
  while not search.is_finished() { search.step() }
  expect search.count == 70
}

test "forty invoices agree with counting by total" {
  var rng = random.new(each(u64(1), u64(2)))
  amounts = List.filled_by(40, _ => 100 + rng.below(3000))
  amount = amounts.sum() / each(2, 9)
  max_fee = each(0, 25)
  expect finish(amounts, amount, max_fee).count == plain.count_sets(amounts, amount, max_fee)
}

test "a long list with credit notes and zeros agrees with counting by total" (seed: u64) {
  var rng = random.new(seed)
  amounts = plain.mixed_amounts(edit rng, 13 + rng.below(32), 300)
  highest = amounts.sum(amount => max(amount, 0))
  amount = max(highest - rng.below([300, highest + 1][rng.below(2)]), 1)
  max_fee = [0, rng.below(30)][rng.below(2)]
  expect finish(amounts, amount, max_fee).verdict() == plain.by_total(amounts, amount, max_fee)
}

test "the two plain versions agree" (drawn: List<Small>, amount: SmallPayment, fee: SmallFee) {
  amounts = drawn.first_items(8).map(it => Int(it))
  sets = plain.matching_sets(amounts, amount, fee)
  expect plain.by_total(amounts, amount, fee) == (u64(sets.size), plain.in_every_set(sets))
}

test "the one odd invoice of forty is certain, wherever it is" {
  var amounts = List.filled_by(40, i => 200 + 2 * (i * i % 97))
  odd_one = each(0, 9, 10, 19, 20, 29, 30, 39)
  amounts[odd_one] += 1
  expect finish(amounts, 5001).verdict() == (plain.count_sets(amounts, 5001, 0), [odd_one])
}

test "the last row of the largest tables is reached" {
  amounts = List.filled_by(64, i => 1 << (i % 16))

  // A set matches if it leaves out one of the four invoices for a cent.
  paid = List.filled_by(64, i => i).filter(i => i % 16 != 0)
  expect finish(amounts, amounts.sum() - 1).verdict() == (4, paid)
  expect finish(amounts, 1).verdict() == (4, [])
}

test "a huge fee doesn't make a search keep a half's full list" {
  // Every set but the empty one matches, and each has a total of its own.
  amounts = List.filled_by(34, i => 1 << i)
  var search = take_over(start(amounts, 1, 1 << 34), 1, 1 << 34)
  while not search.is_finished() {
    search.step()
    expect search.window.stored.size <= 1 << group.max_group_size
  }

  expect search.verdict() == ((1 << 34) - 1, [])
}

test "a window of any size gives the same count and certain invoices" (seed: u64) {
  var rng = random.new(seed)
  amounts = plain.mixed_amounts(edit rng, rng.below(15), [6, 60][rng.below(2)])
  (amount, max_fee) = (1 + rng.below(150), rng.below([5, 100][rng.below(2)]))
  window = Window.new(1 + rng.below(4))
  var search = Search { ..take_over(start(amounts, amount, max_fee), amount, max_fee), window }
  while not search.is_finished() { search.step() }
  expect search.verdict() == plain.by_total(amounts, amount, max_fee)
}
