import random
import ./helpers { positions_of }
import ./money { Cents }
import ./plain

test "a huge fee doesn't make a listing keep a half's full list" {
  // Every set but the empty one matches, and each has a total of its own.
  amounts = List.filled_by(34, i => Cents(1 << i))
  var listing = Listing.new(Halves.new(amounts), Payment { amount: 1, max_fee: 1 << 34 })
  var sets = List<Selection>()
  while sets.size < 300_000 {
    listing.add_sets(edit sets, sets.size + 10_000)
    expect listing.window.size <= 1 << group.max_group_size
  }

  // Each of the left half's sets is paired with all of the right half's, from the highest down.
  half = 1 << 17
  pairs = List.filled_by(3 * half, at => u64(at / half + (half - 1 - at % half) * half))
  expect sets == pairs.filter(set => set != 0).first_items(sets.size)
}

test "a window of any size gives the same sets in the same order" (seed: u64) {
  var rng = random.new(seed)
  amounts = plain.mixed_amounts(edit rng, rng.below(11), [6, 60][rng.below(2)])
  payment = Payment { amount: 1 + rng.below(100), max_fee: rng.below([5, 100][rng.below(2)]) }
  halves = Halves.new(amounts.map(it => Cents(it)))
  var listing = Listing { ..Listing.new(halves, payment), room: 1 + rng.below(4) }
  var sets = List<Selection>()
  while not listing.is_finished() { listing.add_sets(edit sets, sets.size + 1 + rng.below(5)) }

  expected = plain.matching_sets(amounts, payment.amount, payment.max_fee)
  expect sets.map(positions_of) == plain.in_printed_order(amounts, expected)
}
