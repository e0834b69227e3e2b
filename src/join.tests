import random
import ./helpers { certain_positions, positions_of }
import ./listing { Listing }
import ./money { Cents }
import ./plain
import ./search { Search }
import ./verdict { Verdict }

test "a join lists sets in order, and a search can take over wherever it stops" (seed: u64) {
  var rng = random.new(seed)

  // With the larger units, different offsets share a slot.
  unit = [1, 1, slot_count, 1_000_000_007][rng.below(4)]
  spread = [4, 40][rng.below(2)]
  amounts = List.filled_by(rng.below(11), _ => (rng.below(spread) - spread / 4) * unit)
  payment = Payment { amount: (spread - rng.below(spread * 3 / 2)) * unit }
  sets = plain.matching_sets(amounts, payment.amount, 0)
  wanted = [rng.below(sets.size + 1), sets.size + 1][rng.below(2)]

  halves = Halves.new(amounts.map(it => Cents(it)))
  var join = Join.new(halves, payment.amount), listed = List<List<Int>>()
  while listed.size < wanted and not join.is_finished() {
    var batch = List<Selection>()
    join.add_sets(edit batch, min(wanted - listed.size, 1 + rng.below(5)))
    for set in batch { listed.push(positions_of(set)) }
  }

  expect listed == plain.in_printed_order(amounts, sets).first_items(wanted)
  expect join.count() == listed.size

  var search = Search.new(halves, payment, join.progress())
  while not search.is_finished() { search.step() }
  expect search.count == u64(sets.size)
  expect certain_positions(Verdict.of(search)) == plain.in_every_set(sets)
}

fn all_sets<T: Lister>(take lister: T) -> List<Selection> {
  var sets = List<Selection>()
  while not lister.is_finished() { lister.add_sets(edit sets, sets.size + 100) }
  sets
}

// The gaps that a large invoice leaves make the bands too wide for the totals that follow.
test "a join agrees with a listing where there are many bands" {
  var rng = random.new(1)
  var amounts = List.filled_by(30, _ => Cents(30_000 + rng.below(370_000)))
  amounts[9] = amounts[10]
  amounts[each(0, 29)] = each(-5000, 90_000_000)
  amounts[14] = 90_000_001
  payment = Payment { amount: 93_000_000 }
  halves = Halves.new(amounts)
  listed = all_sets(Listing.new(halves, payment))
  expect listed.size > 50
  expect all_sets(Join.new(halves, payment.amount)) == listed
  expect all_sets(Join { ..Join.new(halves, payment.amount), band_width: 1 << 30 }) == listed
}

test "a join that keeps missing stops short, so that the clock can be read" {
  // From here, about 2,000 cells of each half tie for every multiple of the unit. The payment is
  // out by an offset that shares their slot, so that's four million misses each time.
  (unit, offset) = (1 << 20, 14_569)
  expect slot_of(offset << 32) == slot_of(0)

  amounts = List.filled_by(44, i => Cents(unit << (i % 11)))
  var join = Join.new(Halves.new(amounts), 4094 * unit - offset), sets = List<Selection>()
  join.halves.rising.reset_heap(2000 * unit)
  join.halves.falling.reset_heap(2000 * unit - join.total)
  join.band_width = 2 * offset
  join.add_sets(edit sets, 1)
  expect sets.is_empty() and join.band_start < 2010 * unit
}
