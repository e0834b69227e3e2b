import random
import ./group { everything }
import ./listing { Listing }
import ./plain

fn Verdict.summary(self) -> (Bool, u64, List<Int>) {
  (@is_finished, @count, @certainly_paid().map(it => Int(it)))
}

test "tallies find the same certain invoices as trying every set" (seed: u64) {
  var rng = random.new(seed)
  spread = [6, 40, 2000][rng.below(3)]
  drawn = List.filled_by(rng.below(11), _ => rng.below(spread) - spread / 6)
  amount = max(drawn.filter(_ => rng.below(3) > 0).sum(), 1)
  payment = Payment { amount, max_fee: rng.below(3) }
  sets = plain.matching_sets(drawn, amount, payment.max_fee)

  amounts = drawn.map(it => Cents(it))
  for candidates in [everything, sample_common(Halves.new(amounts), payment, everything)] {
    verdict = by_tally(amounts, payment, candidates, Deadline.new(none))
    expect verdict.summary() == (true, u64(sets.size), plain.in_every_set(sets))
  }
}

test "with enough invoices for a tally, it agrees with counting by total" {
  var drawn = List.filled_by(36, i => 200 + 2 * (i * i * i % 997))
  (odd_one, large_one) = (each(0, 17, 35), 20)
  drawn[odd_one] += 1
  drawn[large_one] = 50_000
  payment = Payment { amount: 65_001 }
  amounts = drawn.map(it => Cents(it))
  var listing = Listing.new(Halves.new(amounts), payment), sets = List<Selection>()
  listing.add_sets(edit sets, each(0, 20))
  progress = listing.progress()
  halves = listing.into_halves()
  expect is_tally_quicker(amounts, payment, halves)

  count = plain.count_sets(drawn, payment.amount, 0)
  expect reach(amounts, payment, halves, progress, Deadline.new(none)).summary()
    == (true, count, [odd_one, large_one].sorted().list())

  // A tally that runs out of time calls nothing certain.
  stopped = reach(amounts, payment, halves, progress, Deadline.new(0s))
  expect not stopped.is_finished and stopped.count < count and stopped.certainly_paid().is_empty()
}

test "a recount copes with candidates that come to far more than the payment" {
  amounts: List<Cents> = [500_000_000, 400_000_000, 1]
  verdict = by_tally(amounts, Payment { amount: 1 }, everything, Deadline.new(none))
  expect verdict.summary() == (true, 1, [2])
}
