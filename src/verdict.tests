import clock { FakeClock }
import random
import ./group { everything }
import ./helpers { certain_positions }
import ./listing { Listing }
import ./plain

fn Verdict.summary(self) -> (Bool, u64, List<Int>) {
  (@is_finished, @count, certain_positions(self))
}

// Lists up to this many sets, and then goes on as main does.
fn list_and_reach(drawn: [Int], payment: Payment, wanted: Size, deadline: Deadline) -> Verdict {
  amounts = drawn.map(it => Cents(it))
  var listing = Listing.new(Halves.new(amounts), payment), sets = List<Selection>()
  listing.add_sets(edit sets, wanted)
  progress = listing.progress()
  reach(amounts, payment, listing.into_halves(), progress, deadline)
}

fn takes_a_tally(drawn: [Int], payment: Payment) -> Bool {
  amounts = drawn.map(it => Cents(it))
  is_tally_quicker(amounts, payment, Halves.new(amounts))
}

// Returns a list in which all but some invoices are for nothing, which keeps its tallies quick.
fn scattered(edit rng: random.Rng, size: Size, some_size: Size, largest: Int) -> List<Int> {
  var amounts = plain.mixed_amounts(edit rng, some_size, largest)
  amounts.grow_to(size, 0)
  rng.shuffle(edit amounts)
  amounts
}

// It moves on a millisecond each time that it's read.
fn ticking_clock() -> FakeClock { FakeClock { step: 1, frozen: true } }

// Returns what `run` gives if its time runs out at each reading of the clock in turn, and lastly if
// it doesn't run out.
fn at_every_time_limit(run: fn(Deadline) -> Verdict) -> List<Verdict> {
  var verdicts = List<Verdict>()
  loop {
    deadline = Deadline.new(Duration.from_ms(verdicts.size + 1))
    verdicts.push(run(deadline))
    if not deadline.is_past() { return verdicts }
  }
}

fn expect_right_or_unfinished(verdicts: [Verdict], count: u64, certain: List<Int>) {
  first_finished = verdicts.find_where(it => it.is_finished) else panic("the last had time enough")
  expect first_finished > 0
  for verdict in verdicts[..first_finished] {
    expect verdict.count <= count and verdict.certainly_paid().is_empty()
  }

  for verdict in verdicts[first_finished..] { expect verdict.summary() == (true, count, certain) }
}

test "tallies find the same certain invoices as trying every set" (seed: u64) {
  var rng = random.new(seed)
  spread = [6, 40, 2000][rng.below(3)]
  drawn = List.filled_by(rng.below(11), _ => rng.below(spread) - spread / 6)
  amount = max(drawn.filter(_ => rng.below(3) > 0).sum(), 1)
  payment = Payment { amount, max_fee: rng.below(3) }
  sets = plain.matching_sets(drawn, amount, payment.max_fee)

  amounts = drawn.map(it => Cents(it))
  for candidates in [everything, sample_common(Halves.new(amounts), payment, everything)] {
    verdict = by_tally(amounts, payment, candidates, Deadline.new(none))
    expect verdict.summary() == (true, u64(sets.size), plain.in_every_set(sets))
  }
}

test "with enough invoices for a tally, it agrees with counting by total" {
  var drawn = List.filled_by(36, i => 200 + 2 * (i * i * i % 997))
  (odd_one, large_one) = (each(0, 17, 35), 20)
  drawn[odd_one] += 1
  drawn[large_one] = 50_000
  payment = Payment { amount: 65_001 }
  amounts = drawn.map(it => Cents(it))
  var listing = Listing.new(Halves.new(amounts), payment), sets = List<Selection>()
  listing.add_sets(edit sets, each(0, 20))
  progress = listing.progress()
  halves = listing.into_halves()
  expect is_tally_quicker(amounts, payment, halves)

  count = plain.count_sets(drawn, payment.amount, 0)
  expect reach(amounts, payment, halves, progress, Deadline.new(none)).summary()
    == (true, count, [odd_one, large_one].sorted().list())

  // A tally that runs out of time calls nothing certain.
  stopped = reach(amounts, payment, halves, progress, Deadline.new(0s))
  expect not stopped.is_finished and stopped.count < count and stopped.certainly_paid().is_empty()
}

test "a tally finds a certain invoice at every position of the longest list" {
  var rng = random.new(1)
  var drawn = scattered(edit rng, 64, 46, 300).map(amount => 16 * amount)

  // Four odd invoices are in every set, as it takes them all to make the last 15 cents of 16.
  first = each(0..16)
  certain = List.filled_by(4, quarter => 16 * quarter + first)
  for quarter, position in certain { drawn[position] += 1 << quarter }

  payment = Payment { amount: drawn.sum() / 32 * 16 + 15 }
  (count, in_all) = plain.by_total(drawn, payment.amount, 0)
  expect in_all == certain and takes_a_tally(drawn, payment)
  expect list_and_reach(drawn, payment, 20, Deadline.new(none)).summary() == (true, count, certain)
}

test "tallies of long lists find the same certain invoices as counting by total" (seed: u64) {
  var rng = random.new(seed)
  var drawn = scattered(edit rng, 37 + rng.below(28), 8 + rng.below(16), 60)

  // The payment may need some large invoices, or nearly all of them.
  for _ in 0..rng.below(5) { drawn[rng.below(drawn.size)] = 500 + rng.below(2000) }
  highest = drawn.sum(amount => max(amount, 0))
  amount = max(highest - rng.below([60, 2000][rng.below(2)]), 1)
  payment = Payment { amount, max_fee: [0, rng.below(30)][rng.below(2)] }
  (count, certain) = plain.by_total(drawn, amount, payment.max_fee)

  verdict = by_tally(drawn.map(it => Cents(it)), payment, everything, Deadline.new(none))
  expect verdict.summary() == (true, count, certain)
  expect list_and_reach(drawn, payment, rng.below(21), Deadline.new(none)).summary()
    == (true, count, certain)
}

test "a recount copes with candidates that come to far more than the payment" {
  amounts: List<Cents> = [500_000_000, 400_000_000, 1]
  verdict = by_tally(amounts, Payment { amount: 1 }, everything, Deadline.new(none))
  expect verdict.summary() == (true, 1, [2])
}

test "a long list agrees with counting by total when nothing or less is due" (seed: u64) {
  var rng = random.new(seed)
  drawn = scattered(edit rng, 37 + rng.below(27), 20 + rng.below(18), 60).map(amount => -amount)
  payment = Payment { amount: -rng.below([1, 600][rng.below(2)]), max_fee: rng.below(3) }
  (count, certain) = plain.by_total(drawn, payment.amount, payment.max_fee)
  expect list_and_reach(drawn, payment, rng.below(21), Deadline.new(none)).summary()
    == (true, count, certain)
}

test "a tally copes with a payment that only a huge fee brings within reach" {
  var rng = random.new(1)
  drawn = List.filled_by(48, at => if at == 0 { 50_000_000 } else { 200 + rng.below(2000) })
  payment = Payment { amount: 25_000 - money.max_cents, max_fee: money.max_cents }
  expect takes_a_tally(drawn, payment)
  expect list_and_reach(drawn, payment, 0, Deadline.new(none)).summary()
    == (true, plain.count_sets(drawn[1..], 0, 25_000), [])
}

test "a time limit that runs out in any recount leaves it unfinished" with Clock = ticking_clock() {
  drawn: List<Int> = [40, 1000, 6, 22, -8, 31, 0, 14]
  (amounts, payment) = (drawn.map(it => Cents(it)), Payment { amount: 1051 })
  (count, certain) = plain.by_total(drawn, payment.amount, 0)
  expect certain == [1, 2, 5]

  verdicts = at_every_time_limit(deadline => by_tally(amounts, payment, everything, deadline))
  expect_right_or_unfinished(verdicts, count, certain)

  // These had counted every set, so they stopped in a recount.
  expect verdicts.count(it => not it.is_finished and it.count == count) > 5
}

test "a time limit that runs out anywhere gives no wrong answer" with Clock = ticking_clock() {
  var drawn = List.filled_by(each(24, 36), i => 200 + 2 * (i * i * i % 997))
  drawn[17] += 1
  payment = Payment { amount: drawn.sum() / 4 * 2 + 1 }
  expect takes_a_tally(drawn, payment) == (drawn.size == 36)

  verdicts = at_every_time_limit(deadline => list_and_reach(drawn, payment, 0, deadline))
  expect_right_or_unfinished(verdicts, plain.count_sets(drawn, payment.amount, 0), [17])
}
