// Works out how many sets match, and which invoices are in them all, by whichever way is quicker.
import ./aside
import ./counting { count_with }
import ./deadline { Deadline }
import ./group { Selection, max_invoices }
import ./halves { Halves }
import ./money { Cents }
import ./payment { Payment }
import ./search { Progress, Search }
import ./subsets { has, is_within }
import ./tally { Tally }

// Reading the clock takes about as long as a step of the search.
const steps_between_clock_reads = 64

// A search takes about this many nanoseconds for each cell.
const ns_per_cell = 15

// A tally takes this long to set up, and may have to be repeated to settle what's certain.
const tally_setup_ns = 200_000
const tally_repeats = 4

const sample_steps = 128

pub type Verdict {
  pub readonly is_finished: Bool,
  pub readonly count: u64,  // how many sets match, or have so far
  common: Selection,        // the invoices that are in all of those
}

// If it says that it finished, no matching set went unnoticed or lacks a certain invoice.
pub spec fn Verdict.is_true_of(self, amounts: [Int], payment: Payment) -> Bool {
  every set: Selection {
    if @is_finished and payment.is_met_by(amounts, set) { @count > 0 and is_within(@common, set) }
  }
}

// Returns the positions of the invoices that are known to be in every matching set.
pub fn Verdict.certainly_paid(self) -> List<Size> {
  // Nothing is certain if there may be more sets to find, or if no set explains the payment.
  claim if not @is_finished or @count == 0 { result.is_empty() }

  // Otherwise it's just the invoices that were found to be in every set.
  claim if @is_finished and @count > 0 {
    every position in 0..max_invoices { result.has(position) == has(@common, position) }
  }

  if not @is_finished or @count == 0 { return [] }
  group.positions(@common)
}

pub fn Verdict.of(search: Search) -> Verdict {
  claim result.is_finished == search.is_finished() and result.count == search.count
  claim result.is_true_of(search.halves.amounts, search.payment)

  Verdict { is_finished: search.is_finished(), count: search.count, common: search.common() }
}

// Turns a verdict on the other invoices into one on the whole list, where every set has the chosen.
pub fn Verdict.including(self, chosen: Selection) -> Verdict {
  claim result.is_finished == @is_finished and result.count == @count
  claim every set: Selection {
    if is_within(chosen, set) and is_within(@common, aside.rest_of(chosen, set)) {
      is_within(result.common, set)
    }
  } by {
    if is_within(chosen, set) { aside.comes_back(chosen, set, @common) }
  }

  Verdict { ..self, common: aside.put_back(chosen, @common) }
}

// Goes on from where the listing stopped.
pub fn reach(
  amounts: [Cents],
  payment: Payment,
  take halves: Halves,
  progress: Progress,
  deadline: Deadline,
) -> Verdict {
  proved require halves.is_split() and halves.amounts == amounts
  proved require progress.is_true_of(amounts, payment)
  claim result.is_true_of(amounts, payment)
  claim if by_tally called and result.is_finished { result.count == payment.sets_among(amounts) }

  // It's finished only if all of its tallies are, and it gives up only when its time has run out.
  claim if result.is_finished {
    every Tally.count(_, _) returned counted { counted.is_finished }
  }

  claim result.is_finished or Deadline.is_past(deadline) returned true
  claim if deadline.time is none { result.is_finished }

  is_all_listed = progress.left_total > halves.rising.highest()
  if not is_all_listed and is_tally_quicker(amounts, payment, halves) {
    candidates = sample_common(halves, payment, progress.common)
    return by_tally(amounts, payment, candidates, deadline)
  }

  var search = Search.new(halves, payment, progress)
  loop {
    for _ in 0..steps_between_clock_reads { search.step() }
    if search.is_finished() or deadline.is_past() { return Verdict.of(search) }
  }
}

fn is_tally_quicker(amounts: [Cents], payment: Payment, halves: Halves) -> Bool {
  search_ns = halves.cells_to_search(payment) * ns_per_cell
  search_ns > tally_setup_ns * tally_repeats
    and tally_with(0, amounts, payment).cost() is some(cost)
    and search_ns > (tally_setup_ns + cost) * tally_repeats
}

// Drops from `common` each invoice that's missing from some match in a quick sample. The listing's
// sets are all much alike, so this looks where matches should be most varied: where both halves are
// equally far into their ranges.
fn sample_common(take halves: Halves, payment: Payment, take common: Selection) -> Selection {
  proved require halves.is_split()

  if common == 0 { return 0 }

  (rising, falling) = (halves.rising, halves.falling)
  left_range = rising.highest() - rising.lowest()
  both_ranges = left_range + falling.highest() - falling.lowest()

  // If the payment is below every total, its fee can still reach the lowest ones.
  above_lowest = max(payment.amount - rising.lowest() - falling.lowest(), 0)
  halves.seek(payment, rising.lowest() + above_lowest * left_range / max(both_ranges, 1))
  for _ in 0..sample_steps {
    if common == 0 or halves.rising.is_finished() or halves.falling.is_finished() { break }
    if halves.skip_misses(payment) {
      common &= halves.rising.next_bucket().common | halves.falling.next_bucket().common
    }
  }

  common
}

// A tally doesn't see which invoices a set has. But some invoices are in every set just if there
// are as many sets with them as there are in all. Any invoice that's certain has to be a candidate.
fn by_tally(
  amounts: [Cents],
  payment: Payment,
  candidates: Selection,
  deadline: Deadline,
) -> Verdict {
  claim result.is_true_of(amounts, payment)
  claim if result.is_finished { result.count == payment.sets_among(amounts) }
  claim result.is_finished == every Tally.count(_, _) returned counted { counted.is_finished }
  claim result.is_finished or Deadline.is_past(deadline) returned true
  claim if deadline.time is none { result.is_finished }

  spec (lowest, highest) = (payment.amount, payment.amount + payment.max_fee)
  proof counting.chooses_nothing(amounts, lowest, highest)
  all = tally_with(0, amounts, payment).count(deadline)
  unfinished = Verdict { is_finished: false, count: all.sets, common: 0 }
  if not all.is_finished { return unfinished }

  var common = Selection(0), undecided = List<List<Size>>()
  if all.sets > 0 {
    undecided.push(group.positions(candidates).filter(at => at < amounts.size))
  }

  while undecided.pop() is some(positions) {
    invariant every set: Selection {
      if payment.is_met_by(amounts, set) { is_within(common, set) }
    }

    invariant every Tally.count(_, _) returned counted { counted.is_finished }
    invariant every list in undecided { list.all(position => position < amounts.size) }

    if positions.is_empty() { continue }

    chosen = set_of(positions)
    with_chosen = tally_with(chosen, amounts, payment).count(deadline)
    if not with_chosen.is_finished { return unfinished }
    if with_chosen.sets == all.sets {
      prove every set: Selection {
        if payment.is_met_by(amounts, set) { is_within(chosen, set) }
      } by {
        counting.recounts(chosen, amounts, lowest, highest, set)
        subsets.has_each(chosen, set)
      }

      common |= chosen
    } else if positions.size > 1 {
      undecided.push(positions[..positions.size / 2])
      undecided.push(positions[positions.size / 2..])
    }
  }

  prove every set: Selection {
    if payment.is_met_by(amounts, set) { all.sets > 0 }
  } by {
    counting.recounts(0, amounts, lowest, highest, set)
  }

  Verdict { is_finished: true, count: all.sets, common }
}

fn set_of(positions: [Size]) -> Selection {
  claim every position in 0..max_invoices { has(result, position) == positions.has(position) }

  var set = Selection(0)
  for position in positions { set |= u64(1) << position }
  set
}

// Plans to count the matching sets that have all of the chosen invoices.
fn tally_with(chosen: Selection, amounts: [Cents], payment: Payment) -> Tally {
  claim result.sets()
    == count_with(chosen, amounts, payment.amount, payment.amount + payment.max_fee)

  (others, chosen_total) = aside.set_aside(chosen, amounts)
  Tally.new(others, payment.lowest_total() - chosen_total, payment.highest_total() - chosen_total)
}
