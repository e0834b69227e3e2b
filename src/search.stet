// Counts the sets of invoices that match a payment, and finds the invoices that are in them all.
//
// With a fee, one left total can match a run of right totals, and the next one can match some of
// them again, so that run is kept in a window. It has at most one entry for each cent of the fee,
// and one more.
import ./group { Bucket, Selection, everything }
import ./halves { Halves, left_total_of }
import ./payment { Payment }
import ./subsets { is_within }

// What's already known when a search starts.
pub data Progress {
  left_total: Int,  // the lowest that's still to be matched
  count: u64 = 0,   // how many sets match with a lower one
  // the invoices that are in those, and in any others that were seen
  common: Selection = everything,
}

// It has taken in every matching set that has a lower left total.
pub spec fn Progress.is_true_of(self, amounts: [Int], payment: Payment) -> Bool {
  every set: Selection {
    if payment.is_met_by(amounts, set) and left_total_of(amounts, set) < @left_total {
      @count > 0 and is_within(@common, set)
    }
  }
}

pub type Search {
  payment: Payment,
  halves: Halves,
  window: Deque<Bucket> = Deque(),
  sets_in_window: u64 = 0,

  // How many sets have matched so far. Only the empty set can never match, so this fits.
  pub readonly count: u64,

  // The invoices of each half that are in every set that has matched.
  left_common: Selection,
  right_common: Selection,
}
  claim @halves.is_ready() and @halves.is_split()

pub fn Search.new(take halves: Halves, payment: Payment, progress: Progress) -> Search {
  proved require halves.is_split()

  halves.seek(payment, progress.left_total)
  common = progress.common
  Search { payment, halves, count: progress.count, left_common: common, right_common: common }
}

// It's finished once either half has no total left that could match.
pub fn Search.is_finished(self) -> Bool {
  @halves.rising.is_finished() or (@halves.falling.is_finished() and @window.is_empty())
}

// Once the search is finished, these are the invoices that are in every matching set.
pub fn Search.common(self) -> Selection { @left_common | @right_common }

// Moves the streams on by a total that matches, or past a band of those that don't. Once the search
// is finished, it finds nothing more.
pub fn Search.step(edit self) {
  if @is_finished() { return }

  // The left totals only rise, so a right total that's too high now will never match again.
  ceiling = @payment.highest_total() - @halves.rising.next_total()
  while @window.first() is some(oldest) and oldest.total > ceiling {
    @sets_in_window -= oldest.count
    @window.pop_front()
  }

  if @window.is_empty() and not @halves.skip_misses(@payment) { return }

  if @halves.reaches(@payment, @halves.rising.next_total()) {
    right = @halves.falling.next_bucket()
    @window.push_back(right)
    @sets_in_window += right.count
    @right_common &= right.common
  } else {
    // The window now has exactly the right totals that match this left one.
    left = @halves.rising.next_bucket()
    @count += left.count * @sets_in_window
    @left_common &= left.common
  }
}
