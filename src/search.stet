// Counts the sets of invoices that match a payment, and finds the invoices that are in them all.
//
// With a fee, one left total can match a run of right totals, and the next one can match some of
// them again, so that run is kept in a window.
import ./group { Selection, everything }
import ./halves { Halves, left_total_of }
import ./payment { Payment }
import ./subsets { is_within }
import ./window { Window }

// What's already known when a search starts.
pub data Progress {
  left_total: Int,  // the lowest that's still to be matched
  count: u64 = 0,   // how many sets match with a lower one
  // the invoices that are in those, and in any others that were seen
  common: Selection = everything,
}

// It has taken in every matching set that has a lower left total.
pub spec fn Progress.is_true_of(self, amounts: [Int], payment: Payment) -> Bool {
  every set: Selection {
    if payment.is_met_by(amounts, set) and left_total_of(amounts, set) < @left_total {
      @count > 0 and is_within(@common, set)
    }
  }
}

pub type Search {
  pub readonly payment: Payment,
  pub readonly halves: Halves,
  window: Window,

  // How many sets have matched so far. This fits, since with all 64 invoices to choose from the
  // payment is more than zero, and the empty set can't match.
  pub readonly count: u64,

  // The invoices of each half that are in every set that has matched.
  left_common: Selection,
  right_common: Selection,
}
  claim @halves.is_ready() and @halves.is_split()
  claim @window.is_fed_by(@halves.falling)

  // No matching set is lost along the way.
  claim every set: Selection {
    if @payment.is_met_by(@halves.amounts, set) { @has_taken_in(set) or @is_still_to_come(set) }
  }

spec fn Search.has_taken_in(self, set: Selection) -> Bool {
  @count > 0 and is_within(@left_common, set) and is_within(@right_common, set)
}

// If its right part has come out, the window can't empty until its left part has too.
spec fn Search.is_still_to_come(self, set: Selection) -> Bool {
  is_in_window =
    is_within(@right_common, set) and @window.goes_down_to(@halves.falling.share_of(set))
  @halves.rising.is_ahead(set) and (@halves.falling.is_ahead(set) or is_in_window)
}

pub fn Search.new(take halves: Halves, payment: Payment, progress: Progress) -> Search {
  proved require halves.is_split() and progress.is_true_of(halves.amounts, payment)
  claim result.payment == payment and result.halves.amounts == halves.amounts

  halves.seek(payment, progress.left_total)
  common = progress.common
  Search {
    payment,
    halves,
    window: Window.new(),
    count: progress.count,
    left_common: common,
    right_common: common,
  }
}

// It's finished once either half has no total left that could match.
pub fn Search.is_finished(self) -> Bool {
  @halves.rising.is_finished() or (@halves.falling.is_finished() and @window.is_empty())
}

// Once the search is finished, these are the invoices that are in every matching set.
pub fn Search.common(self) -> Selection {
  claim every set: Selection {
    if @is_finished() and @payment.is_met_by(@halves.amounts, set) {
      @count > 0 and is_within(result, set)
    }
  }

  @left_common | @right_common
}

// Moves the streams on by a total that matches, or past a band of those that don't. It never takes
// long. Once the search is finished, it finds nothing more.
pub fn Search.step(edit self) {
  claim @halves.amounts == old @halves.amounts

  if @is_finished() { return }

  // The left totals only rise, so a right total that's too high now will never match again.
  if not @window.drop_above(@payment.highest_total() - @halves.rising.next_total()) { return }
  if @window.is_empty() and not @halves.skip_misses(@payment) { return }

  prove every set: Selection {
    if @payment.is_met_by(@halves.amounts, set) { @has_taken_in(set) or @is_still_to_come(set) }
  }

  if @halves.reaches(@payment, @halves.rising.next_total()) {
    right = @window.admit(edit @halves.falling)
    @right_common &= right.common
  } else {
    // The window now has exactly the right totals that match this left one.
    prove every set: Selection {
      if @payment.is_met_by(@halves.amounts, set)
          and @halves.rising.share_of(set) == @halves.rising.upcoming_total() {
        not @halves.falling.is_ahead(set)
      }
    }

    left = @halves.rising.next_bucket()
    @count += left.count * @window.sets

    @left_common &= left.common
  }
}
