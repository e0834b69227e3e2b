// The Schroeppel-Shamir search for the sets of invoices that match a payment.
//
// The invoices are split into a left half and a right half, of two groups each. The left half's
// totals are streamed upward and the right half's downward. With a fee, one left total can match a
// run of right totals, and the next one can match some of them again, so that run is kept in a
// window. It has at most one entry for each cent of the fee, and one more.
import ./group { Bucket, Group, Selection, max_invoices }
import ./money { Cents }
import ./payment { Answer, Payment }
import ./stream { Stream }

const everything = ~u64(0)

pub type Search {
  pub readonly payment: Payment,
  amounts: List<Cents>,
  rising: Stream,
  falling: Stream,
  window: Deque<Bucket> = Deque(),
  sets_in_window: u64 = 0,
  is_listing: Bool = true,

  // How many sets have matched so far. Only the empty set can never match, so this fits.
  pub readonly count: u64 = 0,

  // The invoices of each half that are in every set that has matched.
  left_common: Selection = everything,
  right_common: Selection = everything,
}

pub fn Search.new(amounts: [Cents], payment: Payment) -> Search {
  require amounts.size <= max_invoices

  var rising = Stream.new(quarter(amounts, 0), quarter(amounts, 1), :rising)
  var falling = Stream.new(quarter(amounts, 2), quarter(amounts, 3), :falling)

  // Each stream starts at its first total that the other half could bring to the payment.
  rising.seek(payment.lowest_total() - falling.highest())
  falling.seek(payment.highest_total() - rising.lowest())
  Search { payment, amounts, rising, falling }
}

fn quarter(amounts: [Cents], index: Size) -> Group {
  Group.new(amounts, amounts.size * index / 4, amounts.size * (index + 1) / 4)
}

// It's finished once either half has no total left that could match.
pub fn Search.is_finished(self) -> Bool {
  @rising.is_finished() or (@falling.is_finished() and @window.is_empty())
}

// Returns the positions of the invoices that are known to be in every matching set.
pub fn Search.certainly_paid(self) -> List<Size> {
  // Nothing is certain if there may be more sets to find, or if no set explains the payment.
  claim if not @is_finished() or @count == 0 { result.is_empty() }

  // Otherwise it's just the invoices that the search found in every set.
  claim if @is_finished() and @count > 0 {
    every position in 0..max_invoices {
      result.has(position) == group.has(@left_common | @right_common, position)
    }
  }

  if not @is_finished() or @count == 0 { return [] }
  group.positions(@left_common | @right_common)
}

// Moves the streams on by a total that matches, or past a band of those that don't. Once the search
// is finished, it finds nothing more.
//
// Each set that matches is passed to `visit`, until that first returns false. After that, sets are
// still counted, and still decide what's certain.
pub fn Search.step<E>(edit self, visit: fn(Answer) -> Bool fails E) {
  if @is_finished() { return }
  (lowest, highest) = (@payment.lowest_total(), @payment.highest_total())
  if @window.is_empty() and not stream.skip_misses(edit @rising, edit @falling, lowest, highest) {
    return
  }

  // The left totals only rise, so a right total that's too high now will never match again.
  left_total = @rising.next_total()
  while @window.first() is some(oldest) and left_total + oldest.total > highest {
    @sets_in_window -= oldest.count
    _ = @window.pop_front()
  }

  if not @falling.is_finished() and left_total + @falling.next_total() >= lowest {
    right = @falling.next_bucket()
    if left_total + right.total <= highest {
      @window.push_back(right)
      @sets_in_window += right.count
      @right_common &= right.common
    }

    return
  }

  // The window now has exactly the right totals that match this left one.
  if not @window.is_empty() {
    left = @rising.next_bucket()
    @count += left.count * @sets_in_window
    @left_common &= left.common
    if @is_listing { @is_listing = @list_matches(left.total, visit) }
  }
}

// Visits the sets that a left total makes with the window. Returns false once `visit` has.
fn Search.list_matches<E>(self, left_total: Int, visit: fn(Answer) -> Bool fails E) -> Bool {
  group.each_set(@rising.rows, @rising.columns, left_total, left_set => {
    @window.all(right => {
      group.each_set(@falling.rows, @falling.columns, right.total, right_set => {
        answer = @payment.check(@amounts, left_set | right_set)
          else panic("the search found a set that doesn't add up")
        visit(answer)
      })
    })
  })
}
