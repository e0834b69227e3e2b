// The two streams of the Schroeppel-Shamir search.
//
// The invoices are split into a left half and a right half, of two groups each. The left half's
// totals are streamed upward and the right half's downward, so that they meet at the payment.
import parallel
import ./group { Group, Selection, max_group_size, max_invoices }
import ./money { Cents }
import ./payment { Payment }
import ./stream { Direction, Stream }
import ./subsets { has, is_among, total_between, total_of }

// With fewer, the tables take less time than starting threads does.
const min_invoices_for_threads = 48

// With a fee, a left total matches a run of right ones. No more of that run is ever stored than the
// largest table holds.
pub const max_window = 1 << max_group_size

pub type Room = Int where 1 <= it <= max_window

pub data Halves { rising: Stream, falling: Stream, amounts: ProofOnly<List<Int>> }
  where rising.direction is :rising, falling.direction is :falling

// What a set's invoices in the left half of the list come to.
pub spec fn left_total_of(amounts: [Int], set: Selection) -> Int {
  opaque
  total_between(amounts, set, 0, amounts.size / 2)
}

// Each set is its left part and its right part, and its total is the sum of theirs.
pub spec fn Halves.is_split(self) -> Bool {
  every set: Selection {
    @rising.share_of(set) == left_total_of(@amounts, set)
      and @rising.share_of(set) + @falling.share_of(set) == total_of(@amounts, set)
      and (not is_among(@amounts, set) or @rising.part_of(set) | @falling.part_of(set) == set)
  }
}

pub spec fn Halves.is_ready(self) -> Bool { @rising.is_ready() and @falling.is_ready() }

// Neither stream has passed its part of this set.
pub spec fn Halves.is_ahead(self, set: Selection) -> Bool {
  @rising.is_ahead(set) and @falling.is_ahead(set)
}

// The streams are empty until `seek` says where they start.
pub fn Halves.new(amounts: [Cents]) -> Halves {
  require amounts.size <= max_invoices
  claim result.amounts == amounts and result.is_split()

  (rising, falling) = if amounts.size < min_invoices_for_threads {
    (half(amounts, :rising), half(amounts, :falling))
  } else {
    parallel.both_complete(() => half(amounts, :rising), () => half(amounts, :falling))
  }

  prove every set: Selection {
    not is_among(amounts, set) or rising.part_of(set) | falling.part_of(set) == set
  } by {
    subsets.is_two_parts(set, rising.part_of(set), falling.part_of(set))
  }

  Halves { rising, falling, amounts: proof_only(amounts) }
}

fn half(amounts: [Cents], direction: Direction) -> Stream {
  spec start = if direction is :rising { 0 } else { amounts.size / 2 }
  spec end = if direction is :rising { amounts.size / 2 } else { amounts.size }
  claim every set: Selection {
    result.share_of(set) == total_between(amounts, set, start, end)
  }

  claim every set: Selection {
    every position in 0..max_invoices {
      has(result.part_of(set), position) == (start <= position < end and has(set, position))
    }
  }

  first = if direction is :rising { 0 } else { 2 }
  Stream.new(quarter(amounts, first), quarter(amounts, first + 1), direction)
}

fn quarter(amounts: [Cents], index: Size) -> Group {
  Group.new(amounts, amounts.size * index / 4, amounts.size * (index + 1) / 4)
}

// Skips the left totals below `from`, and whatever the other half couldn't bring to the payment.
pub fn Halves.seek(edit self, payment: Payment, from: Int) {
  proved require @is_split()
  claim @is_ready() and @is_split()
  claim every set: Selection {
    if payment.is_met_by(@amounts, set) and left_total_of(@amounts, set) >= from { @is_ahead(set) }
  }

  @rising.seek(max(from, payment.lowest_total() - @falling.highest()))
  @falling.seek(payment.highest_total() - from)
}

// Returns about how many cells a whole search would go through.
pub fn Halves.cells_to_search(self, payment: Payment) -> Int {
  (lowest, highest) = (payment.lowest_total(), payment.highest_total())
  @rising.cells_between(lowest - @falling.highest(), highest - @falling.lowest())
    + @falling.cells_between(lowest - @rising.highest(), highest - @rising.lowest())
}

// Returns true if the streams' next cells match the payment, and false if it should be called
// again.
pub inline fn Halves.skip_misses(edit self, payment: Payment) -> Bool {
  proved require @is_ready() and @is_split()
  claim @is_ready() and @is_split()
  claim every set: Selection {
    if payment.is_met_by(@amounts, set) and (old self).is_ahead(set) { @is_ahead(set) }
  }

  stream.skip_misses(edit @rising, edit @falling, payment.lowest_total(), payment.highest_total())
}

// Says whether the next right total is enough to bring this left one up to the payment.
pub inline fn Halves.reaches(self, payment: Payment, left_total: Int) -> Bool {
  not @falling.is_finished() and left_total + @falling.next_total() >= payment.lowest_total()
}
