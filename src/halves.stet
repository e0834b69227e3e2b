// The two streams of the Schroeppel-Shamir search.
//
// The invoices are split into a left half and a right half, of two groups each. The left half's
// totals are streamed upward and the right half's downward, so that they meet at the payment.
import parallel
import ./group { Group, max_invoices }
import ./money { Cents }
import ./payment { Payment }
import ./stream { Direction, Stream }

// With fewer, the tables take less time than starting threads does.
const min_invoices_for_threads = 48

pub data Halves { rising: Stream, falling: Stream }
  where rising.direction is :rising, falling.direction is :falling

pub spec fn Halves.is_ready(self) -> Bool { @rising.is_ready() and @falling.is_ready() }

// The streams are empty until `seek` says where they start.
pub fn Halves.new(amounts: [Cents]) -> Halves {
  require amounts.size <= max_invoices

  if amounts.size < min_invoices_for_threads {
    return Halves { rising: half(amounts, :rising), falling: half(amounts, :falling) }
  }

  (rising, falling) =
    parallel.both_complete(() => half(amounts, :rising), () => half(amounts, :falling))
  Halves { rising, falling }
}

fn half(amounts: [Cents], direction: Direction) -> Stream {
  first = if direction is :rising { 0 } else { 2 }
  Stream.new(quarter(amounts, first), quarter(amounts, first + 1), direction)
}

fn quarter(amounts: [Cents], index: Size) -> Group {
  Group.new(amounts, amounts.size * index / 4, amounts.size * (index + 1) / 4)
}

// Skips the left totals below `from`, and whatever the other half couldn't bring to the payment.
pub fn Halves.seek(edit self, payment: Payment, from: Int) {
  claim @is_ready()

  @rising.seek(max(from, payment.lowest_total() - @falling.highest()))
  @falling.seek(payment.highest_total() - from)
}

// Returns about how many cells a whole search would go through.
pub fn Halves.cells_to_search(self, payment: Payment) -> Int {
  (lowest, highest) = (payment.lowest_total(), payment.highest_total())
  @rising.cells_between(lowest - @falling.highest(), highest - @falling.lowest())
    + @falling.cells_between(lowest - @rising.highest(), highest - @rising.lowest())
}

// Returns true if the streams' next cells match the payment, and false if it should be called
// again.
pub inline fn Halves.skip_misses(edit self, payment: Payment) -> Bool {
  proved require @is_ready()
  claim @is_ready()

  stream.skip_misses(edit @rising, edit @falling, payment.lowest_total(), payment.highest_total())
}

// Says whether the next right total is enough to bring this left one up to the payment.
pub inline fn Halves.reaches(self, payment: Payment, left_total: Int) -> Bool {
  not @falling.is_finished() and left_total + @falling.next_total() >= payment.lowest_total()
}
