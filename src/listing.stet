// Lists the sets that match a payment, a batch at a time.
//
// With a fee, one left cell can match a run of right cells, and the next one can match some of them
// again, so that run is kept in a window. A cell only enters it when its sets are about to be
// listed, so a huge fee costs nothing if only a few sets are wanted. If the run is too long for the
// window, it's streamed again for the next left set.
part proofs/listing

import ./group { Selection }
import ./halves { Halves, Room, left_total_of, max_window }
import ./lister { Given, Lister, bands_per_call }
import ./payment { Payment }
import ./search { Progress }
import ./stream { Cell }

pub type Listing {
  pub readonly payment: Payment,
  pub readonly halves: Halves,
  window: Deque<Cell> = Deque(),  // It's empty if there's no left cell to list.
  room: Room = max_window,
  has_overflowed: Bool = false,  // The window has lost the start of its run.
  left: Cell,

  // The next set to list is one of the left cell's, with one of a right cell's.
  left_number: Size = 0,
  window_index: Size = 0,
  right_number: Size = 0,

  given: Given = Given.new(),
}
  // Every matching set has been given, or is still to come.
  claim every set: Selection {
    if @matches(set) {
      @given.sets.has(set) or @is_still_to_come(set, @right_number)
    }
  }

  claim every set: Selection {
    if @matches(set) and @halves.rising.share_of(set) < @left.total { @given.count_below > 0 }
  }
  claim @halves.is_ready() and @halves.is_split()
  claim @window.size <= @room
  claim if @window.is_empty() {
    @window_index == 0 and @right_number == 0 and not @has_overflowed
  }
  claim @window_index <= @window.size and (@window_index < @window.size or @right_number == 0)

// It's for the same invoices and payment, and what it has given since is what the list has gained.
spec fn Listing.follows(
  self,
  before: Listing,
  sets_before: [Selection],
  sets: [Selection],
) -> Bool {
  @payment == before.payment
    and @halves.amounts == before.halves.amounts
    and @given.follows(before.given, sets_before, sets)
}

pub fn Listing.new(take halves: Halves, payment: Payment) -> Listing {
  proved require halves.is_split()
  claim result.payment == payment
    and result.halves.amounts == halves.amounts
    and result.given.sets.is_empty()

  lowest = halves.rising.lowest()
  halves.seek(payment, lowest)
  Listing { payment, halves, left: Cell { total: lowest, row: 0, column: 0 } }
}

pub Listing is Lister {
  spec fn is_match(self, set: Selection) -> Bool { @matches(set) }

  spec fn given_sets(self) -> [Selection] { @given.sets }

  fn count(self) -> Size { @given.count }

  fn is_finished(self) -> Bool {
    @window.is_empty() and (@halves.rising.is_finished() or @halves.falling.is_finished())
  }

  fn add_sets(edit self, edit sets: List<Selection>, size: Size) {
    claim @follows(old self, old sets, sets)

    for _ in 0..bands_per_call {
      if sets.size >= size or @is_finished() { return }
      if not @window.is_empty() or @next_left_cell() { @add_band(edit sets, size) }
    }
  }

  fn progress(self) -> Progress {
    claim result.is_true_of(@halves.amounts, @payment)

    @given.progress(@halves, @left.total, @is_finished())
  }
}

// Stops when the list is full, or when a band ends with no match in hand.
fn Listing.add_band(edit self, edit sets: List<Selection>, size: Size) {
  proved require not @window.is_empty()
  claim @follows(old self, old sets, sets)

  loop {
    invariant not @window.is_empty() and @follows(old self, old sets, sets)

    left_set = @halves.rising.set(@left, @left_number)
    while @window_index < @window.size or @admit_right_cell() {
      invariant not @window.is_empty() and @follows(old self, old sets, sets)
      invariant every set: Selection {
        if @is_at_left(set) { left_set == @halves.rising.part_of(set) }
      }

      right = @window[@window_index]
      for number in @right_number..@halves.falling.count(right) {
        invariant @follows(old self, old sets, sets)
        invariant every set: Selection {
          if @matches(set) { @given.sets.has(set) or @is_still_to_come(set, number) }
        }

        if sets.size == size {
          @right_number = number
          return
        }

        next = left_set | @halves.falling.set(right, number)

        // Moving on passes over no set but this one.
        prove every set: Selection {
          if @matches(set) and @is_still_to_come(set, number) {
            set == next or @is_still_to_come(set, number + 1)
          }
        }

        @given.add(edit sets, next)
      }

      @right_number = 0
      @window_index += 1
    }

    @window_index = 0
    if @has_overflowed { @rewind() }
    @left_number += 1
    if @left_number == @halves.rising.count(@left) and not @next_left_cell() { return }
  }
}

// The right totals only fall, so one that comes after those in the window isn't too high.
inline fn Listing.admit_right_cell(edit self) -> Bool {
  proved require not @window.is_empty() and @window_index == @window.size
  claim @halves.amounts == old @halves.amounts and not @window.is_empty()
  claim @window.size == @window_index + Int(result)
  claim identical(@halves.rising, old @halves.rising)
  claim every set: Selection {
    if not result and @matches(set) and @halves.rising.share_of(set) == @left.total {
      not @halves.falling.is_ahead(set)
    }
  }

  if not @halves.reaches(@payment, @left.total) { return false }
  if @window.size == @room {
    @window.clear()
    (@window_index, @has_overflowed) = (0, true)
  }

  @window.push_back(@halves.falling.next_cell())
  true
}

// Goes back to the first right cell that matches the left one.
fn Listing.rewind(edit self) {
  proved require not @window.is_empty() and @window_index == 0 and @right_number == 0
  claim @halves.amounts == old @halves.amounts and not @window.is_empty() and not @has_overflowed
  claim identical(@halves.rising, old @halves.rising)

  @halves.falling.seek(@payment.highest_total() - @left.total)
  @window.clear()
  @window.push_back(@halves.falling.next_cell())
  @has_overflowed = false
}

// Moves to the next left cell that matches. If it gives up first, it leaves the window empty.
inline fn Listing.next_left_cell(edit self) -> Bool {
  proved require @window_index == 0 and @right_number == 0 and not @has_overflowed
  proved require @window.is_empty() or every set: Selection {
    if @halves.rising.is_in_cell(set, @left) { @halves.rising.number_of(set) < @left_number }
  }

  claim @halves.amounts == old @halves.amounts and result != @window.is_empty()

  if @halves.rising.is_finished() {
    @window.clear()
    return false
  }

  // The left totals only rise, so a right total that's too high now will never match again.
  ceiling = @payment.highest_total() - @halves.rising.next_total()
  while @window.first() is some(oldest) and oldest.total > ceiling { @window.pop_front() }

  if @window.is_empty() {
    if not @halves.skip_misses(@payment) { return false }
    @window.push_back(@halves.falling.next_cell())
  }

  left = @halves.rising.next_cell()
  if left.total != @left.total { @given.move_on() }
  @left = left
  @left_number = 0
  true
}

pub fn Listing.into_halves(take self) -> Halves {
  claim result.is_split() and result.amounts == @halves.amounts

  take @halves
}
