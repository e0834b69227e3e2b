// Lists the sets that match a payment, a batch at a time.
//
// With a fee, one left cell can match a run of right cells, and the next one can match some of them
// again, so that run is kept in a window. A cell only enters it when its sets are about to be
// listed, so a huge fee costs nothing if only a few sets are wanted.
import ./group { Selection, everything }
import ./halves { Halves }
import ./payment { Payment }
import ./search { Progress }
import ./stream { Cell }

// Gives the matching sets in the order that they're printed in.
pub trait Lister {
  // How many sets it has given.
  count(self) -> Size
  is_finished(self) -> Bool

  // Adds the next sets to a list, until it's of this size. It never takes long, so it may stop
  // short.
  add_sets(edit self, edit sets: List<Selection>, size: Size)

  // Where a search should take over, to count the sets that it hasn't given.
  progress(self) -> Progress
}

pub const bands_per_call = 32

pub type Listing {
  payment: Payment,
  halves: Halves,
  window: Deque<Cell> = Deque(),  // It's empty if there's no left cell to list.
  left: Cell,

  // The next set to list is one of the left cell's, with one of a right cell's.
  left_number: Size = 0,
  window_index: Size = 0,
  right_number: Size = 0,

  listed: Size = 0,            // how many sets have been listed
  count_below_left: Size = 0,  // how many of them have a lower left total
  common: Selection = everything,
}
  claim @halves.is_ready()

pub fn Listing.new(take halves: Halves, payment: Payment) -> Listing {
  lowest = halves.rising.lowest()
  halves.seek(payment, lowest)
  Listing { payment, halves, left: Cell { total: lowest, row: 0, column: 0 } }
}

pub Listing is Lister {
  fn count(self) -> Size { @listed }

  fn is_finished(self) -> Bool {
    @window.is_empty() and (@halves.rising.is_finished() or @halves.falling.is_finished())
  }

  fn add_sets(edit self, edit sets: List<Selection>, size: Size) {
    for _ in 0..bands_per_call {
      if sets.size >= size or @is_finished() { return }
      if not @window.is_empty() or @next_left_cell() { @add_band(edit sets, size) }
    }
  }

  fn progress(self) -> Progress {
    if @is_finished() {
      Progress { left_total: @halves.rising.highest() + 1, count: u64(@listed), common: @common }
    } else {
      Progress { left_total: @left.total, count: u64(@count_below_left), common: @common }
    }
  }
}

// Stops when the list is full, or when a band ends with no match in hand.
fn Listing.add_band(edit self, edit sets: List<Selection>, size: Size) {
  loop {
    left_set = @halves.rising.set(@left, @left_number)
    while @window_index < @window.size or @admit_right_cell() {
      right = @window[@window_index]
      for number in @right_number..@halves.falling.count(right) {
        if sets.size == size {
          @right_number = number
          return
        }

        set = left_set | @halves.falling.set(right, number)
        sets.push(set)
        @listed += 1
        @common &= set
      }

      @right_number = 0
      @window_index += 1
    }

    @window_index = 0
    @left_number += 1
    if @left_number == @halves.rising.count(@left) and not @next_left_cell() { return }
  }
}

// The right totals only fall, so one that comes after those in the window isn't too high.
inline fn Listing.admit_right_cell(edit self) -> Bool {
  if not @halves.reaches(@payment, @left.total) { return false }
  @window.push_back(@halves.falling.next_cell())
  true
}

// Moves to the next left cell that matches. If it gives up first, it leaves the window empty.
inline fn Listing.next_left_cell(edit self) -> Bool {
  if @halves.rising.is_finished() {
    @window.clear()
    return false
  }

  // The left totals only rise, so a right total that's too high now will never match again.
  ceiling = @payment.highest_total() - @halves.rising.next_total()
  while @window.first() is some(oldest) and oldest.total > ceiling { @window.pop_front() }

  if @window.is_empty() {
    if not @halves.skip_misses(@payment) { return false }
    @window.push_back(@halves.falling.next_cell())
  }

  left = @halves.rising.next_cell()
  if left.total != @left.total { @count_below_left = @listed }
  @left = left
  @left_number = 0
  true
}

pub fn Listing.into_halves(take self) -> Halves { take @halves }
