// Counts the matching sets many times faster than a Search, where totals are only cents apart.
//
// It's the same method, with four sorted tables and two heaps, but it moves a band at a time. The
// left half's totals rise, and are tallied by the cent. The right half's fall, and each looks up
// how many left ones it matches. They're streamed as what each set leaves out, since that rises.
//
// Only the lower half of the left totals is streamed. Each stands for its mirror image too, which
// is the total of the left invoices that it leaves out.
import parallel
import ./deadline { Deadline }
import ./grid { Band, Grid, band_size }
import ./packed { Packed }
import ./group { max_invoices }

// Each core keeps a count for each cent of the fee, so a Search takes over beyond this.
const max_fee = 1 << 20

// The left totals are cut into stretches, which the cores count apart. Those near the middle take
// longest, so there have to be several for each core.
const stretches_per_round = 24

// The clock is read between rounds, each of which takes about this long on one core.
const round_ns = 200_000_000

const table_ns_per_set = 20

// The four groups. No amount is zero or negative.
data Groups {
  left_rows: List<Int>,
  left_columns: List<Int>,
  right_rows: List<Int>,
  right_columns: List<Int>,
}

pub type Tally {
  groups: Groups,
  zeros: Size,  // how many invoices are for nothing
  fee: Int,

  // A right set that leaves out x matches the left totals from `fee` below x + `shift` up to that.
  // It does the same with `mirror_gap` more. One of those is for the mirror images.
  shift: Int,
  mirror_gap: Int,
}

// Plans to count the sets that come to anything from `lowest` to `highest`.
pub fn Tally.new(amounts: [Int], lowest: Int, highest: Int) -> Tally {
  require amounts.size <= max_invoices, lowest <= highest

  // To leave a credit note out of a set is to add an invoice of its size, so all totals move up.
  sizes = amounts.filter(amount => amount != 0).map(amount => amount.abs())
  credit = amounts.sum(amount => max(-amount, 0))
  (direct, mirrored) = (highest + credit, sizes.sum() - lowest - credit)

  groups = split(sizes)
  Tally {
    zeros: amounts.size - sizes.size,
    fee: highest - lowest,
    shift: min(direct, mirrored) - groups.right_total(),
    mirror_gap: (direct - mirrored).abs(),
    groups,
  }
}

// Small amounts make the best columns, as their totals are close together. Repeated amounts make
// the best rows, where equal totals are merged.
fn split(amounts: [Int]) -> Groups {
  ordered = amounts.sorted_by(amount => (amounts.count(other => other == amount), amount))
  size = min(amounts.size / 4 + grid.extra_column_invoices, amounts.size / 2)
  (left_columns, right_columns) = (ordered[..size], ordered[size..2 * size])

  // The right half takes rows until the two would take about as long. It starts with the repeated
  // amounts, since rows of unequal weights cost it nothing extra.
  rows = ordered[2 * size..]
  balance = 2 * count_totals(rows) * left_row_ns(left_columns) / (right_row_ns(right_columns) + 1)
  most = min(size, max_invoices / 2 - size)
  var left_rows = List<Int>(), right_rows = List<Int>()
  for amount in reverse rows {
    suits_right = count_totals(copy right_rows + [amount]).pow(2) <= balance
    if left_rows.size == most or (suits_right and right_rows.size < most) {
      right_rows.push(amount)
    } else {
      left_rows.push(amount)
    }
  }

  Groups { left_rows, left_columns, right_rows, right_columns }
}

// Returns about how many nanoseconds it takes to tally a row. On average, half of it is streamed.
fn left_row_ns(columns: [Int]) -> Int {
  (sets, cents) = (1 << columns.size, columns.sum())
  if packed.is_crowded(sets, cents * 2 / 3) {
    cents / 300
  } else {
    sets / 2 + visits_ns(columns) / 2
  }
}

fn right_row_ns(columns: [Int]) -> Int { (1 << columns.size) / 3 + visits_ns(columns) }

// A row comes out of the heap once for each band that it has a cell in.
fn visits_ns(columns: [Int]) -> Int { 25 * min(1 << columns.size, columns.sum() / band_size + 1) }

// Returns the most totals that the amounts could make, given which of them are repeated.
fn count_totals(amounts: [Int]) -> Int {
  var count = 1
  for at, amount in amounts {
    earlier = amounts[..at].count(other => other == amount)
    count = count / (earlier + 1) * (earlier + 2)
  }

  min(count, amounts.sum() + 1)
}

fn Groups.left_total(self) -> Int { @left_rows.sum() + @left_columns.sum() }

fn Groups.right_total(self) -> Int { @right_rows.sum() + @right_columns.sum() }

// Returns the first and last of the left totals below the middle that could match.
fn Tally.span(self) -> (Int, Int) {
  below_middle = (@groups.left_total() - 1).floor_div(2)
  last_shift = if @shift + @mirror_gap - @fee > below_middle {
    @shift
  } else {
    @shift + @mirror_gap
  }

  (max(@shift - @fee, 0), min(last_shift + @groups.right_total(), below_middle))
}

// Returns about how many nanoseconds the count would take on one core, or none if it can't be done.
pub fn Tally.cost(self) -> Int? {
  total = @groups.left_total() + @groups.right_total()
  if total > grid.max_total or @mirror_gap > grid.max_total or @fee > max_fee { return none }

  (first, last) = @span()
  max(last - first, 0)
    + (table_ns_per_set << @groups.left_columns.size)
    + count_totals(@groups.left_rows) * left_row_ns(@groups.left_columns)
    + count_totals(@groups.right_rows) * right_row_ns(@groups.right_columns)
}

// The left half's columns are shared between a packed table and a plain one.
type Left { middle: Packed, rest: Grid }

fn Left.new(groups: Groups) -> Left {
  rows = grid.rows_of(groups.left_rows)
  var columns = grid.columns_of(groups.left_columns)
  middle = Packed.new(rows, edit columns)
  Left { middle, rest: Grid.new(rows, columns) }
}

pub data Count { sets: u64, is_finished: Bool }

pub fn Tally.count(self, deadline: Deadline) -> Count {
  cost = @cost() else panic("these amounts can't be tallied")
  (left, right) = parallel.both_complete(
    () => Left.new(@groups),
    () => Grid.new(
      grid.rows_of(@groups.right_rows + [@mirror_gap]),
      grid.columns_of(@groups.right_columns),
    ),
  )

  rounds = cost / round_ns + 1
  stretches = @stretches(rounds * stretches_per_round)
  var sets = u64(0)
  for round in 0..rounds {
    if deadline.is_past() { return Count { sets: sets << @zeros, is_finished: false } }

    var chosen = List<Stretch>()
    for at in round..stretches.size by rounds { chosen.push(stretches[at]) }
    sets += parallel.map(chosen, stretch => @count_stretch(left, right, stretch)).sum()
  }

  Count { sets: sets << @zeros, is_finished: true }
}

data Stretch { first: Int, last: Int }

// Cuts the left totals that could match into about this many stretches, from the middle down.
fn Tally.stretches(self, wanted: Int) -> List<Stretch> {
  // A stretch has to look up a fee's worth of right totals past its end, so it's at least that
  // wide.
  (first, last) = @span()
  width = max((last + 1 - first).ceil_div(wanted), @fee + 1).round_up(band_size)
  var stretches = List<Stretch>(), end = last
  while end >= first {
    stretches.push(Stretch { first: max(end + 1 - width, first), last: end })
    end -= width
  }

  // The middle total has one to itself, as it's its own mirror image.
  middle = @groups.left_total() / 2
  if @groups.left_total() % 2 == 0 { stretches.push(Stretch { first: middle, last: middle }) }
  stretches
}

// Counts the sets whose left totals are in the stretch, or are the mirror images of those.
fn Tally.count_stretch(self, left: Left, right: Grid, stretch: Stretch) -> u64 {
  (first, last) = (stretch.first, stretch.last)
  var rising = (left.middle.cursor(first), left.rest.cursor(first))
  var falling = right.cursor(first - @shift)
  var window = Window { recent: List.filled(@fee + 1, u32(0)) }
  var band: Band = [0; band_size + 1], sets = u64(0)
  for start in first..=last + @fee by band_size {
    width = min(last + @fee + 1 - start, band_size)
    band.fill(0)
    if start <= last {
      left_width = min(last + 1 - start, band_size)
      left.middle.tally(edit rising.0, left_width, edit band)
      left.rest.tally(edit rising.1, left_width, edit band)
    }

    if @fee > 0 { window.slide_over(edit band[..width]) }
    sets += right.look_up(edit falling, width, band)
  }

  // A set whose left total is its own mirror image was found twice.
  if 2 * first == @groups.left_total() { sets / 2 } else { sets }
}

// The counts of the last few totals, in a ring. A stretch has at most 2^31 left sets, so they fit.
type Window { recent: List<u32>, oldest: Size = 0, sum: u32 = 0 }

// Replaces each count with the sum of the window that ends there.
fn Window.slide_over(edit self, edit counts: [u32]) {
  var done: Size = 0, sum = @sum
  while done < counts.size {
    size = min(counts.size - done, @recent.size - @oldest)
    edit recent = @recent[@oldest..@oldest + size]
    for at, edit count in counts[done..done + size] {
      sum = sum - replace(edit recent[at], count) + count
      count = sum
    }

    done += size
    @oldest = if @oldest + size == @recent.size { 0 } else { @oldest + size }
  }

  @sum = sum
}
