// Counts the matching sets many times faster than a Search, where totals are only cents apart.
//
// It's the same method, with four sorted tables and two heaps, but it moves a band at a time. The
// left half's totals rise, and are tallied by the cent. The right half's fall, and each looks up
// how many left ones it matches. They're streamed as what each set leaves out, since that rises.
//
// Only the lower half of the left totals is streamed. Each stands for its mirror image too, which
// is the total of the left invoices that it leaves out.
part tally/groups, tally/cost, tally/rounds, proofs/tally

import parallel
import ./counting { count_between }
import ./deadline { Deadline }
import ./grid { Band, Grid, Row, band_size }
import ./group { max_invoices }
import ./packed { Packed }
import ./ring { Ring, ints }
import ./subsets { all_totals, is_symmetric }

pub type Tally {
  groups: Groups,
  zeros: Size,  // how many invoices are for nothing
  is_in_reach: Bool,
  fee: Int,  // as much of it as a set could need

  // A right set that leaves out x matches the left totals from `fee` below x + `shift` up to that.
  // It does the same with `mirror_gap` more. One of those is for the mirror images.
  shift: Int,
  mirror_gap: Int,
  lowest: ProofOnly<Int>,  // the least that the groups' amounts in a matching set come to
}
  claim every amount in @groups.left() + @groups.right() { amount > 0 }
  claim if @is_in_reach {
    direct = @lowest + @fee - @groups.right().sum()
    mirrored = @groups.left().sum() - @lowest
    @fee >= 0 and @shift == min(direct, mirrored) and @shift + @mirror_gap == max(direct, mirrored)
  }

// How many sets it's planning to count.
pub spec fn Tally.sets(self) -> Int {
  opaque
  if @is_in_reach { @sets_of_sizes() * (1 << @zeros) } else { 0 }
}

spec fn Tally.sets_of_sizes(self) -> Int {
  count_between(@groups.right() + @groups.left(), @lowest, @lowest + @fee)
}

// Plans to count the sets that come to anything from `lowest` to `highest`.
pub fn Tally.new(amounts: [Int], lowest: Int, highest: Int) -> Tally {
  require amounts.size <= max_invoices, lowest <= highest
  claim result.sets() == count_between(amounts, lowest, highest)

  // To leave a credit note out of a set is to add an invoice of its size, so all totals move up.
  sizes = amounts.filter(amount => amount != 0).map(amount => amount.abs())
  credit = amounts.sum(amount => max(-amount, 0))
  (low, high) = (max(lowest + credit, 0), min(highest + credit, sizes.sum()))
  (direct, mirrored) = (high, sizes.sum() - low)

  groups = split(sizes)
  prove sizes == counting.sizes_of(amounts)
  proof counting.as_sizes(amounts, lowest, highest)
  proof counting.clamps(sizes, lowest + credit, highest + credit)
  proof counting.in_any_order(groups.right() + groups.left(), sizes, low, high)
  prove (groups.right() + groups.left()).sum() == sizes.sum()
  Tally {
    zeros: amounts.size - sizes.size,
    is_in_reach: low <= high,
    fee: high - low,
    shift: min(direct, mirrored) - groups.right_total(),
    mirror_gap: (direct - mirrored).abs(),
    lowest: proof_only(low),
    groups,
  }
}

// Returns the first and last of the left totals below the middle that could match.
fn Tally.span(self) -> (Int, Int) {
  below_middle = (@groups.left_total() - 1).floor_div(2)
  last_shift = if @shift + @mirror_gap - @fee > below_middle {
    @shift
  } else {
    @shift + @mirror_gap
  }

  (max(@shift - @fee, 0), min(last_shift + @groups.right_total(), below_middle))
}

// The left half's columns are shared between a packed table and a plain one.
type Left { middle: Packed, rest: Grid }

fn Left.new(groups: Groups) -> Left {
  claim result.is_for(groups)

  rows = grid.rows_of(groups.left_rows)
  var columns = grid.columns_of(groups.left_columns)
  prove every total: Int {
    grid.ways(rows, group.values(columns), total) == count_between(groups.left(), total, total)
  } by {
    crosses(rows, groups.left_rows, group.values(columns), groups.left_columns, total)
  }

  middle = Packed.new(rows, edit columns)
  Left { middle, rest: Grid.new(rows, columns) }
}

fn Tally.right_grid(self) -> Grid {
  claim every total: Int {
    result.ways_to(total) == count_between(@doubled_right(), total, total)
  }

  rows = grid.rows_of(@groups.right_rows + [@mirror_gap])
  columns = grid.columns_of(@groups.right_columns)
  prove every total: Int {
    grid.ways(rows, group.values(columns), total) == count_between(@doubled_right(), total, total)
  } by {
    crosses(
      rows,
      @groups.right_rows + [@mirror_gap],
      group.values(columns),
      @groups.right_columns,
      total,
    )
  }

  Grid.new(rows, columns)
}

pub data Count { sets: u64, is_finished: Bool }

// Counts in rounds, and gives up between two of them if the deadline has passed.
pub fn Tally.count(self, deadline: Deadline) -> Count {
  // It says that it finished only if it counted every set, and each of them once.
  claim if result.is_finished { result.sets == @sets() }
  claim result.is_finished or Deadline.is_past(deadline) returned true
  claim if deadline.time is none { result.is_finished }

  if not @is_in_reach { return Count { sets: 0, is_finished: true } }

  share_width = @share_width()
  (left, right) = parallel.both_complete(() => Left.new(@groups), () => @right_grid())
  var stretches = @stretches(@stretch_width(share_width))
  var sets = u64(0)
  while not stretches.is_empty() and not deadline.is_past() {
    invariant sets + stretches.sum(stretch => @worth(stretch)) == @sets_of_sizes()
    invariant every stretch in stretches {
      not stretch.is_counted and @is_on_course(left, right, stretch)
    }

    budget = Budget.new(share_width, deadline)
    spec before = stretches
    stretches.first_items(stretches_per_round).parallel_each((index, edit stretch) => {
      invariant stretches.size == before.size
      invariant every at, other in stretches {
        if at < index {
          @is_on_course(left, right, other) and @worth(other) == @worth(before[at])
        } else {
          identical(other, before[at])
        }
      }

      prove identical(stretch, before[index]) and @is_on_course(left, right, before[index])
      cents = @cents_within(budget, left, right, stretch)
      @advance(left, right, edit stretch, cents)
    })

    prove stretches.sum(stretch => @worth(stretch)) == before.sum(stretch => @worth(stretch))
    spec sets_before = sets
    for done, stretch in stretches {
      invariant sets
        == sets_before
          + stretches[..done].sum(other => if other.is_counted { @worth(other) } else { 0 })

      if stretch.is_counted { sets += stretch.sets }
    }

    proof filter_sum(stretches, stretch => stretch.is_counted, stretch => @worth(stretch))
    proof filter_sum(stretches, stretch => not stretch.is_counted, stretch => @worth(stretch))
    stretches.retain(stretch => not stretch.is_counted)
  }

  Count { sets: sets << @zeros, is_finished: stretches.is_empty() }
}

// Stands for the sets whose left totals are from `first` to `last`, or are mirror images of those.
type Stretch {
  first: Int,
  last: Int,
  sets: u64 = 0,
  is_counted: Bool = false,
  paused: Walk? = none,
}

// How far the count of a stretch has got.
type Walk {
  next_total: Int,
  rising_middle: packed.Cursor,
  rising_rest: grid.Cursor,
  falling: grid.Cursor,
  ring: Ring,
}

// Cuts up the left totals that could match, from the middle down.
fn Tally.stretches(self, width: Int) -> List<Stretch> {
  require width > 0
  proved require @is_in_reach
  claim result.sum(stretch => @worth(stretch)) == @sets_of_sizes()
  claim every stretch in result { stretch.is_new() }

  var stretches = List<Stretch>()

  // The middle total has one to itself, as it's its own mirror image.
  middle = @groups.left_total() / 2
  if @groups.left_total() % 2 == 0 { stretches.push(Stretch { first: middle, last: middle }) }

  (first, last) = @span()
  spec at_middle = stretches.sum(stretch => @worth(stretch))
  var next = last
  while next >= first {
    invariant next <= last and (next >= first - 1 or next == last)
    invariant stretches.sum(stretch => @worth(stretch)) == at_middle + @pairs(next + 1, last)
    invariant every stretch in stretches { stretch.is_new() }

    start = max(next + 1 - width, first)
    proof joins_stretches(self, start, next + 1, last)
    stretches.push(Stretch { first: start, last: next })
    next = start - 1
  }

  prove every left in 0..@groups.left().sum() {
    first <= left <= last or 2 * left >= @groups.left().sum() or @partners(left) == 0
  } by {
    out_of_reach(self, left)
  }

  proof covers_every_set(self, first, last)
  prove @pairs(next + 1, last) == @pairs(first, last)
  stretches
}

// Counts up to this many more cents of a stretch.
fn Tally.advance(self, left: Left, right: Grid, edit stretch: Stretch, cents: Size) {
  proved require @is_in_reach and @has_tables(left, right)
  proved require not stretch.is_counted and @is_on_course(left, right, stretch)
  claim @is_on_course(left, right, stretch) and @worth(stretch) == @worth(old stretch)

  proof starts_empty(self, stretch.first, stretch.last)
  var walk = stretch.paused.take() else Walk {
    next_total: stretch.first,
    rising_middle: left.middle.cursor(stretch.first),
    rising_rest: left.rest.cursor(stretch.first),
    falling: right.cursor(stretch.first - @shift),
    ring: Ring.of_zeros(@fee + 1),
  }

  end = stretch.last + @fee + 1
  pause = min(walk.next_total + cents, end)
  var band: Band = [0; band_size + 1], sets = stretch.sets
  while walk.next_total < pause {
    invariant @is_in_step(left, right, stretch.first, stretch.last, walk)
    invariant sets == @pairs_below(stretch.first, stretch.last, walk.next_total)

    spec start = walk.next_total
    width = min(pause - walk.next_total, band_size)
    band.fill(0)
    if walk.next_total <= stretch.last {
      left_width = min(stretch.last + 1 - walk.next_total, width)
      left.middle.tally(edit walk.rising_middle, left_width, edit band)
      left.rest.tally(edit walk.rising_rest, left_width, edit band)
    }

    prove every place in 0..width {
      band[place] == @lefts(stretch.first, stretch.last, start + place, start + place)
    }

    spec counts = @left_counts(stretch.first, stretch.last, start - @fee - 1, start + width)
    if @fee > 0 {
      prove width <= 0 or walk.ring.counts() + ints(band[..width]) == counts
      walk.ring.slide_over(edit band[..width])
      prove every place in 0..width {
        band[place] == @lefts(stretch.first, stretch.last, start + place - @fee, start + place)
      } by {
        adds_up(self, stretch.first, stretch.last, start + place - @fee, start + place + 1)
        prove counts[place + 1..place + @fee + 2]
          == @left_counts(stretch.first, stretch.last, start + place - @fee, start + place + 1)
      }
    }

    sets += right.look_up(edit walk.falling, width, band)
    proof one_more_band(self, right, stretch.first, stretch.last, start, width, band)
    walk.next_total += width
  }

  stretch.sets = sets
  if walk.next_total < end {
    stretch.paused = walk
    return
  }

  // A set whose left total is its own mirror image was found twice.
  if 2 * stretch.first == @groups.left_total() { stretch.sets /= 2 }
  stretch.is_counted = true
}
