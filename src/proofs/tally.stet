part of tally

spec fn Groups.left(self) -> [Int] { @left_columns + @left_rows }

spec fn Groups.right(self) -> [Int] { @right_columns + @right_rows }

// The right half, and a made-up invoice that's in a set if it's to be paired with a mirror image.
spec fn Tally.doubled_right(self) -> [Int] {
  @groups.right_columns + (@groups.right_rows + [@mirror_gap])
}

// A grid of two groups has a cell for each of their sets.
proof fn crosses(
  rows: [Row],
  row_amounts: [Int],
  columns: [Int],
  column_amounts: [Int],
  total: Int,
) {
  require is_permutation(grid.spelled_out(rows), all_totals(row_amounts))
  require is_permutation(columns, all_totals(column_amounts))
  claim grid.ways(rows, columns, total) == count_between(column_amounts + row_amounts, total, total)

  by_weight(rows, columns, total)
  counting.in_two_lists(column_amounts, row_amounts, total, total)
  prove every row in all_totals(row_amounts) {
    columns.count_of(total - row) == count_between(column_amounts, total - row, total - row)
  } by {
    permutation_count_of(columns, all_totals(column_amounts), total - row)
  }
}

proof fn by_weight(rows: [Row], columns: [Int], total: Int) {
  claim grid.ways(rows, columns, total)
    == grid.spelled_out(rows).sum(row => columns.count_of(total - row))

  if rows.last() is some(last) { by_weight(rows[..rows.size - 1], columns, total) }
}

// How many right sets match with this left total, or with its mirror image.
spec fn Tally.partners(self, left: Int) -> Int {
  count_between(@doubled_right(), left - @shift, left - @shift + @fee)
}

// What a whole stretch finds.
spec fn Tally.pairs(self, first: Int, last: Int) -> Int {
  opaque
  all_totals(@groups.left()).sum(left => if first <= left <= last { @partners(left) } else { 0 })
}

// What it has found once it has looked up the totals below `end`.
spec fn Tally.pairs_below(self, first: Int, last: Int, end: Int) -> Int {
  all_totals(@groups.left()).sum(left => {
    if first <= left <= last {
      count_between(@doubled_right(), left - @shift, min(left + @fee, end - 1) - @shift)
    } else {
      0
    }
  })
}

// How many left sets of a stretch come to something from `lowest` to `highest`.
spec fn Tally.lefts(self, first: Int, last: Int, lowest: Int, highest: Int) -> Int {
  count_between(@groups.left(), max(first, lowest), min(last, highest))
}

spec fn Tally.worth(self, stretch: Stretch) -> Int {
  opaque
  pairs = @pairs(stretch.first, stretch.last)
  if 2 * stretch.first == @groups.left().sum() { pairs / 2 } else { pairs }
}

spec fn Tally.has_tables(self, left: Left, right: Grid) -> Bool {
  left.is_for(@groups) and every total: Int {
    right.ways_to(total) == count_between(@doubled_right(), total, total)
  }
}

spec fn Left.is_for(self, groups: Groups) -> Bool {
  every total: Int {
    @middle.ways_to(total) + @rest.ways_to(total) == count_between(groups.left(), total, total)
  }
}

// A walk's cursors are in step, and its ring has the counts of the totals just before them.
spec fn Tally.is_in_step(self, left: Left, right: Grid, first: Int, last: Int, walk: Walk) -> Bool {
  next = walk.next_total
  first <= next <= last + @fee + 1
    and left.middle.is_at(walk.rising_middle)
    and left.rest.is_at(walk.rising_rest)
    and right.is_at(walk.falling)
    and walk.falling.total == next - @shift
    and (next > last or (walk.rising_middle.total == next and walk.rising_rest.total == next))
    and (@fee == 0 or walk.ring.counts() == @left_counts(first, last, next - @fee - 1, next))
}

spec fn Tally.left_counts(self, first: Int, last: Int, start: Int, end: Int) -> [Int] {
  range_list(start, end).map(total => @lefts(first, last, total, total))
}

spec fn Stretch.is_new(self) -> Bool {
  @first <= @last and @sets == 0 and not @is_counted and @paused is none
}

// A stretch has counted just what it should have, so far.
spec fn Tally.is_on_course(self, left: Left, right: Grid, stretch: Stretch) -> Bool {
  opaque
  if stretch.is_counted { return stretch.sets == @worth(stretch) }
  some(walk) = stretch.paused else return stretch.sets == 0 and stretch.first <= stretch.last
  @is_in_step(left, right, stretch.first, stretch.last, walk)
    and stretch.sets == @pairs_below(stretch.first, stretch.last, walk.next_total)
}

proof fn starts_empty(tally: Tally, first: Int, last: Int) {
  claim tally.pairs_below(first, last, first) == 0
  claim tally.pairs_below(first, last, last + tally.fee + 1) == tally.pairs(first, last)
  claim every count in tally.left_counts(first, last, first - tally.fee - 1, first) { count == 0 }
}

proof fn one_more_total(tally: Tally, first: Int, last: Int, total: Int) {
  spec rights = count_between(tally.doubled_right(), total - tally.shift, total - tally.shift)
  claim tally.pairs_below(first, last, total + 1)
    == tally.pairs_below(first, last, total)
      + tally.lefts(first, last, total - tally.fee, total) * rights

  lefts = all_totals(tally.groups.left())
  right = tally.doubled_right()
  prove every left in lefts {
    count_between(right, left - tally.shift, min(left + tally.fee, total) - tally.shift)
      == count_between(right, left - tally.shift, min(left + tally.fee, total - 1) - tally.shift)
        + if total - tally.fee <= left <= total { rights } else { 0 }
  } by {
    if left <= total {
      counting.in_two_ranges(
        right,
        left - tally.shift,
        total - 1 - tally.shift,
        total - tally.shift,
      )
    }
  }

  prove every size in 0..=lefts.size {
    lefts[..size].sum(left => if first <= left <= last {
      count_between(right, left - tally.shift, min(left + tally.fee, total) - tally.shift)
    } else {
      0
    })
      == lefts[..size].sum(left => if first <= left <= last {
        count_between(right, left - tally.shift, min(left + tally.fee, total - 1) - tally.shift)
      } else {
        0
      })
        + lefts[..size].count(left => max(first, total - tally.fee) <= left <= min(last, total))
          * rights
  }
}

proof fn one_more_band(
  tally: Tally,
  right: Grid,
  first: Int,
  last: Int,
  start: Int,
  width: Int,
  band: Band,
) {
  require 0 <= width <= band_size
  require every place in 0..width {
    total = start + place - tally.shift
    band[place] == tally.lefts(first, last, start + place - tally.fee, start + place)
      and right.ways_to(total) == count_between(tally.doubled_right(), total, total)
  }

  claim tally.pairs_below(first, last, start + width)
    == tally.pairs_below(first, last, start) + right.looked_up(start - tally.shift, width, band)

  if width > 0 {
    one_more_band(tally, right, first, last, start, width - 1, band)
    one_more_total(tally, first, last, start + width - 1)
  }
}

proof fn adds_up(tally: Tally, first: Int, last: Int, start: Int, end: Int) {
  require start <= end
  claim tally.left_counts(first, last, start, end).sum() == tally.lefts(first, last, start, end - 1)
  decreases end - start

  if start < end {
    adds_up(tally, first, last, start, end - 1)
    prove tally.left_counts(first, last, start, end)
      == tally.left_counts(first, last, start, end - 1)
        + [tally.lefts(first, last, end - 1, end - 1)]
  }
}

proof fn joins_stretches(tally: Tally, first: Int, middle: Int, last: Int) {
  require first <= middle <= last + 1
  claim tally.pairs(first, last) == tally.pairs(first, middle - 1) + tally.pairs(middle, last)
}

spec fn Tally.direct(self, left: Int) -> Int {
  count_between(@groups.right(), @lowest - left, @lowest + @fee - left)
}

proof fn has_both_images(tally: Tally, left: Int) {
  require tally.is_in_reach
  claim tally.partners(left) == tally.direct(left) + tally.direct(tally.groups.left().sum() - left)

  right = tally.groups.right()
  counting.by_last(tally.doubled_right(), left - tally.shift, left - tally.shift + tally.fee)
  counting.mirrors(right, tally.lowest - left, tally.lowest + tally.fee - left)
}

proof fn sums_backward(totals: [Int], whole: Int, tally: Tally) {
  require is_symmetric(totals, whole)
  claim totals.sum(left => if 2 * left > whole { tally.direct(left) } else { 0 })
    == totals.sum(left => if 2 * left < whole { tally.direct(whole - left) } else { 0 })

  permutation_sum(totals.reversed(), totals, left => if 2 * left > whole {
    tally.direct(left)
  } else {
    0
  })
}

// The middle total and those below it stand for every set.
proof fn covers_every_set(tally: Tally, first: Int, last: Int) {
  spec whole = tally.groups.left().sum()
  spec middle = if whole % 2 == 0 { tally.pairs(whole / 2, whole / 2) / 2 } else { 0 }

  require tally.is_in_reach, 2 * last < whole
  require every left in 0..whole {
    first <= left <= last or 2 * left >= whole or tally.partners(left) == 0
  }

  claim middle + tally.pairs(first, last) == tally.sets_of_sizes()

  (lefts, right) = (all_totals(tally.groups.left()), tally.groups.right())
  counting.stays_in_range(tally.groups.left())
  counting.leaves_out(tally.groups.left())
  counting.in_two_lists(right, tally.groups.left(), tally.lowest, tally.lowest + tally.fee)
  sums_backward(lefts, whole, tally)
  prove every left in lefts {
    tally.partners(left) == tally.direct(left) + tally.direct(whole - left)
  } by {
    has_both_images(tally, left)
  }

  below = lefts.sum(left => if 2 * left < whole { tally.direct(left) } else { 0 })
  at_middle = lefts.sum(left => if 2 * left == whole { tally.direct(left) } else { 0 })
  above = lefts.sum(left => if 2 * left > whole { tally.direct(left) } else { 0 })
  prove tally.sets_of_sizes() == below + at_middle + above
  prove tally.pairs(first, last)
    == below + lefts.sum(left => if 2 * left < whole { tally.direct(whole - left) } else { 0 })
  prove if whole % 2 == 0 {
    tally.pairs(whole / 2, whole / 2) == 2 * at_middle
  } else {
    at_middle == 0
  }
}

// A left total has no partner unless it's within reach of one of the two shifts.
proof fn out_of_reach(tally: Tally, left: Int) {
  spec reach = tally.groups.right().sum()
  spec gap = tally.mirror_gap

  require tally.is_in_reach

  claim tally.partners(left) == 0
    or -tally.fee <= left - tally.shift <= reach
    or -tally.fee <= left - tally.shift - gap <= reach

  right = tally.groups.right()
  counting.by_last(tally.doubled_right(), left - tally.shift, left - tally.shift + tally.fee)
  counting.clamps(right, left - tally.shift, left - tally.shift + tally.fee)
}
