// Two tables whose combined totals are streamed through a heap, for counting and nothing else.
//
// This is a Stream without the sets. The heap gives the rows that have cells in a band, and each of
// those gives a run of hundreds of cells, which is added to the band or looked up in it.
part proofs/grid

import masks
import cpu/simd
import ./group
import ./subsets { all_totals, is_rising }
import ./tournament { Tournament, exhausted }

// A band's counts have to fit in the processor's fastest cache.
pub const band_size = 8192

// A cell's total has to fit in a Column, even a band later.
pub const max_cell_total = (1 << 30) - 1 - band_size

pub type Width = Int where 1 <= it <= band_size

// A band has a count for each of its totals, and a spare one.
pub type Band = [u32; band_size + 1]

// The columns' group has this many more than a quarter of the invoices, which makes the runs long.
pub const extra_column_invoices = 3

const max_columns = 1 << (group.max_group_size + extra_column_invoices)
const cells_per_sample = 1 << 24
const lanes = 16

type Column = i32 where 0 <= it < 1 << 30

// What to add to a column, for its cell's place in the band.
type Offset = i32 where -(1 << 30) < it < band_size

pub data Row { total: u32, weight: u32 }  // The weight is how many sets have that total.

pub type Grid {
  rows: List<Row>,

  // A total for each set, and then a vector's worth that are beyond any band that a row reaches.
  columns: List<Column>,
}
  claim is_sorted_by_total(@rows) and @columns.size >= lanes and is_rising(ints(@columns))
  claim every at in 0..@columns.size - lanes {
    every spare in @columns.size - lanes..@columns.size {
      @columns[at] + band_size <= @columns[spare]
    }
  }

pub spec fn is_sorted_by_total(rows: [Row]) -> Bool {
  every later in 0..rows.size {
    every earlier in 0..later { rows[earlier].total <= rows[later].total }
  }
}

// How many sets come to this total, with one part from the rows and the other from the columns.
pub spec fn ways(rows: [Row], columns: [Int], total: Int) -> Int {
  rows.sum(row => row.weight * columns.count_of(total - row.total))
}

pub spec fn Grid.ways_to(self, total: Int) -> Int { ways(@rows, @real_columns(), total) }

// Each row's total, as many times as its weight.
pub spec fn spelled_out(rows: [Row]) -> [Int] {
  last = rows.last() else return []
  spelled_out(rows[..rows.size - 1]) + range_list(0, last.weight).map(_ => Int(last.total))
}

// Returns the totals of a group of amounts that aren't negative, with equal ones merged.
pub fn rows_of(amounts: [Int]) -> List<Row> {
  claim is_sorted_by_total(result) and is_permutation(spelled_out(result), all_totals(amounts))

  var rows = List<Row>()
  totals = columns_of(amounts)
  for done, total in totals {
    invariant spelled_out(rows) == group.values(totals)[..done] and is_sorted_by_total(rows)
    invariant every row in rows { done > 0 and row.total <= totals[done - 1] }

    if edit rows.last() is some(row) and row.total == u32(total) {
      row.weight += 1
    } else {
      rows.push(Row { total: u32(total), weight: 1 })
    }
  }

  rows
}

// Returns the total of each set of a group of amounts, in order.
pub fn columns_of(amounts: [Int]) -> List<i32> {
  claim is_rising(group.values(result))
    and is_permutation(group.values(result), all_totals(amounts))

  steps = amounts.map(it => i32(it))
  prove group.values(steps) == amounts
  group.sorted_sums(steps)
}

// The columns are in order, from 0 to `max_cell_total`.
pub fn Grid.new(take rows: List<Row>, totals: [i32]) -> Grid {
  proved require is_sorted_by_total(rows) and is_rising(group.values(totals))
  claim every total: Int {
    result.ways_to(total) == ways(rows, group.values(totals), total)
  }

  beyond = (totals.last() else 0) + band_size
  Grid {
    rows,
    columns: List.filled_by(totals.size + lanes, at => Column(totals.get(at) else beyond)),
  }
}

fn Grid.column_count(self) -> Size { @columns.size - lanes }

// Returns about how many cells are in this many cents from `start`, going by a sample of the rows.
// As the rows are in order, it's out by no more than the cells that one sample stands for.
pub fn Grid.cells_from(self, start: Int, cents: Int) -> Int {
  stride = min(cells_per_sample / @columns.size, @rows.size)
  columns = @columns[..@column_count()]
  var cells = 0
  for row in 0..@rows.size by stride {
    total = Int(@rows[row].total)
    cells += columns.partition_point(column => total + column < start + cents)
      - columns.partition_point(column => total + column < start)
  }

  cells * stride
}

pub fn Grid.row_count(self) -> Size { @rows.size }

// A place in a grid's stream of totals. Each core has its own.
pub type Cursor {
  heap: Tournament,         // the total of each row's next cell
  passed: List<u32>,        // how many columns each row has passed
  pub readonly total: Int,  // where the next band starts
}

// The cursor has passed just the cells that are below its total.
pub spec fn Grid.is_at(self, cursor: Cursor) -> Bool {
  cursor.heap.leaves().size == @rows.size
    and cursor.passed.size == @rows.size
    and every row, key in cursor.heap.leaves() {
      @is_row_at(row, cursor.passed[row], key, cursor.total)
    }
}

// Returns a cursor that skips the totals below this one.
pub fn Grid.cursor(self, total: Int) -> Cursor {
  claim @is_at(result) and result.total == total

  var heap = Tournament.filled(@rows.size, exhausted), passed = List.filled(@rows.size, u32(0))
  var column = @column_count()
  heap.refill(row => {
    invariant passed.size == @rows.size
      and heap.leaves().size == @rows.size
      and 0 <= column <= @column_count()
    invariant column == @column_count()
      or (row > 0 and @rows[row - 1].total + @columns[column] >= total)
    invariant every done in 0..row { @is_row_at(done, passed[done], heap.leaves()[done], total) }

    needed = total - @rows[row].total
    while column >= lanes and @columns[column - lanes] >= needed { column -= lanes }
    while column > 0 and @columns[column - 1] >= needed { column -= 1 }
    passed[row] = u32(column)
    @key(row, column)
  })

  Cursor { heap, passed, total }
}

inline fn Grid.key(self, row: Size, column: Size) -> Int {
  if column == @column_count() { exhausted } else { Int(@rows[row].total) + @columns[column] }
}

// Moves the cursor over a band. `take_run` gets a row, its offset and its next column, and returns
// its first column beyond the band.
inline fn Grid.each_run(
  self,
  edit cursor: Cursor,
  width: Width,
  take_run: fn(Size, Offset, Size) -> Size,
) {
  start = cursor.total
  edit passed = cursor.passed[..]
  cursor.heap.replace_below(start + width, (row, _) => {
    column = take_run(row, Offset(Int(@rows[row].total) - start), passed[row])
    passed[row] = u32(column)
    @key(row, column)
  })

  cursor.total += width
}

// Adds each set of the next band to the count for its total.
pub fn Grid.tally(self, edit cursor: Cursor, width: Width, edit band: Band) {
  spec start = old cursor.total
  proved require @is_at(cursor)
  claim @is_at(cursor) and cursor.total == start + width
  claim every place in 0..band_size {
    band[place] == (old band)[place] + if place < width { @ways_to(start + place) } else { 0 }
  }

  spec var rows_done = 0
  @each_run(edit cursor, width, (row, offset, first) => {
    invariant @is_partway(cursor.heap, cursor.passed, old cursor, width)
    invariant rows_done == cursor.heap.reached and 0 <= rows_done <= @rows.size
    invariant every place in 0..band_size {
      band[place]
        == (old band)[place]
          + if place < width { ways(@rows[..rows_done], @real_columns(), start + place) } else { 0 }
    }

    prove every place in 0..width {
      ways(@rows[..row], @real_columns(), start + place)
        == ways(@rows[..rows_done], @real_columns(), start + place)
    } by {
      idle_rows(self, old cursor, width, rows_done, row, start + place)
    }

    spec rows_done = row + 1
    @tally_run(first, offset, width, @rows[row].weight, edit band)
  })

  prove every place in 0..width {
    @ways_to(start + place) == ways(@rows[..rows_done], @real_columns(), start + place)
  } by {
    idle_rows(self, old cursor, width, rows_done, @rows.size, start + place)
  }
}

// Returns the first column beyond the band.
inline fn Grid.tally_run(
  self,
  first: Size,
  offset: Offset,
  width: Width,
  weight: u32,
  edit band: Band,
) -> Size {
  spec is_start = starts_run(@columns, first, offset)
  claim if is_start { is_run(@columns, first, result, offset, width) }
  claim every place in 0..band_size {
    added = if place < width { weight * @real_columns().count_of(place - offset) } else { 0 }
    if is_start { band[place] == (old band)[place] + added }
  }

  columns = @columns[..]
  var at = first
  while Int(columns[at + 7]) + offset < width {
    invariant first <= at
      and (at == first or (at <= columns.size and columns[at - 1] + offset < width))
    invariant has_added(band, old band, weight, columns, first, at, offset)

    for done, column in columns[at..at + 8] {
      invariant has_added(band, old band, weight, columns, first, at + done, offset)

      band[Int(column) + offset] += weight
    }

    at += 8
  }

  while Int(columns[at]) + offset < width {
    invariant has_added(band, old band, weight, columns, first, at, offset)

    band[Int(columns[at]) + offset] += weight
    at += 1
  }

  prove every place in 0..band_size {
    in_band = if place < width { @real_columns().count_of(place - offset) } else { 0 }
    if is_start { count_in_run(columns, first, at, place - offset) == in_band }
  } by {
    run_has_them_all(self, first, at, offset, width, place)
  }

  at
}

// Returns the sum, over each set of the next band, of the count for its total.
pub simd fn Grid.look_up(self, edit cursor: Cursor, width: Width, band: Band) -> u64 {
  require band[band_size] == 0
  spec start = old cursor.total
  proved require @is_at(cursor)
  claim @is_at(cursor) and cursor.total == start + width
  claim result == @looked_up(start, width, band)

  simd.enable_gathers()
  var sum = u64(0)
  spec var rows_done = 0
  @each_run(edit cursor, width, (row, offset, first) => {
    invariant @is_partway(cursor.heap, cursor.passed, old cursor, width)
    invariant rows_done == cursor.heap.reached and 0 <= rows_done <= @rows.size
    invariant sum == looked_up(@rows[..rows_done], @real_columns(), start, width, band)

    (found, end) = look_up_run(@columns, first, offset, width, band)
    sum += found * @rows[row].weight
    proof idle_rows_find_nothing(self, old cursor, width, rows_done, row, band)
    proof one_more_row(self, row, first, end, start, width, band)
    spec rows_done = row + 1
    end
  })

  proof idle_rows_find_nothing(self, old cursor, width, rows_done, @rows.size, band)
  sum
}

pub spec fn Grid.looked_up(self, start: Int, width: Int, band: Band) -> Int {
  range_list(0, width).sum(place => (band.get(place) else 0) * @ways_to(start + place))
}

// Returns the sum of the counts, and the first column beyond the band.
inline fn look_up_run(
  columns: [Column],
  first: Size,
  offset: Offset,
  width: Width,
  band: Band,
) -> (u64, Size) {
  require columns.size <= max_columns + lanes
  spec is_start = starts_run(columns, first, offset) and band[band_size] == 0
  claim if is_start { is_run(columns, first, result.1, offset, width) }
  claim if is_start {
    result.0 == run_sum(columns, first, result.1, offset, width, band)
  }

  var at = first, sums = [u64(0); lanes], inside: Size = 0
  loop {
    invariant first <= at <= first + max_columns + lanes
    invariant every k in 0..lanes { sums[k] <= (at - first) * (1 << 32) }
    invariant at == first or (at <= columns.size and columns[at - 1] + offset < width)
    invariant if is_start {
      sums.sum() == run_sum(columns, first, at, offset, width, band)
    }

    // A cell that's outside the band reads the zero in the spare place.
    vector = columns[at..at + lanes]
    var places = [u32(0); lanes], counts = [u32(0); lanes]
    for k in 0..lanes {
      place = vector[k] + offset
      places[k] = if 0 <= place and place < i32(width) { u32(place) } else { band_size }
    }

    for k in 0..lanes { counts[k] = band[Int(places[k])] }
    spec before = sums
    for k in 0..lanes { sums[k] += counts[k] }
    proof if is_start { adds_lanes(columns, at, offset, width, band, before, sums) }
    prove if is_start {
      sums.sum() == run_sum(columns, first, at + lanes, offset, width, band)
    }

    if vector[lanes - 1] + offset >= width {
      inside = masks.bitmask_x16(k => places[k] < band_size).count_ones()
      proof if is_start {
        prove every k in 0..lanes {
          (places[k] < band_size) == (columns[at + k] + offset < width)
        }

        prove every k in 1..lanes {
          if places[k] < band_size { places[k - 1] < band_size }
        }

        prove inside < lanes and every k in 0..lanes { (k < inside) == (places[k] < band_size) }
        prove run_sum(columns, at + inside, at + lanes, offset, width, band) == 0
      }

      break
    }

    at += lanes
  }

  var sum = u64(0)
  for k in 0..lanes { sum += sums[k] }
  (sum, at + inside)
}
