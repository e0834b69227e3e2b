part of grid

spec fn Grid.real_columns(self) -> [Int] { ints(@columns[..@columns.size - lanes]) }

spec fn ints(columns: [Column]) -> [Int] { columns.map(column => Int(column)) }

// A row's next cell is its first one that isn't below this total.
spec fn Grid.is_row_at(self, row: Int, column: Int, key: Int, total: Int) -> Bool {
  count = @columns.size - lanes
  0 <= row < @rows.size
    and 0 <= column <= count
    and (column == 0 or @rows[row].total + @columns[column - 1] < total)
    and (column == count or @rows[row].total + @columns[column] >= total)
    and key == if column == count { exhausted } else { @rows[row].total + @columns[column] }
}

// The rows that the heap has reached have been moved over the band, and the others haven't.
spec fn Grid.is_partway(self, heap: Tournament, passed: [u32], was: Cursor, width: Int) -> Bool {
  @is_at(was)
    and passed.size == @rows.size
    and heap.leaves().size == @rows.size
    and every row, key in heap.leaves() {
      if row < heap.reached {
        @is_row_at(row, passed[row], key, was.total + width)
      } else {
        key == was.heap.leaves()[row] and passed[row] == was.passed[row]
      }
    }
}

// These columns are all of those that an offset puts in the band.
spec fn is_run(columns: [Column], first: Int, end: Int, offset: Int, width: Int) -> Bool {
  0 <= first <= end <= columns.size - lanes and every at in 0..columns.size - lanes {
    (first <= at < end) == (0 <= columns[at] + offset < width)
  }
}

spec fn count_in_run(columns: [Column], first: Int, end: Int, column: Int) -> Int {
  range_list(first, end).count(at => columns.get(at) is some(other) and other == column)
}

proof fn run_has_them_all(grid: Grid, first: Int, end: Int, offset: Int, width: Int, place: Int) {
  require is_run(grid.columns, first, end, offset, width)
  claim count_in_run(grid.columns, first, end, place - offset)
    == if 0 <= place < width { grid.real_columns().count_of(place - offset) } else { 0 }

  count = grid.columns.size - lanes

  prove count_in_run(grid.columns, 0, count, place - offset)
    == count_in_run(grid.columns, 0, first, place - offset)
      + count_in_run(grid.columns, first, end, place - offset)
      + count_in_run(grid.columns, end, count, place - offset)
}

// Rows that have no cell in a band add nothing to it.
proof fn idle_rows(grid: Grid, cursor: Cursor, width: Int, from: Int, to: Int, total: Int) {
  require grid.is_at(cursor),
    0 <= from <= to <= grid.rows.size,
    cursor.total <= total < cursor.total + width
  require every row in from..to { cursor.heap.leaves()[row] >= cursor.total + width }
  claim ways(grid.rows[..to], grid.real_columns(), total)
    == ways(grid.rows[..from], grid.real_columns(), total)

  prove every row in from..to {
    grid.real_columns().count_of(total - grid.rows[row].total) == 0
  }
}

// This is the first column that an offset puts at the band's start or beyond, and the spare columns
// are beyond the band.
spec fn starts_run(columns: [Column], first: Int, offset: Int) -> Bool {
  0 <= first < columns.size - lanes
    and is_rising(ints(columns))
    and (first == 0 or columns[first - 1] + offset < 0)
    and columns[first] + offset >= 0
    and columns[columns.size - lanes] + offset >= band_size
}

spec fn has_added(
  band: Band,
  before: Band,
  weight: Int,
  columns: [Column],
  first: Int,
  end: Int,
  offset: Int,
) -> Bool {
  every place in 0..band_size {
    band[place] == before[place] + weight * count_in_run(columns, first, end, place - offset)
  }
}

spec fn count_for(columns: [Column], at: Int, offset: Int, width: Int, band: Band) -> Int {
  column = columns.get(at) else return 0
  if column + offset < width { band.get(column + offset) else 0 } else { 0 }
}

spec fn run_sum(
  columns: [Column],
  first: Int,
  end: Int,
  offset: Int,
  width: Int,
  band: Band,
) -> Int {
  range_list(first, end).sum(at => count_for(columns, at, offset, width, band))
}

proof fn adds_lanes(
  columns: [Column],
  at: Int,
  offset: Int,
  width: Int,
  band: Band,
  before: [u64; lanes],
  sums: [u64; lanes],
) {
  require every k in 0..lanes {
    sums[k] == before[k] + count_for(columns, at + k, offset, width, band)
  }

  claim sums.sum() == before.sum() + run_sum(columns, at, at + lanes, offset, width, band)
}

spec fn looked_up(rows: [Row], columns: [Int], start: Int, width: Int, band: Band) -> Int {
  range_list(0, width).sum(place => (band.get(place) else 0) * ways(rows, columns, start + place))
}

proof fn idle_rows_find_nothing(
  grid: Grid,
  cursor: Cursor,
  width: Int,
  from: Int,
  to: Int,
  band: Band,
) {
  spec columns = grid.real_columns()

  require grid.is_at(cursor), 0 <= from <= to <= grid.rows.size
  require every row in from..to { cursor.heap.leaves()[row] >= cursor.total + width }

  claim looked_up(grid.rows[..to], columns, cursor.total, width, band)
    == looked_up(grid.rows[..from], columns, cursor.total, width, band)

  prove every place in 0..width {
    ways(grid.rows[..to], columns, cursor.total + place)
      == ways(grid.rows[..from], columns, cursor.total + place)
  } by {
    idle_rows(grid, cursor, width, from, to, cursor.total + place)
  }
}

// A run can be added up column by column, or place by place.
proof fn by_places(columns: [Column], first: Int, end: Int, offset: Int, width: Int, band: Band) {
  require 0 <= first <= end <= columns.size, width >= 0
  claim run_sum(columns, first, end, offset, width, band) == range_list(0, width)
    .sum(place => (band.get(place) else 0) * count_in_run(columns, first, end, place - offset))
  decreases width

  if width > 0 {
    by_places(columns, first, end, offset, width - 1, band)
    prove every stop in first..=end {
      run_sum(columns, first, stop, offset, width, band)
        == run_sum(columns, first, stop, offset, width - 1, band)
          + (band.get(width - 1) else 0) * count_in_run(columns, first, stop, width - 1 - offset)
    }
  }
}

proof fn one_more_row(
  grid: Grid,
  row: Int,
  first: Int,
  end: Int,
  start: Int,
  width: Int,
  band: Band,
) {
  spec columns = grid.real_columns()
  spec offset = grid.rows[row].total - start

  require 0 <= row < grid.rows.size, width >= 0, is_run(grid.columns, first, end, offset, width)

  claim looked_up(grid.rows[..row + 1], columns, start, width, band)
    == looked_up(grid.rows[..row], columns, start, width, band)
      + grid.rows[row].weight * run_sum(grid.columns, first, end, offset, width, band)

  by_places(grid.columns, first, end, offset, width, band)
  prove every place in 0..width {
    ways(grid.rows[..row + 1], columns, start + place)
      == ways(grid.rows[..row], columns, start + place)
        + grid.rows[row].weight * count_in_run(grid.columns, first, end, place - offset)
  } by {
    run_has_them_all(grid, first, end, offset, width, place)
  }

  prove every size in 0..=width {
    looked_up(grid.rows[..row + 1], columns, start, size, band)
      == looked_up(grid.rows[..row], columns, start, size, band)
        + grid.rows[row].weight * range_list(0, size).sum(
          place => (band.get(place) else 0) * count_in_run(grid.columns, first, end, place - offset)
        )
  }
}
