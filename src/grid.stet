// Two tables whose combined totals are streamed through a heap, for counting and nothing else.
//
// This is a Stream without the sets. The heap gives the rows that have cells in a band, and each of
// those gives a run of hundreds of cells, which is added to the band or looked up in it.
import masks
import cpu/simd
import ./group
import ./tournament { Tournament }

// A band's counts have to fit in the processor's fastest cache.
pub const band_size = 8192

pub const max_total = (1 << 30) - 1 - band_size

pub type Width = Int where 1 <= it <= band_size

// A band has a count for each of its totals, and a spare one.
pub type Band = [u32; band_size + 1]

// The columns' group has this many more than a quarter of the invoices, which makes the runs long.
pub const extra_column_invoices = 3

const max_columns = 1 << (group.max_group_size + extra_column_invoices)
const lanes = 16
const exhausted = 1 << 62

type Column = i32 where 0 <= it < 1 << 30

// What to add to a column, for its cell's place in the band.
type Offset = i32 where -(1 << 30) < it < band_size

pub data Row { total: u32, weight: u32 }  // The weight is how many sets have that total.

pub type Grid {
  rows: List<Row>,

  // A total for each set, and then a vector's worth that are beyond any band that a row reaches.
  columns: List<Column>,
}

// Returns the totals of a group of amounts that aren't negative, with equal ones merged.
pub fn rows_of(amounts: [Int]) -> List<Row> {
  var rows = List<Row>()
  for total in columns_of(amounts) {
    if edit rows.last() is some(row) and row.total == u32(total) {
      row.weight += 1
    } else {
      rows.push(Row { total: u32(total), weight: 1 })
    }
  }

  rows
}

// Returns the total of each set of a group of amounts, in order.
pub fn columns_of(amounts: [Int]) -> List<i32> { group.sorted_sums(amounts.map(it => i32(it))) }

// The columns are in order, from 0 to `max_total`.
pub fn Grid.new(take rows: List<Row>, totals: [i32]) -> Grid {
  beyond = (totals.last() else 0) + band_size
  Grid {
    rows,
    columns: List.filled_by(totals.size + lanes, at => Column(totals.get(at) else beyond)),
  }
}

fn Grid.column_count(self) -> Size { @columns.size - lanes }

// A place in a grid's stream of totals. Each core has its own.
pub type Cursor {
  heap: Tournament,   // the total of each row's next cell
  passed: List<u32>,  // how many columns each row has passed
  total: Int,         // where the next band starts
}

// Returns a cursor that skips the totals below this one.
pub fn Grid.cursor(self, total: Int) -> Cursor {
  var heap = Tournament.filled(@rows.size, exhausted), passed = List.filled(@rows.size, u32(0))
  var column = @column_count()
  heap.refill(row => {
    needed = total - @rows[row].total
    while column >= lanes and @columns[column - lanes] >= needed { column -= lanes }
    while column > 0 and @columns[column - 1] >= needed { column -= 1 }
    passed[row] = u32(column)
    @key(row, column)
  })

  Cursor { heap, passed, total }
}

inline fn Grid.key(self, row: Size, column: Size) -> Int {
  if column == @column_count() { exhausted } else { Int(@rows[row].total) + @columns[column] }
}

// Moves the cursor over a band. `take_run` gets a row's weight, offset and next column, and returns
// its first column beyond the band.
inline fn Grid.each_run(
  self,
  edit cursor: Cursor,
  width: Width,
  take_run: fn(u32, Offset, Size) -> Size,
) {
  start = cursor.total
  edit passed = cursor.passed[..]
  cursor.heap.replace_below(start + width, (row, _) => {
    column = take_run(@rows[row].weight, Offset(Int(@rows[row].total) - start), passed[row])
    passed[row] = u32(column)
    @key(row, column)
  })

  cursor.total += width
}

// Adds each set of the next band to the count for its total.
pub fn Grid.tally(self, edit cursor: Cursor, width: Width, edit band: Band) {
  columns = @columns[..]
  @each_run(edit cursor, width, (weight, offset, first) => {
    var at = first
    while Int(columns[at + 7]) + offset < width {
      for column in columns[at..at + 8] { band[Int(column) + offset] += weight }
      at += 8
    }

    while Int(columns[at]) + offset < width {
      band[Int(columns[at]) + offset] += weight
      at += 1
    }

    at
  })
}

// Returns the sum, over each set of the next band, of the count for its total.
pub simd fn Grid.look_up(self, edit cursor: Cursor, width: Width, band: Band) -> u64 {
  require band[band_size] == 0

  simd.enable_gathers()
  var sum = u64(0)
  @each_run(edit cursor, width, (weight, offset, first) => {
    (run_sum, end) = look_up_run(@columns, first, offset, width, band)
    sum += run_sum * weight
    end
  })

  sum
}

// Returns the sum of the counts, and the first column beyond the band.
inline fn look_up_run(
  columns: [Column],
  first: Size,
  offset: Offset,
  width: Width,
  band: Band,
) -> (u64, Size) {
  require columns.size <= max_columns + lanes

  var at = first, sums = [u64(0); lanes], inside: Size = 0
  loop {
    invariant first <= at <= first + max_columns + lanes
    invariant every k in 0..lanes { sums[k] <= (at - first) * (1 << 32) }

    // A cell that's outside the band reads the zero in the spare place.
    vector = columns[at..at + lanes]
    var places = [u32(0); lanes], counts = [u32(0); lanes]
    for k in 0..lanes {
      place = vector[k] + offset
      places[k] = if 0 <= place and place < i32(width) { u32(place) } else { band_size }
    }

    for k in 0..lanes { counts[k] = band[Int(places[k])] }
    for k in 0..lanes { sums[k] += counts[k] }
    if vector[lanes - 1] + offset >= width {
      inside = masks.bitmask_x16(k => places[k] < band_size).count_ones()
      break
    }

    at += lanes
  }

  var sum = u64(0)
  for k in 0..lanes { sum += sums[k] }
  (sum, at + inside)
}
