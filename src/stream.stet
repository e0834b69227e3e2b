// Streams the totals that two groups make together, in order, without storing them.
//
// Picture a grid with a row for each bucket of one group and a column for each bucket of the other.
// Each row is already in order, so a heap that holds the next cell of every row can merge them.
import ./group { Bucket, Group, max_group_size }
import ./money { max_cents }
import ./tournament { Tournament }

// A key in the heap has a cell's total in its high bits, and the cell's row in its low ones.
const row_bits = max_group_size
const max_rows = 1 << row_bits

// The key of a row that has no cells left. Its total is more than two groups can make.
const exhausted = (2 * max_group_size * max_cents + 1) * max_rows

// A falling stream negates its totals, streams those upward, and negates each one again.
pub table Direction | sign: Int {
  rising            | 1
  falling           | -1
}

pub type Stream {
  direction: Direction,
  rows: List<Bucket>,
  columns: List<Bucket>,
  next_columns: List<Size>,  // the column that each row has reached
  heap: Tournament,          // the key of the cell there
}

// Skips the totals that come before `from`, which costs one binary search for each row.
pub fn Stream.new(first: Group, second: Group, direction: Direction, from: Int) -> Stream {
  rows = oriented(first, direction)
  columns = oriented(second, direction)
  start = from * direction.sign
  next_columns = rows.map(row => Size(columns.partition_point(it => row.total + it.total < start)))
  keys = List.filled_by(rows.size, row => key_of(rows, columns, row, next_columns[row]))
  Stream { direction, rows, columns, next_columns, heap: Tournament.new(keys) }
}

// Returns the next total, with all of the cells that tie for it merged into one bucket.
pub fn Stream.next(edit self) -> Bucket? {
  var key = @heap.smallest()
  if key == exhausted { return none }

  total = key >> row_bits
  var count = u64(0), common = ~u64(0)
  while key >> row_bits == total {
    row = key & (max_rows - 1)
    column = @next_columns[row]
    count += @rows[row].count * @columns[column].count
    common &= @rows[row].common | @columns[column].common

    @next_columns[row] = column + 1
    @heap.set(row, key_of(@rows, @columns, row, column + 1))
    key = @heap.smallest()
  }

  Bucket { total: total * @direction.sign, count, common }
}

inline fn key_of(rows: [Bucket], columns: [Bucket], row: Size, column: Size) -> Int {
  if column == columns.size { return exhausted }
  (rows[row].total + columns[column].total) * max_rows + row
}

fn oriented(group: Group, direction: Direction) -> List<Bucket> {
  var buckets = group.buckets.map(it => Bucket { ..it, total: it.total * direction.sign })
  if direction is :falling { buckets.reverse() }
  buckets
}
