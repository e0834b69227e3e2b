// Streams the totals that two groups make together, in order, without storing them.
//
// Picture a grid with a row for each bucket of one group and a column for each bucket of the other.
// Each row is already in order, so a heap that holds the next cell of every row can merge them.
import ./group { Bucket, Group }

// A falling stream negates its totals, streams those upward, and negates each one again.
pub table Direction | sign: Int {
  rising            | 1
  falling           | -1
}

pub type Stream {
  direction: Direction,
  rows: List<Bucket>,
  columns: List<Bucket>,
  next_columns: List<Size>,  // the column that each row has reached
  heap: Heap<(Int, Size)>,   // the total there, and the row
}

// Skips the totals that come before `from`, which costs one binary search for each row.
pub fn Stream.new(first: Group, second: Group, direction: Direction, from: Int) -> Stream {
  rows = oriented(first, direction)
  columns = oriented(second, direction)
  start = from * direction.sign
  next_columns = rows.map(row => Size(columns.partition_point(it => row.total + it.total < start)))
  var heap = Heap<(Int, Size)>()
  for row, column in next_columns {
    if column < columns.size {
      heap.push((rows[row].total + columns[column].total, row), is_before)
    }
  }

  Stream { direction, rows, columns, next_columns, heap }
}

// Returns the next total, with all of the cells that tie for it merged into one bucket.
pub fn Stream.next(edit self) -> Bucket? {
  (total, _) = try @heap.peek()
  var count = u64(0), common = ~u64(0)
  while @heap.peek() is some((next_total, row)) and next_total == total {
    column = @next_columns[row]
    count += @rows[row].count * @columns[column].count
    common &= @rows[row].common | @columns[column].common

    @next_columns[row] = column + 1
    if column + 1 < @columns.size {
      @heap.replace_first((@rows[row].total + @columns[column + 1].total, row), is_before)
    } else {
      @heap.pop(is_before)
    }
  }

  Bucket { total: total * @direction.sign, count, common }
}

fn is_before(a: (Int, Size), b: (Int, Size)) -> Bool { a.0 < b.0 }

fn oriented(group: Group, direction: Direction) -> List<Bucket> {
  var buckets = group.buckets.map(it => Bucket { ..it, total: it.total * direction.sign })
  if direction is :falling { buckets.reverse() }
  buckets
}
