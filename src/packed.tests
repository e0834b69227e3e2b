import random
import ./grid { Grid }

// Returns the counts for a stretch of totals, from the packed table and the columns that it left.
fn tally_stretch(rows: [Row], take columns: List<i32>, first: Int, widths: [Width]) -> List<u32> {
  middle = Packed.new(rows, edit columns)
  expect not middle.counts.is_empty()

  rest = Grid.new(rows, columns)
  var cursors = (middle.cursor(first), rest.cursor(first)), counts = List<u32>()
  for width in widths {
    var band: Band = [0; band_size + 1]
    middle.tally(edit cursors.0, width, edit band)
    rest.tally(edit cursors.1, width, edit band)
    expect band[width..].all(count => count == 0)
    counts.extend(band[..width])
  }

  counts
}

fn expect_plain_counts(rows: [Row], columns: [i32], first: Int, widths: [Width]) {
  var expected = List.filled(widths.sum(width => Int(width)), u32(0))
  for row in rows {
    for column in columns {
      at = Int(row.total) + column - first
      if 0 <= at < expected.size { expected[at] += row.weight }
    }
  }

  expect tally_stretch(rows, columns, first, widths) == expected
}

test "a packed table gives the same counts as adding each cell" (seed: u64) {
  var rng = random.new(seed)
  spread = [3, 300, 1700][rng.below(3)]
  columns = grid.columns_of(List.filled_by(9, _ => 1 + rng.below(spread)))
  rows = grid.rows_of(List.filled_by(rng.below(5), _ => 1000 * (1 + rng.below(6))))
  expect_plain_counts(rows, columns, rng.below(9000), [band_size, 1 + rng.below(band_size), 50])
}

test "full counts in several full batches don't overflow" {
  columns = List.filled_by(400 * (max_count + 1), at => i32(at / (max_count + 1)))
  rows = List.filled_by(2 * batch_size + 1, at => Row { total: u32(at), weight: 1 << 16 })
  expect_plain_counts(rows, columns, each(0, 300 - half_band), [band_size])
}

test "a table whose totals are far apart isn't packed" {
  var columns = grid.columns_of([1000, 2000, 4000])
  expect Packed.new(grid.rows_of([5]), edit columns).counts.is_empty() and columns.size == 8
}
