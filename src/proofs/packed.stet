part of packed

// Each byte says how many of the columns have its total, and how many have the one half a band on.
spec fn is_packed(counts: [TwoCounts], columns: [Int], lowest: Int) -> Bool {
  every at, both in counts {
    early = columns.count_of(at + lowest - band_size)
    late = columns.count_of(at + lowest - half_band)
    early <= max_count and late <= max_count and both == early + 16 * late
  }
}

// How many cells the runs from these starts have at one place in the band.
spec fn Packed.in_runs(self, starts: [u32], place: Int) -> Int {
  starts.sum(start => @columns.count_of(start + place + @lowest - band_size))
}

spec fn low_counts(counts: [TwoCounts], starts: [u32], place: Int) -> Int {
  starts.sum(start => Int(counts.get(start + place) else 0) % 16)
}

spec fn high_counts(counts: [TwoCounts], starts: [u32], place: Int) -> Int {
  starts.sum(start => Int(counts.get(start + place) else 0) / 16)
}

spec fn has_added(
  band: Band,
  before: Band,
  weight: Int,
  counts: [TwoCounts],
  starts: [u32],
  place: Int,
) -> Bool {
  0 <= place < half_band
    and band[place] == before[place] + weight * low_counts(counts, starts, place)
    and band[half_band + place]
      == before[half_band + place] + weight * high_counts(counts, starts, place)
}

// Rows that have no cell in a band add nothing to it.
proof fn idle_rows(table: Packed, cursor: Cursor, width: Int, from: Int, to: Int, total: Int) {
  require table.is_at(cursor),
    0 <= from <= to <= table.rows.size,
    cursor.total <= total < cursor.total + width
  require every row in from..to { cursor.heap.leaves()[row] >= cursor.total + width }
  claim ways(table.rows[..to], table.columns, total)
    == ways(table.rows[..from], table.columns, total)
}

proof fn shares_columns(rows: [Row], all: [Int], taken: [Int], rest: [Int], total: Int) {
  require is_permutation(all, taken + rest)
  claim ways(rows, all, total) == ways(rows, taken, total) + ways(rows, rest, total)
}
