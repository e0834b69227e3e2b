// The crowded middle of a table, kept as a count for each cent, and streamed with another's rows.
//
// A row's run of cells is then a run of bytes, which is added to the band a vector at a time.
// That's several times as quick as adding its cells one by one. Loading those bytes is what takes
// the time, so each has two counts: one in its low four bits, and the one half a band later in its
// high four.
part proofs/packed

import cpu/simd512
import ./grid { Band, Row, Width, band_size, ways }
import ./group { values }
import ./subsets { is_rising }
import ./tournament { Tournament, exhausted }

// The table is only packed if that takes no more than this many bytes for each of its sets.
const max_bytes_per_set = 32

// The sets at each end are far apart, so one in this many is left out there.
const tail_fraction = 128

// If more sets than this have one total, the others are left out too.
const max_count = 2

// The counts of a few rows can be added up in four bits, and those of a batch in eight.
const few = 15 / max_count
const batch_size = few * (255 / 15)

const half_band = band_size / 2
const block_size = 256  // how many bytes are added up at once, in registers

type TwoCounts = u8 where it <= max_count * 0x11

pub type Packed {
  rows: List<Row>,  // Those with equal weights are together, to share a batch.
  lowest: Int,      // the lowest and highest column totals that it has a count for
  highest: Int,
  counts: List<TwoCounts>,  // from a band below the lowest total to half of one above the highest
  columns: ProofOnly<List<Int>> = proof_only([]),  // those that it has taken
}
  claim is_packed(@counts, @columns, @lowest) and @lowest <= @highest
  claim every column in @columns { @lowest <= column <= @highest }

// How many of its cells' sets come to this total.
pub spec fn Packed.ways_to(self, total: Int) -> Int { ways(@rows, @columns, total) }

// Says whether a table that has this many sets, and this many cents in its middle, is worth
// packing.
pub fn is_crowded(sets: Size, cents: Int) -> Bool { cents <= sets * max_bytes_per_set }

// Takes what it can from the sorted columns, and leaves the rest there.
pub fn Packed.new(rows: [Row], edit columns: List<i32>) -> Packed {
  spec all = values(old columns)
  proved require is_rising(all)
  claim is_rising(values(columns))
  claim every total: Int {
    result.ways_to(total) + ways(rows, values(columns), total) == ways(rows, all, total)
  }

  tail = columns.size / tail_fraction
  (lowest, highest) = (Int(columns[tail]), Int(columns[columns.size - 1 - tail]))
  if not is_crowded(columns.size, highest - lowest) {
    return Packed { rows: [], lowest, highest, counts: [] }
  }

  var counts = List.filled(highest - lowest + 1 + band_size + half_band, TwoCounts(0))
  var rest = List<i32>()

  // A new page that's read before it's written faults twice, and interrupts the other cores.
  counts.fill(0)
  spec var taken: [Int] = []
  for done, column in columns {
    invariant is_permutation(all[..done], taken + values(rest)) and is_rising(values(rest))

    at = column - lowest + band_size
    if lowest <= column <= highest and counts[at] & 15 < max_count {
      counts[at] += 0x01
      counts[at - half_band] += 0x10
      spec taken = taken + [Int(column)]
    } else {
      rest.push(column)
    }
  }

  columns = rest
  var by_weight = copy rows
  by_weight.sort_by_int(row => row.weight)
  prove every total: Int {
    ways(by_weight, taken, total) + ways(rows, values(columns), total) == ways(rows, all, total)
  } by {
    shares_columns(rows, all, taken, values(columns), total)
  }

  Packed { rows: by_weight, lowest, highest, counts, columns: proof_only(taken) }
}

// A place in the stream of totals. Each core has its own.
pub type Cursor {
  heap: Tournament,         // for each row, a total that none of its remaining cells is below
  pub readonly total: Int,  // where the next band starts
}

pub spec fn Packed.is_at(self, cursor: Cursor) -> Bool {
  cursor.heap.leaves().size == max(@rows.size, 1)
    and every row in 0..@rows.size { @is_key_for(row, cursor.total, cursor.heap.leaves()[row]) }
}

spec fn Packed.is_key_for(self, row: Int, from: Int, key: Int) -> Bool {
  @rows.get(row) is some(found)
    and (found.total + @highest < from or key <= max(found.total + @lowest, from))
}

// Returns a cursor that skips the totals below this one.
pub fn Packed.cursor(self, total: Int) -> Cursor {
  claim @is_at(result) and result.total == total

  var heap = Tournament.filled(max(@rows.size, 1), exhausted)
  if not @rows.is_empty() { heap.refill(row => @key(row, total)) }
  Cursor { heap, total }
}

inline fn Packed.key(self, row: Size, from: Int) -> Int {
  if @rows[row].total + @highest < from { exhausted } else { max(@rows[row].total + @lowest, from) }
}

// Adds each set of the next band to the count for its total. Counts beyond its width become zero.
pub fn Packed.tally(self, edit cursor: Cursor, width: Width, edit band: Band) {
  proved require @is_at(cursor)
  claim @is_at(cursor) and cursor.total == old cursor.total + width
  claim every place in 0..band_size {
    band[place]
      == if place < width { (old band)[place] + @ways_to(old cursor.total + place) } else { 0 }
  }

  start = cursor.total
  var batch = [u32(0); batch_size], size: Size = 0, weight = u32(0)
  cursor.heap.replace_below(start + width, (row, _) => {
    invariant size <= batch_size and 0 <= cursor.heap.reached <= @rows.size
    invariant every other in 0..@rows.size {
      key = cursor.heap.leaves()[other]
      if other < cursor.heap.reached {
        @is_key_for(other, start + width, key)
      } else {
        key == (old cursor).heap.leaves()[other]
      }
    }

    invariant every place in 0..width {
      band[place] + weight * @in_runs(batch[..size], place)
        == (old band)[place] + ways(@rows[..cursor.heap.reached], @columns, start + place)
    }

    if size == batch_size or @rows[row].weight != weight {
      @add_batch(edit batch, size, weight, edit band)
      (size, weight) = (0, @rows[row].weight)
    }

    prove every place in 0..width {
      band[place] + weight * @in_runs(batch[..size], place)
        == (old band)[place] + ways(@rows[..row], @columns, start + place)
    } by {
      idle_rows(self, old cursor, width, cursor.heap.reached, row, start + place)
    }

    spec earlier = batch[..size]
    batch[size] = u32(start - @rows[row].total - @lowest + band_size)
    size += 1
    prove every place in 0..width {
      @in_runs(batch[..size], place)
        == @in_runs(earlier, place) + @columns.count_of(start + place - @rows[row].total)
    }

    @key(row, start + width)
  })

  prove every place in 0..width {
    @ways_to(start + place)
      == ways(@rows[..min(cursor.heap.reached, @rows.size)], @columns, start + place)
  } by {
    idle_rows(
      self,
      old cursor,
      width,
      min(cursor.heap.reached, @rows.size),
      @rows.size,
      start + place,
    )
  }

  @add_batch(edit batch, size, weight, edit band)
  band[width..].fill(0)
  cursor.total += width
}

fn Packed.add_batch(self, edit batch: [u32; batch_size], size: Size, weight: u32, edit band: Band) {
  require size <= batch_size
  claim every place in 0..band_size {
    band[place] == (old band)[place] + weight * @in_runs((old batch)[..size], place)
  }

  if size == 0 { return }

  // The run that starts at 0 is all zeros.
  padded = size.round_up(few)
  batch[size..padded].fill(0)
  add_runs(@counts, batch[..padded], weight, edit band)
  prove every place in 0..half_band {
    low_counts(@counts, batch[..padded], place) == @in_runs(batch[..padded], place)
      and high_counts(@counts, batch[..padded], place)
        == @in_runs(batch[..padded], place + half_band)
  }

  prove batch[..padded] == (old batch)[..size] + batch[size..padded]
  prove every place in 0..band_size {
    @in_runs(batch[..padded], place) == @in_runs((old batch)[..size], place)
  }
}

// Adds a band's worth of counts from each of the starts, times the weight.
simd fn add_runs(counts: [TwoCounts], starts: [u32], weight: u32, edit band: Band) {
  require starts.size <= batch_size, weight <= 1 << 16
  proved require starts.size % few == 0 and every both in counts { both % 16 <= max_count }
  claim every start in starts { start + half_band <= counts.size }
  claim every place in 0..half_band { has_added(band, old band, weight, counts, starts, place) }

  simd512.enable()
  for index in 0..half_band / block_size {
    invariant index == 0 or every start in starts { start + index * block_size <= counts.size }
    invariant every place in 0..index * block_size {
      has_added(band, old band, weight, counts, starts, place)
    }

    invariant every place in index * block_size..half_band {
      band[place] == (old band)[place] and band[half_band + place] == (old band)[half_band + place]
    }

    block = index * block_size
    var early = [u8(0); block_size], late = [u8(0); block_size]
    for done in 0..starts.size / few {
      invariant every k in 0..block_size { early[k] <= done * 15 }
      invariant every k in 0..block_size { late[k] <= done * 15 }
      invariant every start in starts[..done * few] { start + block + block_size <= counts.size }
      invariant every k in 0..block_size {
        early[k] == low_counts(counts, starts[..done * few], block + k)
          and late[k] == high_counts(counts, starts[..done * few], block + k)
      }

      var both = [u8(0); block_size]
      for added in 0..few {
        invariant every k in 0..block_size { both[k] <= added * max_count * 0x11 }
        invariant every start in starts[..done * few + added] {
          start + block + block_size <= counts.size
        }

        invariant every k in 0..block_size {
          low = low_counts(counts, starts[..done * few + added], block + k) - early[k]
          high = high_counts(counts, starts[..done * few + added], block + k) - late[k]
          0 <= low <= added * max_count and both[k] == low + 16 * high
        }

        start = starts[done * few + added] + block
        run = counts[start..start + block_size]
        for k in 0..block_size { both[k] += run[k] }
      }

      for k in 0..block_size { early[k] += both[k] & 15 }
      for k in 0..block_size { late[k] += both[k] >> 4 }
    }

    for k in 0..block_size { band[block + k] += u32(early[k]) * weight }
    for k in 0..block_size { band[half_band + block + k] += u32(late[k]) * weight }
  }
}
