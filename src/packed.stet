// The crowded middle of a table, kept as a count for each cent, and streamed with another's rows.
//
// A row's run of cells is then a run of bytes, which is added to the band a vector at a time.
// That's several times as quick as adding its cells one by one. Loading those bytes is what takes
// the time, so each has two counts: one in its low four bits, and the one half a band later in its
// high four.
import cpu/simd512
import ./grid { Band, Row, Width, band_size }
import ./tournament { Tournament }

// The table is only packed if that takes no more than this many bytes for each of its sets.
const max_bytes_per_set = 32

// The sets at each end are far apart, so one in this many is left out there.
const tail_fraction = 128

// If more sets than this have one total, the others are left out too.
const max_count = 2

// The counts of a few rows can be added up in four bits, and those of a batch in eight.
const few = 15 / max_count
const batch_size = few * (255 / 15)

const half_band = band_size / 2
const block_size = 256  // how many bytes are added up at once, in registers

const exhausted = 1 << 62

type TwoCounts = u8 where it <= max_count * 0x11

pub type Packed {
  rows: List<Row>,  // Those with equal weights are together, to share a batch.
  lowest: Int,      // the lowest and highest column totals that it has a count for
  highest: Int,
  counts: List<TwoCounts>,  // from a band below the lowest total to half of one above the highest
}

// Says whether a table that has this many sets, and this many cents in its middle, is worth
// packing.
pub fn is_crowded(sets: Size, cents: Int) -> Bool { cents <= sets * max_bytes_per_set }

// Takes what it can from the sorted columns, and leaves the rest there.
pub fn Packed.new(rows: [Row], edit columns: List<i32>) -> Packed {
  tail = columns.size / tail_fraction
  (lowest, highest) = (Int(columns[tail]), Int(columns[columns.size - 1 - tail]))
  if not is_crowded(columns.size, highest - lowest) {
    return Packed { rows: [], lowest, highest, counts: [] }
  }

  var counts = List.filled(highest - lowest + 1 + band_size + half_band, TwoCounts(0))
  var rest = List<i32>()

  // A new page that's read before it's written faults twice, and interrupts the other cores.
  counts.fill(0)
  for column in columns {
    at = column - lowest + band_size
    if lowest <= column <= highest and counts[at] & 15 < max_count {
      counts[at] += 0x01
      counts[at - half_band] += 0x10
    } else {
      rest.push(column)
    }
  }

  columns = rest
  var by_weight = copy rows
  by_weight.sort_by_int(row => row.weight)
  Packed { rows: by_weight, lowest, highest, counts }
}

// A place in the stream of totals. Each core has its own.
pub type Cursor {
  heap: Tournament,  // for each row, a total that none of its remaining cells is below
  total: Int,        // where the next band starts
}

// Returns a cursor that skips the totals below this one.
pub fn Packed.cursor(self, total: Int) -> Cursor {
  var heap = Tournament.filled(max(@rows.size, 1), exhausted)
  if not @rows.is_empty() { heap.refill(row => @key(row, total)) }
  Cursor { heap, total }
}

inline fn Packed.key(self, row: Size, from: Int) -> Int {
  if @rows[row].total + @highest < from { exhausted } else { max(@rows[row].total + @lowest, from) }
}

// Adds each set of the next band to the count for its total. Counts beyond its width become zero.
pub fn Packed.tally(self, edit cursor: Cursor, width: Width, edit band: Band) {
  start = cursor.total
  var batch = [u32(0); batch_size], size: Size = 0, weight = u32(0)
  cursor.heap.replace_below(start + width, (row, _) => {
    if size == batch_size or @rows[row].weight != weight {
      @add_batch(edit batch, size, weight, edit band)
      (size, weight) = (0, @rows[row].weight)
    }

    batch[size] = u32(start - @rows[row].total - @lowest + band_size)
    size += 1
    @key(row, start + width)
  })

  @add_batch(edit batch, size, weight, edit band)
  band[width..].fill(0)
  cursor.total += width
}

fn Packed.add_batch(self, edit batch: [u32; batch_size], size: Size, weight: u32, edit band: Band) {
  if size == 0 { return }

  // The run that starts at 0 is all zeros.
  padded = size.round_up(few)
  batch[size..padded].fill(0)
  add_runs(@counts, batch[..padded], weight, edit band)
}

// Adds a band's worth of counts from each of the starts, times the weight.
simd fn add_runs(counts: [TwoCounts], starts: [u32], weight: u32, edit band: Band) {
  require starts.size <= batch_size, weight <= 1 << 16

  simd512.enable()
  for block in 0..half_band by block_size {
    var early = [u8(0); block_size], late = [u8(0); block_size]
    for done in 0..starts.size / few {
      invariant every k in 0..block_size { early[k] <= done * 15 }
      invariant every k in 0..block_size { late[k] <= done * 15 }

      var both = [u8(0); block_size]
      for added in 0..few {
        invariant every k in 0..block_size { both[k] <= added * max_count * 0x11 }

        start = starts[done * few + added] + block
        run = counts[start..start + block_size]
        for k in 0..block_size { both[k] += run[k] }
      }

      for k in 0..block_size { early[k] += both[k] & 15 }
      for k in 0..block_size { late[k] += both[k] >> 4 }
    }

    for k in 0..block_size { band[block + k] += u32(early[k]) * weight }
    for k in 0..block_size { band[half_band + block + k] += u32(late[k]) * weight }
  }
}
