// Streams the totals that two groups make together, in order, without storing them.
//
// Picture a grid with a row for each total of one group and a column for each total of the other.
// Each row is already in order, so a heap that holds the next cell of every row can merge them.
// It gives up all of the cells in a narrow band of totals at once, and those are then sorted, which
// is several times quicker than asking it for each in turn.
//
// A table is symmetric, since each set has another that's made of the invoices that it leaves out.
// So the gaps between its totals are the same from either end, and a falling stream steps through
// them just as a rising one does. It only negates its totals, and counts columns from the far end.
part proofs/stream

import sorted/numbers
import ./group { Bucket, Group, Selection, everything, max_group_size }
import ./subsets { is_rising, is_within }
import ./tournament { Tournament, exhausted }

// A band is made wider or narrower, to hold about this many cells.
const band_cells = 4096

// A cell in a band is one number, so that they're quick to sort. From the top, it has how far its
// total is into the band, its leaf in the heap, and how many columns come before it. The rows take
// the leaves from last to first, so that's the order in which tied cells come out.
const leaf_shift = max_group_size
const total_shift = 2 * max_group_size
const max_band_width = 1 << (63 - total_shift)

pub table Direction | sign: Int {
  rising            | 1
  falling           | -1
}

// Stands for the sets that have one total from each group.
pub data Cell { total: Int, row: u16, column: u16 }

// A cell's key is its total, which a falling stream negates. The heap has the key of each row's
// next cell, or `exhausted` if it has none left.
pub type Stream {
  pub readonly rows: Group,
  pub readonly columns: Group,
  pub readonly direction: Direction,
  heap: Tournament,
  passed: List<u16>,  // how many columns each leaf's row has passed
  pub readonly band: List<Int> = [],
  band_start: Int = 0,
  band_width: Int = 1,
  taken: Size = 0,  // how many of the band's cells have come out
}
  claim @heap.leaves().size == @rows.totals.size and @passed.size == @rows.totals.size
  claim every leaf, key in @heap.leaves() { @is_next_key(leaf, key) }

// The claims follow any one set of invoices, by the part of it that's in this stream's groups.
pub spec fn Stream.part_of(self, set: Selection) -> Selection {
  @rows.part_of(set) | @columns.part_of(set)
}

pub spec fn Stream.share_of(self, set: Selection) -> Int {
  @rows.share_of(set) + @columns.share_of(set)
}

pub spec fn Stream.key_of(self, set: Selection) -> Int {
  if @direction is :rising { @share_of(set) } else { -@share_of(set) }
}

// A set's cell, as it is in a band that starts here.
pub spec fn Stream.packed_of(self, set: Selection, start: Int) -> Int {
  claim result >> total_shift == @key_of(set) - start and @is_packed_as(set, result) by {
    has_its_cell(self, set)
  }

  pack(@key_of(set) - start, @leaf_of(set), @step_of(set))
}

pub spec fn Stream.is_packed_as(self, set: Selection, packed: Int) -> Bool {
  packed == pack(packed >> total_shift, @leaf_of(set), @step_of(set))
}

// Each cell stands for just one set.
pub spec fn Stream.is_unmerged(self) -> Bool {
  every set: Selection {
    @rows.common_at(@rows.index_of(set)) | @columns.common_at(@columns.index_of(set))
      == @part_of(set)
  }
}

pub spec fn Stream.is_in_heap(self, set: Selection) -> Bool {
  @holds_cell(@leaf_of(set), @step_of(set))
}

// The cells that have gone from the heap to the band are those from `start`, over this width.
pub spec fn Stream.took_band(self, before: Stream, start: Int, width: Int) -> Bool {
  every leaf in 0..@rows.totals.size { @took_row(before, leaf, start, width) }
}

// The set's cell has still to come out.
pub spec fn Stream.is_ahead(self, set: Selection) -> Bool {
  opaque
  @is_in_heap(set) or @is_in_band(set, @taken)
}

pub spec fn Stream.is_in_cell(self, set: Selection, cell: Cell) -> Bool {
  cell.total == @share_of(set)
    and cell.row == @rows.index_of(set)
    and cell.column == @columns.index_of(set)
}

// Which of its cell's sets this is.
pub spec fn Stream.number_of(self, set: Selection) -> Int {
  opaque

  claim result >= 0

  number_in(@rows, set) * @columns.sets_at(@columns.index_of(set)).size + number_in(@columns, set)
}

pub spec fn Stream.is_in_bucket(self, set: Selection, bucket: Bucket) -> Bool {
  bucket.total == @share_of(set) and bucket.count > 0 and is_within(bucket.common, set)
}

// No cell that's ahead comes before the next one.
pub spec fn Stream.upcoming_total(self) -> Int {
  claim every set: Selection {
    if @is_ready() and @is_ahead(set) { result * @direction.sign <= @key_of(set) }
  } by {
    comes_later(self, set, @taken)
  }

  (@band_start + ((@band.get(@taken) else 0) >> total_shift)) * @direction.sign
}

// It has ended, or its next total is this one or a later one.
pub spec fn Stream.has_reached(self, total: Int) -> Bool {
  @band.is_empty() or @upcoming_total() * @direction.sign >= total * @direction.sign
}

// Its cells will come out in order. That's so from when it's told where to start.
pub spec fn Stream.is_ready(self) -> Bool {
  opaque
  @is_in_order()
    and (@taken < @band.size
      or (@band.is_empty() and @taken == 0 and @heap.leaves().all(key => key == exhausted)))
}

// The stream is empty until `seek` says where it starts.
pub fn Stream.new(take rows: Group, take columns: Group, direction: Direction) -> Stream {
  size = rows.totals.size
  heap = Tournament.filled(size, exhausted)
  Stream { rows, columns, direction, passed: List.filled(size, u16(0)), heap }
}

pub fn Stream.lowest(self) -> Int {
  claim every set: Selection { result <= @share_of(set) }

  @rows.lowest() + @columns.lowest()
}

pub fn Stream.highest(self) -> Int {
  claim every set: Selection { @share_of(set) <= result }

  @rows.highest() + @columns.highest()
}

// Returns an empty stream of the same sets, with a cell for each. They come out in the same order.
pub fn Stream.unmerged(self) -> Stream {
  claim result.is_unmerged() and result.direction == @direction
  claim every set: Selection {
    result.share_of(set) == @share_of(set) and result.part_of(set) == @part_of(set)
  }

  Stream.new(@rows.unmerged(true), @columns.unmerged(@direction is :falling), @direction)
}

// Returns about how many cells have totals from `lowest` to `highest`, going by a sample of the
// rows.
pub fn Stream.cells_between(self, lowest: Int, highest: Int) -> Int {
  stride = @rows.totals.size.ceil_div(64)
  var cells = 0
  for row in 0..@rows.totals.size by stride {
    total = @rows.totals[row]
    cells += @columns.totals.partition_point(column => total + column <= highest)
      - @columns.totals.partition_point(column => total + column < lowest)
  }

  cells * stride
}

// Returns how many sets a cell stands for, on average and rounded down.
pub fn Stream.sets_per_cell(self) -> Size {
  @rows.set_count() * @columns.set_count() / (@rows.totals.size * @columns.totals.size)
}

// Starts again, and skips the totals that come before `from`.
pub fn Stream.seek(edit self, from: Int) {
  claim @is_ready()
  claim every set: Selection {
    if @key_of(set) >= from * @direction.sign { @is_ahead(set) }
  }

  @reset_heap(from * @direction.sign)
  @band_width = 1
  @load_band()
}

// Moves each row to its first cell whose key is at least `start`.
pub fn Stream.reset_heap(edit self, start: Int) {
  claim every set: Selection {
    if @key_of(set) >= start { @is_in_heap(set) }
  }

  claim every leaf in 0..@rows.totals.size {
    every step in 0..@columns.totals.size {
      if @key_at(leaf, step) >= start { @holds_cell(leaf, step) }
    }
  }

  claim @starts_from(start)

  sign = @direction.sign
  rows = @rows.totals[..]
  columns = @columns.totals[..]
  shift = if sign > 0 { 0 } else { @columns.lowest() + @columns.highest() }

  // Each row starts near where the one before it did.
  var column = 0
  @heap.refill(leaf => {
    invariant every done in 0..leaf {
      @is_next_key(done, @heap.leaves()[done]) and every step in 0..columns.size {
        if @key_at(done, step) >= start { @holds_cell(done, step) }
      }
    }

    invariant every done in 0..leaf {
      @heap.leaves()[done] == exhausted or @heap.leaves()[done] >= start
    }

    base = sign * rows[rows.size - 1 - leaf] - shift
    while column > 0 and base + columns[column - 1] >= start { column -= 1 }
    while column < columns.size and base + columns[column] < start { column += 1 }
    if column == columns.size { return exhausted }
    @passed[leaf] = u16(column)
    base + columns[column]
  })
}

// Replaces the band with the next one, which is empty only if the stream has ended.
fn Stream.load_band(edit self) {
  claim @is_ready()
  claim every set: Selection {
    if (old self).is_in_heap(set) { @is_ahead(set) }
  }

  claim (old self).heap.leaves().has(@band_start) and @taken == 0
  claim every packed in @band { packed >= 0 and @band_start < exhausted }

  spec was = self
  @taken = 0
  @band_start = @next_key()
  proof starts_at_smallest(was, @band_start)
  spec first_leaf = was.heap.leaves().find_where(key => key == @band_start) else 0
  while not @fill_band(@band_start, @band_width) {
    invariant every leaf in 0..@rows.totals.size {
      every step in 0..@columns.totals.size {
        if was.holds_cell(leaf, step) { @holds_cell(leaf, step) }
      }
    }

    invariant @starts_from(@band_start)

    @band_width = narrower(@band_width)
    @reset_heap(@band_start)
  }

  prove @band_start == exhausted or @band.has(pack(0, first_leaf, was.passed[first_leaf]))
  spec unsorted = @band
  prove every set: Selection {
    if was.is_in_heap(set) {
      @is_in_heap(set) or unsorted.has(@packed_of(set, @band_start))
    }
  } by {
    has_its_cell(was, set)
  }

  numbers.sort_ints(edit @band)
  prove every packed in unsorted {
    any at in 0..@band.size { @band[at] == packed }
  }

  @band_width = next_width(@band_width, @band.size)
}

// Returns the width to try after a band that didn't fit.
pub fn narrower(width: Int) -> Int { width.ceil_div(8) }

// Returns the width to try after a band that had this many cells.
pub fn next_width(width: Int, cells: Size) -> Int {
  (width * band_cells / max(cells, band_cells / 2)).clamp(1, max_band_width)
}

// Takes the cells of a band from the heap, in the order of their leaves. It mustn't start after the
// next key. Returns false if there are far too many, and then the heap has to be reset. A band
// that's one cent wide can't be made narrower, so that always fits.
pub fn Stream.fill_band(edit self, start: Int, width: Int) -> Bool {
  require 1 <= width <= max_band_width
  claim if result { @took_band(old self, start, width) }
  claim every set: Selection {
    if result and (old self).is_in_heap(set) {
      if @key_of(set) < start + width {
        @band.has(@packed_of(set, start))
      } else {
        @is_in_heap(set)
      }
    }
  } by {
    has_its_cell(self, set)
  }

  claim every packed in @band { offset_of(packed) < width }
  claim if (old self).starts_from(start) {
    every packed in @band { packed >= 0 and start < exhausted }
  }

  columns = @columns.totals[..]
  room = if width == 1 { Size.largest() } else { 2 * band_cells + @passed.size }
  spec was = self
  @band.clear()
  @heap.replace_below(min(start + width, exhausted), (leaf, first_total) => {
    invariant @passed.size == was.passed.size and @heap.leaves().size == @passed.size
    invariant every other, key in was.heap.leaves() {
      if other < @heap.reached and key < min(start + width, exhausted) {
        @is_next_key(other, @heap.leaves()[other])
          and (@band.size > room or @took_row(was, other, start, width))
      } else {
        @heap.leaves()[other] == key and @passed[other] == was.passed[other]
      }
    }

    invariant if was.starts_from(start) {
      every packed in @band { packed >= 0 and start < exhausted }
    }

    if @band.size > room { return exhausted }
    var column = Int(@passed[leaf])
    base = first_total - start - columns[column]
    tag = leaf << leaf_shift
    while column < columns.size {
      invariant every step in Int(was.passed[leaf])..column {
        step < columns.size
          and base + columns[step] < width
          and @band.has(pack(base + columns[step], leaf, step))
      }

      invariant if was.starts_from(start) {
        every packed in @band { packed >= 0 and start < exhausted }
      }

      offset = base + columns[column]
      if offset >= width {
        @passed[leaf] = u16(column)
        return start + offset
      }

      @band.push((offset << total_shift) | tag | column)
      proof packs(offset, leaf, column)
      column += 1
    }

    exhausted
  })

  @band.size <= room
}

// Returns the key of the first cell that hasn't been in a band.
pub fn Stream.next_key(self) -> Int {
  claim every set: Selection {
    if @is_in_heap(set) { result <= @key_of(set) < exhausted }
  }

  @heap.smallest()
}

pub fn Stream.is_heap_empty(self) -> Bool {
  claim every set: Selection { not (result and @is_in_heap(set)) }

  @next_key() == exhausted
}

// Returns how far into its band a packed cell is.
pub inline fn offset_of(packed: Int) -> Int { packed >> total_shift }

// Returns a packed cell's row and column.
inline fn Stream.unpack(self, packed: Int) -> (u16, u16) {
  claim every set: Selection {
    if @is_packed_as(set, packed) {
      result.0 == @rows.index_of(set) and result.1 == @columns.index_of(set)
    }
  }

  passed = Int(u16.wrap(packed))
  row = @passed.size - 1 - u16.wrap(packed >> leaf_shift)
  (u16(row), u16(if @direction is :rising { passed } else { @columns.totals.size - 1 - passed }))
}

// Returns the one set of a packed cell, in an unmerged stream.
pub inline fn Stream.only_set(self, packed: Int) -> Selection {
  claim every set: Selection {
    if @is_unmerged() and @is_packed_as(set, packed) { result == @part_of(set) }
  }

  (row, column) = @unpack(packed)
  @rows.common(row) | @columns.common(column)
}

pub inline fn Stream.is_finished(self) -> Bool {
  claim every set: Selection { not (@is_ready() and result and @is_ahead(set)) }

  @band.is_empty()
}

// Returns the total of the cell that's next. The stream mustn't have finished.
pub inline fn Stream.next_total(self) -> Int {
  claim result == @upcoming_total()

  (@band_start + offset_of(@band[@taken])) * @direction.sign
}

// The stream mustn't have finished.
pub inline fn Stream.next_cell(edit self) -> Cell {
  proved require @is_ready()
  claim @is_ready() and result.total == (old self).upcoming_total()
  claim @has_reached(result.total)
  claim every set: Selection {
    if (old self).is_ahead(set) { @is_ahead(set) or @is_in_cell(set, result) }
  }

  (row, column) = @unpack(@band[@taken])
  cell = Cell { total: @next_total(), row, column }
  @move_to(@taken + 1)
  cell
}

inline fn Stream.move_to(edit self, taken: Size) {
  proved require @is_ready() and taken <= @band.size
  claim @is_ready()
  claim every set: Selection {
    if (old self).is_in_heap(set) or (old self).is_in_band(set, taken) { @is_ahead(set) }
  }

  claim if taken > old @taken { @has_reached((old self).upcoming_total()) }

  @taken = taken
  if taken == @band.size { @load_band() }
}

// Returns the next total, with all of the cells that tie for it merged into one bucket.
// The stream mustn't have finished.
pub inline fn Stream.next_bucket(edit self) -> Bucket {
  proved require @is_ready()
  claim @is_ready() and result.total == (old self).upcoming_total()
  claim @has_reached(result.total + @direction.sign)
  claim every set: Selection {
    if (old self).is_ahead(set) { @is_ahead(set) or @is_in_bucket(set, result) }
  }

  total = @next_total()
  var count = u64(0), common = everything
  while not @is_finished() and @next_total() == total {
    invariant @has_reached(total)
    invariant every set: Selection {
      if (old self).is_ahead(set) {
        @is_ahead(set) or @is_in_bucket(set, Bucket { total, count, common })
      }
    }

    cell = @next_cell()
    count += u64(@count(cell))
    common &= @rows.common(cell.row) | @columns.common(cell.column)
  }

  Bucket { total, count, common }
}

// Returns how many sets a cell stands for.
pub inline fn Stream.count(self, cell: Cell) -> Size {
  claim every set: Selection {
    if @is_in_cell(set, cell) { @number_of(set) < result }
  } by {
    is_numbered(self, set)
  }

  @rows.count(cell.row) * @columns.count(cell.column)
}

// Returns one of the sets that a cell stands for.
pub inline fn Stream.set(self, cell: Cell, number: Size) -> Selection {
  claim every set: Selection {
    if @is_in_cell(set, cell) and number == @number_of(set) { result == @part_of(set) }
  } by {
    is_numbered(self, set)
  }

  if number == 0 { return @rows.set(cell.row, 0) | @columns.set(cell.column, 0) }
  in_column = @columns.count(cell.column)
  @rows.set(cell.row, number / in_column) | @columns.set(cell.column, number % in_column)
}

// Passes over the cells that can't make a total from `lowest` to `highest` with any cell that the
// other stream has left. Returns true if the next two cells make one, and false if it stopped at
// the end of a band. Most cells go this way, so it takes no branch that depends on their totals.
pub fn skip_misses(edit rising: Stream, edit falling: Stream, lowest: Int, highest: Int) -> Bool {
  proved require rising.is_ready() and rising.direction is :rising
  proved require falling.is_ready() and falling.direction is :falling
  claim rising.is_ready() and falling.is_ready()
  claim every set: Selection {
    if lowest <= rising.share_of(set) + falling.share_of(set) <= highest
        and (old rising).is_ahead(set)
        and (old falling).is_ahead(set) {
      rising.is_ahead(set) and falling.is_ahead(set)
    }
  }

  low = lowest - rising.band_start + falling.band_start
  high = low + (highest - lowest)
  var left = rising.taken, right = falling.taken, is_match = false
  while left < rising.band.size and right < falling.band.size {
    invariant every set: Selection {
      if lowest <= rising.share_of(set) + falling.share_of(set) <= highest
          and rising.is_ahead(set)
          and falling.is_ahead(set) {
        (rising.is_in_heap(set) or rising.is_in_band(set, left))
          and (falling.is_in_heap(set) or falling.is_in_band(set, right))
      }
    }

    prove every set: Selection {
      rising.is_no_earlier(set, left) and falling.is_no_earlier(set, right)
    } by {
      comes_later(rising, set, left)
    }

    total = offset_of(rising.band[left]) - offset_of(falling.band[right])
    (is_low, is_high) = (Int(total < low), Int(total > high))
    if is_low + is_high == 0 {
      is_match = true
      break
    }

    left += is_low
    right += is_high
  }

  rising.move_to(left)
  falling.move_to(right)
  is_match
}
