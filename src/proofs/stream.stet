part of stream

// A cell is named here by its leaf, and by its step, which is how many columns come before it.
spec fn key_at(rows: [Int], columns: [Int], direction: Direction, leaf: Int, step: Int) -> Int {
  row = rows.get(rows.size - 1 - leaf) else 0
  column = columns.get(step) else 0
  ends = (columns.first() else 0) + (columns.last() else 0)
  if direction is :rising { row + column } else { column - ends - row }
}

spec fn Stream.key_at(self, leaf: Int, step: Int) -> Int {
  key_at(@rows.totals, @columns.totals, @direction, leaf, step)
}

spec fn pack(offset: Int, leaf: Int, step: Int) -> Int {
  offset * (1 << total_shift) + leaf * (1 << leaf_shift) + step
}

spec fn Stream.leaf_of(self, set: Selection) -> Int { @rows.totals.size - 1 - @rows.index_of(set) }

spec fn Stream.step_of(self, set: Selection) -> Int {
  column = @columns.index_of(set)
  if @direction is :rising { column } else { @columns.totals.size - 1 - column }
}

spec fn Stream.holds_cell(self, leaf: Int, step: Int) -> Bool {
  @heap.leaves().get(leaf) is some(key)
    and key != exhausted
    and @passed.get(leaf) is some(passed)
    and passed <= step < @columns.totals.size
}

// A leaf has the key of its row's next cell.
spec fn Stream.is_next_key(self, leaf: Int, key: Int) -> Bool {
  key == exhausted
    or (@passed.get(leaf) is some(step)
      and step < @columns.totals.size
      and key == @key_at(leaf, step))
}

// The heap has no cell that comes before this key.
spec fn Stream.starts_from(self, start: Int) -> Bool {
  every key in @heap.leaves() { key == exhausted or key >= start }
}

proof fn has_its_cell(stream: Stream, set: Selection) {
  spec leaf = stream.leaf_of(set)
  spec step = stream.step_of(set)
  about stream.key_of(set)
  claim 0 <= leaf < stream.rows.totals.size and 0 <= step < stream.columns.totals.size
  claim stream.key_at(leaf, step) == stream.key_of(set)
}

spec fn Stream.took_row(self, before: Stream, leaf: Int, start: Int, width: Int) -> Bool {
  (@heap.leaves().get(leaf) is some(key) and (key == exhausted or key >= start + width))
    and every step in 0..@columns.totals.size {
      offset = @key_at(leaf, step) - start
      if before.holds_cell(leaf, step) {
        if offset < width { @band.has(pack(offset, leaf, step)) } else { @holds_cell(leaf, step) }
      }
    }
}

proof fn packs(offset: Int, leaf: Int, step: Int) {
  require -max_band_width <= offset < max_band_width,
    0 <= leaf < 1 << leaf_shift,
    0 <= step < 1 << leaf_shift
  claim (offset << total_shift) | (leaf << leaf_shift) | step == pack(offset, leaf, step)
  claim offset_of(pack(offset, leaf, step)) == offset
}

spec fn Stream.is_in_band(self, set: Selection, from: Int) -> Bool {
  any at in max(from, 0)..@band.size { @band[at] == @packed_of(set, @band_start) }
}

// The band is sorted, and all of it comes before what's in the heap.
spec fn Stream.is_in_order(self) -> Bool {
  is_rising(@band) and every packed in @band {
    every key in @heap.leaves() {
      key == exhausted or @band_start + (packed >> total_shift) <= key
    }
  }
}

// If a set's cell is at this place in the band or beyond, it stays in reach until its key comes up.
spec fn Stream.is_no_earlier(self, set: Selection, at: Int) -> Bool {
  if 0 <= at < @band.size and @is_in_order() and (@is_in_heap(set) or @is_in_band(set, at)) {
    key = @band_start + (@band[at] >> total_shift)
    key <= @key_of(set) and (key == @key_of(set) or @is_in_heap(set) or @is_in_band(set, at + 1))
  }
}

proof fn comes_later(stream: Stream, set: Selection, at: Int) {
  claim stream.is_no_earlier(set, at)

  has_its_cell(stream, set)
}

proof fn starts_at_smallest(stream: Stream, smallest: Int) {
  require every key in stream.heap.leaves() { smallest <= key }
  claim every leaf in 0..stream.rows.totals.size {
    every step in 0..stream.columns.totals.size {
      if stream.holds_cell(leaf, step) { smallest <= stream.key_at(leaf, step) < exhausted }
    }
  }
}

spec fn number_in(group: Group, set: Selection) -> Int {
  group.sets_at(group.index_of(set)).find_where(part => part == group.part_of(set)) else 0
}

proof fn is_numbered(stream: Stream, set: Selection) {
  spec in_row = stream.rows.sets_at(stream.rows.index_of(set))
  spec in_column = stream.columns.sets_at(stream.columns.index_of(set))
  spec number = stream.number_of(set)
  claim 0 <= number < in_row.size * in_column.size and in_column.size > 0
  claim number / in_column.size < in_row.size
  claim in_row[number / in_column.size] | in_column[number % in_column.size] == stream.part_of(set)

  prove number / in_column.size == number_in(stream.rows, set)
}
