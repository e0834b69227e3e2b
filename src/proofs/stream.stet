part of stream

// A cell is named here by its leaf, and by its step, which is how many columns come before it.
spec fn key_at(rows: [Int], columns: [Int], direction: Direction, leaf: Int, step: Int) -> Int {
  row = rows.get(rows.size - 1 - leaf) else 0
  column = columns.get(step) else 0
  ends = (columns.first() else 0) + (columns.last() else 0)
  if direction is :rising { row + column } else { column - ends - row }
}

spec fn Stream.key_at(self, leaf: Int, step: Int) -> Int {
  key_at(@rows.totals, @columns.totals, @direction, leaf, step)
}

spec fn pack(offset: Int, leaf: Int, step: Int) -> Int {
  offset * (1 << total_shift) + leaf * (1 << leaf_shift) + step
}

spec fn Stream.leaf_of(self, set: Selection) -> Int { @rows.totals.size - 1 - @rows.index_of(set) }

spec fn Stream.step_of(self, set: Selection) -> Int {
  column = @columns.index_of(set)
  if @direction is :rising { column } else { @columns.totals.size - 1 - column }
}

spec fn Stream.holds_cell(self, leaf: Int, step: Int) -> Bool {
  @heap.leaves().get(leaf) is some(key)
    and key != exhausted
    and @passed.get(leaf) is some(passed)
    and passed <= step < @columns.totals.size
}

// A leaf has the key of its row's next cell.
spec fn Stream.is_next_key(self, leaf: Int, key: Int) -> Bool {
  key == exhausted
    or (@passed.get(leaf) is some(step)
      and step < @columns.totals.size
      and key == @key_at(leaf, step))
}

proof fn has_its_cell(stream: Stream, set: Selection) {
  spec leaf = stream.leaf_of(set)
  spec step = stream.step_of(set)
  about stream.key_of(set)
  claim 0 <= leaf < stream.rows.totals.size and 0 <= step < stream.columns.totals.size
  claim stream.key_at(leaf, step) == stream.key_of(set)
}

spec fn Stream.took_row(self, before: Stream, leaf: Int, start: Int, width: Int) -> Bool {
  (@heap.leaves().get(leaf) is some(key) and (key == exhausted or key >= start + width))
    and every step in 0..@columns.totals.size {
      offset = @key_at(leaf, step) - start
      if before.holds_cell(leaf, step) {
        if offset < width { @band.has(pack(offset, leaf, step)) } else { @holds_cell(leaf, step) }
      }
    }
}

proof fn packs(offset: Int, leaf: Int, step: Int) {
  require -max_band_width <= offset < max_band_width,
    0 <= leaf < 1 << leaf_shift,
    0 <= step < 1 << leaf_shift
  claim (offset << total_shift) | (leaf << leaf_shift) | step == pack(offset, leaf, step)
  claim offset_of(pack(offset, leaf, step)) == offset
}
