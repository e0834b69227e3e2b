part of listing

spec fn Listing.matches(self, set: Selection) -> Bool { @payment.is_met_by(@halves.amounts, set) }

// The set's left part is the one that's being paired up.
spec fn Listing.is_at_left(self, set: Selection) -> Bool {
  @halves.rising.is_in_cell(set, @left) and @halves.rising.number_of(set) == @left_number
}

// The listing will get to this set, if it goes on from this number in the right cell.
spec fn Listing.is_still_to_come(self, set: Selection, right_number: Int) -> Bool {
  (rising, falling) = (@halves.rising, @halves.falling)
  is_in_left_cell = not @window.is_empty() and rising.is_in_cell(set, @left)
  is_left_later = rising.is_ahead(set) or (is_in_left_cell and rising.number_of(set) > @left_number)
  is_right_kept = @has_overflowed or any cell in @window.items() { falling.is_in_cell(set, cell) }
  is_right_later = any index, cell in @window.items() {
    falling.is_in_cell(set, cell)
      and (index > @window_index
        or (index == @window_index and falling.number_of(set) >= right_number))
  }

  rising.share_of(set) >= @left.total
    and ((is_left_later and (falling.is_ahead(set) or is_right_kept))
      or (is_in_left_cell and @is_at_left(set) and (falling.is_ahead(set) or is_right_later)))
}
