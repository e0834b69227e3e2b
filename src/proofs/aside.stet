part of aside

spec fn rest_below(chosen: Selection, set: Selection, end: Int) -> Selection {
  if not 0 < end <= max_invoices { return 0 }
  before = rest_below(chosen, set, end - 1)
  if has(chosen, end - 1) or not has(set, end - 1) { return before }
  before | (u64(1) << place_of(chosen, end - 1))
}

proof fn places_rise(chosen: Selection, end: Int) {
  claim every position in 0..end {
    place_of(chosen, position) + Int(not has(chosen, position)) <= place_of(chosen, end)
  }

  if end > 0 { places_rise(chosen, end - 1) }
}

// Each of a set's other invoices is in its place, and nothing is past the last of them.
proof fn keeps_places(chosen: Selection, set: Selection, size: Int, end: Int) {
  spec rest = rest_below(chosen, set, end)

  require 0 <= end <= max_invoices, 0 <= size
  require every position in size..max_invoices { not has(set, position) }

  claim every position in 0..end {
    has(chosen, position) or has(rest, place_of(chosen, position)) == has(set, position)
  }

  claim every place in place_of(chosen, min(size, end))..max_invoices { not has(rest, place) }

  if end > 0 {
    keeps_places(chosen, set, size, end - 1)
    places_rise(chosen, end - 1)
  }
}

// Putting the chosen back gives the same set again, and a part of its rest gives a part of it.
pub proof fn comes_back(chosen: Selection, set: Selection, part: Selection) {
  require is_within(chosen, set)
  claim put_back(chosen, rest_of(chosen, set)) == set
  claim if is_within(part, rest_of(chosen, set)) { is_within(put_back(chosen, part), set) }

  keeps_places(chosen, set, max_invoices, max_invoices)
  subsets.has_each(put_back(chosen, part), set)
  subsets.is_two_parts(put_back(chosen, rest_of(chosen, set)), set, set)
}

// A set that has the chosen comes to their total plus that of its rest.
pub proof fn adds_up(chosen: Selection, amounts: [Int], set: Selection) {
  spec (others, rest) = (unchosen(chosen, amounts), rest_of(chosen, set))

  require amounts.size <= max_invoices, is_among(amounts, set), is_within(chosen, set)

  claim is_among(others, rest)
  claim total_of(amounts, set) == total_of(amounts, chosen) + total_of(others, rest)

  keeps_places(chosen, set, amounts.size, max_invoices)
  adds_up_by_place(chosen, amounts, set, rest)
}

proof fn adds_up_by_place(chosen: Selection, amounts: [Int], set: Selection, rest: Selection) {
  spec others = unchosen(chosen, amounts)

  require amounts.size <= max_invoices
  require every position in 0..max_invoices {
    has(set, position) == (has(chosen, position) or has(rest, place_of(chosen, position)))
  }

  claim others.size == place_of(chosen, amounts.size)
  claim total_of(amounts, set) == total_of(amounts, chosen) + total_of(others, rest)

  if amounts.size > 0 {
    end = amounts.size - 1
    earlier = unchosen(chosen, amounts[..end])
    adds_up_by_place(chosen, amounts[..end], set, rest)
    prove total_of(amounts[..end], set) == total_between(amounts, set, 0, end)
    prove total_of(amounts[..end], chosen) == total_between(amounts, chosen, 0, end)
    prove total_of(earlier, rest) == total_between(others, rest, 0, earlier.size)
  }
}
