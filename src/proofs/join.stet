part of join

// The chain from this link goes through the right cell at this position.
spec fn leads_to(band: [Int], link: Int, at: Int) -> Bool {
  1 <= link <= at + 1 and at < band.size and slot_of(band[link - 1]) == slot_of(band[at])
}

// Each right cell from `first` on is reached from its slot's head, and from the cells before it
// there.
spec fn is_chained(band: [Int], heads: [Link], links: [Link], first: Int) -> Bool {
  every at in max(first, 0)..band.size {
    leads_to(band, heads.get(slot_of(band[at])) else 0, at) and every earlier in max(first, 0)..at {
      slot_of(band[earlier]) != slot_of(band[at]) or leads_to(band, links.get(earlier) else 0, at)
    }
  }
}

// The join will get to this set, if it goes on from this candidate and link.
spec fn Join.is_still_to_come(self, set: Selection, index: Int, link: Int) -> Bool {
  (rising, falling) = (@halves.rising, @halves.falling)
  left = rising.packed_of(set, @band_start)
  right = falling.packed_of(set, @band_start - @total)
  is_in_bands = any left_at, candidate in @candidates {
    candidate == left and left_at >= index and any right_at, cell in falling.band {
      cell == right and (left_at > index or link == 0 or leads_to(falling.band, link, right_at))
    }
  }

  rising.share_of(set) >= @band_start
    and (is_in_bands or (rising.is_in_heap(set) and falling.is_in_heap(set)))
}

// It has given every matching set that comes before this candidate and link.
spec fn Join.is_at(self, index: Int, link: Int) -> Bool {
  every set: Selection {
    if @matches(set) { @given.sets.has(set) or @is_still_to_come(set, index, link) }
  }
}
