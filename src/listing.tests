import ./money { Cents }

test "a huge fee doesn't make a listing keep a half's full list" {
  // Every set but the empty one matches, and each has a total of its own.
  amounts = List.filled_by(34, i => Cents(1 << i))
  var listing = Listing.new(Halves.new(amounts), Payment { amount: 1, max_fee: 1 << 34 })
  var sets = List<Selection>()
  while sets.size < 300_000 {
    listing.add_sets(edit sets, sets.size + 10_000)
    expect listing.window.size <= 1 << group.max_group_size
  }

  // Each of the left half's sets is paired with all of the right half's, from the highest down.
  half = 1 << 17
  pairs = List.filled_by(3 * half, at => u64(at / half + (half - 1 - at % half) * half))
  expect sets == pairs.filter(set => set != 0).first_items(sets.size)
}
