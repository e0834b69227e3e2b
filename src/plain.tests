// The plain version of the search, which tries every set. It shares no code with the real one.

// Returns the positions of the invoices in each set that matches, in sorted order.
pub fn matching_sets(amounts: [Int], payment: Int, max_fee: Int) -> List<List<Int>> {
  var sets: List<List<Int>> = [[]]
  for position in 0..amounts.size { sets.append(sets.map(set => set + [position])) }
  sets.filter(set => 0 <= set.sum(position => amounts[position]) - payment <= max_fee).sorted()
}

pub fn in_every_set(sets: [List<Int>]) -> List<Int> {
  first = sets.first() else return []
  first.filter(position => sets.all(set => set.has(position)))
}

// A second plain version, for too many invoices to try every set. It keeps a count for every total,
// so the amounts have to be small and positive.
pub fn count_sets(amounts: [Int], payment: Int, max_fee: Int) -> Int {
  var ways = List.filled(payment + max_fee + 1, 0)
  ways[0] = 1
  for amount in amounts {
    for total in reverse amount..ways.size { ways[total] += ways[total - amount] }
  }

  ways[payment..].sum()
}
