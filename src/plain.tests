// The plain version of the search, which tries every set. It shares no code with the real one.

// Returns the positions of the invoices in each set that matches, in sorted order.
pub fn matching_sets(amounts: [Int], payment: Int, max_fee: Int) -> List<List<Int>> {
  var sets: List<List<Int>> = [[]]
  for position in 0..amounts.size { sets.append(sets.map(set => set + [position])) }
  sets.filter(set => 0 <= set.sum(position => amounts[position]) - payment <= max_fee).sorted()
}

// Sorts sets into the order that they're printed in. The left half's total rises, and for each of
// its sets the right half's total falls.
pub fn in_printed_order(amounts: [Int], sets: [List<Int>]) -> List<List<Int>> {
  sets.sorted_by(set => {
    (a, a_bits) = quarter_of(amounts, set, 0)
    (b, b_bits) = quarter_of(amounts, set, 1)
    (c, c_bits) = quarter_of(amounts, set, 2)
    (d, d_bits) = quarter_of(amounts, set, 3)
    ((a + b, -a, a_bits, b_bits), (-c - d, -c, c_bits, d_bits))
  })
}

// Returns the total and the bits of the part of a set that's in one quarter of the list.
fn quarter_of(amounts: [Int], set: [Int], index: Int) -> (Int, Int) {
  part = set.filter(at => amounts.size * index / 4 <= at < amounts.size * (index + 1) / 4)
  (part.sum(at => amounts[at]), part.sum(at => 1 << at))
}

pub fn in_every_set(sets: [List<Int>]) -> List<Int> {
  first = sets.first() else return []
  first.filter(position => sets.all(set => set.has(position)))
}

// A second plain version, for too many invoices to try every set. It keeps a count for every total,
// so the amounts have to be small and positive.
pub fn count_sets(amounts: [Int], payment: Int, max_fee: Int) -> Int {
  var ways = List.filled(payment + max_fee + 1, 0)
  ways[0] = 1
  for amount in amounts {
    for total in reverse amount..ways.size { ways[total] += ways[total - amount] }
  }

  ways[payment..].sum()
}
