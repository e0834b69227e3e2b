// The plain version of the search, which tries every set. It shares no code with the real one.
import random

// Returns the positions of the invoices in each set that matches, in sorted order.
pub fn matching_sets(amounts: [Int], payment: Int, max_fee: Int) -> List<List<Int>> {
  var sets: List<List<Int>> = [[]]
  for position in 0..amounts.size { sets.append(sets.map(set => set + [position])) }
  sets.filter(set => 0 <= set.sum(position => amounts[position]) - payment <= max_fee).sorted()
}

// Sorts sets into the order that they're printed in. The left half's total rises, and for each of
// its sets the right half's total falls.
pub fn in_printed_order(amounts: [Int], sets: [List<Int>]) -> List<List<Int>> {
  sets.sorted_by(set => {
    (a, a_bits) = quarter_of(amounts, set, 0)
    (b, b_bits) = quarter_of(amounts, set, 1)
    (c, c_bits) = quarter_of(amounts, set, 2)
    (d, d_bits) = quarter_of(amounts, set, 3)
    ((a + b, -a, a_bits, b_bits), (-c - d, -c, c_bits, d_bits))
  })
}

// Returns the total and the bits of the part of a set that's in one quarter of the list.
fn quarter_of(amounts: [Int], set: [Int], index: Int) -> (Int, Int) {
  part = set.filter(at => amounts.size * index / 4 <= at < amounts.size * (index + 1) / 4)
  (part.sum(at => amounts[at]), part.sum(at => 1 << at))
}

pub fn in_every_set(sets: [List<Int>]) -> List<Int> {
  first = sets.first() else return []
  first.filter(position => sets.all(set => set.has(position)))
}

// How many sets have some total, and a bit for each invoice that's in all of them.
data Ways { count: u64 = 0, shared: u64 = ~u64(0) }

fn Ways.and_also(self, other: Ways) -> Ways {
  Ways { count: @count + other.count, shared: @shared & other.shared }
}

// A second plain version, for too many invoices to try every set. It keeps an entry for every
// total, so the amounts have to be small. Returns how many sets match, and what's in all of them.
pub fn by_total(amounts: [Int], payment: Int, max_fee: Int) -> (u64, List<Int>) {
  lowest = amounts.filter(amount => amount < 0).sum()
  var ways = List.filled(amounts.sum(amount => amount.abs()) + 1, Ways {})
  ways[-lowest] = Ways { count: 1, shared: 0 }
  for position, amount in amounts {
    before = copy ways
    for at, without in before {
      if without.count == 0 { continue }
      added = Ways { count: without.count, shared: without.shared | (u64(1) << position) }
      ways[at + amount] = ways[at + amount].and_also(added)
    }
  }

  var all = Ways {}
  for at, entry in ways {
    if 0 <= lowest + at - payment <= max_fee { all = all.and_also(entry) }
  }

  positions = List.filled_by(amounts.size, at => Int(at))
  (all.count, positions.filter(at => all.count > 0 and (all.shared >> at) & 1 == 1))
}

pub fn count_sets(amounts: [Int], payment: Int, max_fee: Int) -> u64 {
  by_total(amounts, payment, max_fee).0
}

// Returns invoices of up to this size, among which are repeats, credit notes and zeros.
pub fn mixed_amounts(edit rng: random.Rng, size: Size, largest: Int) -> List<Int> {
  flat_rate = 1 + rng.below(largest)
  List.filled_by(size, _ => match rng.below(16) {
    0 => 0
    1 | 2 => -1 - rng.below(largest)
    3 => flat_rate
    4 => -flat_rate
    else => 1 + rng.below(largest)
  })
}
