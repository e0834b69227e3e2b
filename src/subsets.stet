// The words that the claims use for sets of invoices and their totals. None of this is compiled.
import ./group { Selection, max_invoices }

pub spec fn has(set: Selection, position: Int) -> Bool {
  0 <= position < max_invoices and (set >> position) & 1 == 1
}

// The set has no invoice that isn't in the list.
pub spec fn is_among(amounts: [Int], set: Selection) -> Bool {
  every position in amounts.size..max_invoices { not has(set, position) }
}

pub spec fn is_within(part: Selection, set: Selection) -> Bool { part & set == part }

pub spec fn total_of(amounts: [Int], set: Selection) -> Int {
  total_between(amounts, set, 0, amounts.size)
}

// What a set's invoices come to, from position `start` up to `end`.
pub spec fn total_between(amounts: [Int], set: Selection, start: Int, end: Int) -> Int {
  range_list(start, end).sum(position => {
    if has(set, position) { amounts.get(position) else 0 } else { 0 }
  })
}

// The total of every set: first those without the last amount, and then those with it.
pub spec fn all_totals(amounts: [Int]) -> [Int] {
  claim result.size == 1 << amounts.size

  last = amounts.last() else return [0]
  without = all_totals(amounts[..amounts.size - 1])
  without + raised(without, last)
}

pub spec fn raised(totals: [Int], step: Int) -> [Int] { totals.map(total => total + step) }

pub spec fn is_rising(totals: [Int]) -> Bool {
  every later in 0..totals.size {
    every earlier in 0..later { totals[earlier] <= totals[later] }
  }
}

// Each total, with the one that's as far from the other end, makes the whole.
pub spec fn is_symmetric(totals: [Int], whole: Int) -> Bool {
  every at, total in totals { total + totals[totals.size - 1 - at] == whole }
}

// A set's bits, read as a number, say where its total is.
pub proof fn total_is_listed(amounts: [Int], set: Selection) {
  require amounts.size <= max_invoices
  claim all_totals(amounts)[Int(set) % (1 << amounts.size)] == total_of(amounts, set)

  if amounts.size > 0 {
    last = amounts.size - 1
    total_is_listed(amounts[..last], set)
    low_bits(set, last)
  }
}

proof fn low_bits(set: Selection, position: Int) {
  require 0 <= position < max_invoices
  claim Int(set) % (1 << (position + 1))
    == Int(set) % (1 << position) + if has(set, position) { 1 << position } else { 0 }
}

pub proof fn is_two_parts(set: Selection, left: Selection, right: Selection) {
  claim if every position in 0..max_invoices {
    has(set, position) == (has(left, position) or has(right, position))
  } {
    left | right == set
  }
}

pub proof fn has_each(part: Selection, set: Selection) {
  claim if every position in 0..max_invoices {
    if has(part, position) { has(set, position) }
  } {
    is_within(part, set)
  }
}
