// The words that the claims use for sets of invoices and their totals. None of this is compiled.
import ./group { Selection, max_invoices }

pub spec fn has(set: Selection, position: Int) -> Bool {
  0 <= position < max_invoices and (set >> position) & 1 == 1
}

// The set has no invoice that isn't in the list.
pub spec fn is_among(amounts: [Int], set: Selection) -> Bool {
  every position in amounts.size..max_invoices { not has(set, position) }
}

pub spec fn total_of(amounts: [Int], set: Selection) -> Int {
  range_list(0, amounts.size).sum(position => {
    if has(set, position) { amounts.get(position) else 0 } else { 0 }
  })
}

// The total of every set: first those without the last amount, and then those with it.
pub spec fn all_totals(amounts: [Int]) -> [Int] {
  claim result.size == 1 << amounts.size

  last = amounts.last() else return [0]
  without = all_totals(amounts[..amounts.size - 1])
  without + raised(without, last)
}

pub spec fn raised(totals: [Int], step: Int) -> [Int] { totals.map(total => total + step) }

pub spec fn is_rising(totals: [Int]) -> Bool {
  every later in 0..totals.size {
    every earlier in 0..later { totals[earlier] <= totals[later] }
  }
}

// Each total, with the one that's as far from the other end, makes the whole.
pub spec fn is_symmetric(totals: [Int], whole: Int) -> Bool {
  every at, total in totals { total + totals[totals.size - 1 - at] == whole }
}
