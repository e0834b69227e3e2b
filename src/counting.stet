// How many sets come to some range of totals, and the facts about that which a tally relies on.
// None of this is compiled.
import ./group { Selection, max_invoices }
import ./subsets { all_totals, has, is_among, is_symmetric, raised, total_between, total_of }

pub spec fn count_between(amounts: [Int], lowest: Int, highest: Int) -> Int {
  opaque

  claim result >= 0

  all_totals(amounts).count(total => lowest <= total <= highest)
}

pub proof fn by_last(amounts: [Int], lowest: Int, highest: Int) {
  spec others = amounts[..amounts.size - 1]
  spec last = amounts[amounts.size - 1]

  require amounts.size > 0

  claim count_between(amounts, lowest, highest)
    == count_between(others, lowest, highest) + count_between(others, lowest - last, highest - last)
}

pub proof fn in_two_ranges(amounts: [Int], lowest: Int, middle: Int, highest: Int) {
  require lowest - 1 <= middle <= highest
  claim count_between(amounts, lowest, highest)
    == count_between(amounts, lowest, middle) + count_between(amounts, middle + 1, highest)
}

proof fn by_any(amounts: [Int], at: Int, lowest: Int, highest: Int) {
  spec others = amounts.without(at)

  require 0 <= at < amounts.size

  claim count_between(amounts, lowest, highest)
    == count_between(others, lowest, highest)
      + count_between(others, lowest - amounts[at], highest - amounts[at])

  by_last(amounts, lowest, highest)
  end = amounts.size - 1
  if at < end {
    by_any(amounts[..end], at, lowest, highest)
    by_any(amounts[..end], at, lowest - amounts[end], highest - amounts[end])
  }
}

pub proof fn in_any_order(amounts: [Int], shuffled: [Int], lowest: Int, highest: Int) {
  require is_permutation(amounts, shuffled)
  claim count_between(amounts, lowest, highest) == count_between(shuffled, lowest, highest)
  decreases amounts.size

  if amounts.last() is some(last) {
    at = shuffled.find_where(amount => amount == last) else 0
    by_last(amounts, lowest, highest)
    by_any(shuffled, at, lowest, highest)
    in_any_order(amounts[..amounts.size - 1], shuffled.without(at), lowest, highest)
    in_any_order(amounts[..amounts.size - 1], shuffled.without(at), lowest - last, highest - last)
  }
}

// A set has a part from each of two lists.
pub proof fn in_two_lists(first: [Int], second: [Int], lowest: Int, highest: Int) {
  claim count_between(first + second, lowest, highest)
    == all_totals(second).sum(total => count_between(first, lowest - total, highest - total))

  if second.last() is some(last) {
    others = second[..second.size - 1]
    by_last(first + second, lowest, highest)
    in_two_lists(first, others, lowest, highest)
    in_two_lists(first, others, lowest - last, highest - last)
  }
}

// Each set has another that's made of the amounts that it leaves out.
pub proof fn leaves_out(amounts: [Int]) {
  claim is_symmetric(all_totals(amounts), amounts.sum())

  if amounts.size > 0 { leaves_out(amounts[..amounts.size - 1]) }
}

pub proof fn mirrors(amounts: [Int], lowest: Int, highest: Int) {
  claim count_between(amounts, lowest, highest)
    == count_between(amounts, amounts.sum() - highest, amounts.sum() - lowest)

  if amounts.last() is some(last) {
    by_last(amounts, lowest, highest)
    mirrors(amounts[..amounts.size - 1], lowest, highest)
    mirrors(amounts[..amounts.size - 1], lowest - last, highest - last)
  }
}

pub proof fn stays_in_range(amounts: [Int]) {
  require every amount in amounts { amount >= 0 }
  claim every total in all_totals(amounts) { 0 <= total <= amounts.sum() }

  if amounts.size > 0 { stays_in_range(amounts[..amounts.size - 1]) }
}

pub proof fn clamps(amounts: [Int], lowest: Int, highest: Int) {
  spec clamped = count_between(amounts, max(lowest, 0), min(highest, amounts.sum()))

  require every amount in amounts { amount >= 0 }

  claim count_between(amounts, lowest, highest) == clamped
  claim max(lowest, 0) <= min(highest, amounts.sum()) or clamped == 0

  stays_in_range(amounts)
}

pub spec fn sizes_of(amounts: [Int]) -> [Int] {
  amounts.filter(amount => amount != 0).map(amount => max(amount, -amount))
}

// A zero doubles the count, and a credit note is an invoice of its size that moves every total up.
pub proof fn as_sizes(amounts: [Int], lowest: Int, highest: Int) {
  spec sizes = sizes_of(amounts)
  spec credit = amounts.sum(amount => max(-amount, 0))
  claim count_between(amounts, lowest, highest)
    == count_between(sizes, lowest + credit, highest + credit) * (1 << (amounts.size - sizes.size))

  if amounts.last() is some(last) {
    others = amounts[..amounts.size - 1]
    by_last(amounts, lowest, highest)
    as_sizes(others, lowest, highest)
    as_sizes(others, lowest - last, highest - last)
    prove sizes == sizes_of(others) + if last == 0 { [] } else { [max(last, -last)] }
    prove credit == others.sum(amount => max(-amount, 0)) + max(-last, 0)
    if last != 0 {
      by_last(sizes, lowest + credit, highest + credit)
      prove sizes[..sizes.size - 1] == sizes_of(others)
    }
  }
}

// How many of the sets in a range have all of the chosen invoices.
pub spec fn count_with(chosen: Selection, amounts: [Int], lowest: Int, highest: Int) -> Int {
  paid = total_of(amounts, chosen)
  count_between(unchosen(chosen, amounts), lowest - paid, highest - paid)
}

pub spec fn unchosen(chosen: Selection, amounts: [Int]) -> [Int] {
  last = amounts.last() else return []
  unchosen(chosen, amounts[..amounts.size - 1])
    + if has(chosen, amounts.size - 1) { [] } else { [last] }
}

// A set in the range is counted, and is left out of the recount if it lacks a chosen invoice.
pub proof fn recounts(
  chosen: Selection,
  amounts: [Int],
  lowest: Int,
  highest: Int,
  set: Selection,
) {
  spec all = count_between(amounts, lowest, highest)
  spec is_in_range = lowest <= total_of(amounts, set) <= highest
  spec lacks_one = any position in 0..amounts.size {
    has(chosen, position) and not has(set, position)
  }

  claim count_with(chosen, amounts, lowest, highest) <= all - Int(is_in_range and lacks_one)
  claim all >= Int(is_in_range)

  if amounts.last() is some(last) {
    end = amounts.size - 1
    by_last(amounts, lowest, highest)
    recounts(chosen, amounts[..end], lowest, highest, set)
    recounts(chosen, amounts[..end], lowest - last, highest - last, set)
    prove total_of(amounts[..end], set) == total_between(amounts, set, 0, end)
    prove total_of(amounts[..end], chosen) == total_between(amounts, chosen, 0, end)
    if not has(chosen, end) {
      paid = total_of(amounts, chosen)
      by_last(unchosen(chosen, amounts), lowest - paid, highest - paid)
      prove unchosen(chosen, amounts)[..unchosen(chosen, amounts).size - 1]
        == unchosen(chosen, amounts[..end])
    }
  }
}

pub proof fn chooses_nothing(amounts: [Int], lowest: Int, highest: Int) {
  claim count_with(0, amounts, lowest, highest) == count_between(amounts, lowest, highest)

  prove every size in 0..=amounts.size { unchosen(0, amounts[..size]) == amounts[..size] }
  prove total_of(amounts, 0) == 0
}
