// What it means for a set of invoices to match a payment.
import ./group { Selection, max_invoices }
import ./money { Cents }

// The fee is kept back from the payment, so the invoices may come to that much more.
pub data Payment { amount: Cents, max_fee: Cents = 0 } where amount > 0, max_fee >= 0

pub fn Payment.lowest_total(self) -> Int { @amount }

pub fn Payment.highest_total(self) -> Int { @amount + @max_fee }

// A set of invoices that matches. Only `check` can make one.
pub type Answer { pub readonly positions: List<Size>, pub readonly total: Int }

// Adds up a set from the invoices themselves, with no help from the search's tables.
pub fn Payment.check(self, amounts: [Cents], set: Selection) -> Answer? {
  require amounts.size <= max_invoices

  // An answer adds up to the payment, plus no more than the fee.
  claim if result is some(answer) {
    answer.positions.all(position => position < amounts.size)
      and answer.total == total_of(amounts, answer.positions)
      and 0 <= answer.total - @amount <= @max_fee
  }

  // No invoice is in an answer twice.
  claim if result is some(answer) {
    every i in 0..answer.positions.size {
      every j in 0..i { answer.positions[j] != answer.positions[i] }
    }
  }

  // A set that adds up is never turned away.
  claim if group.positions(set).all(position => position < amounts.size)
      and 0 <= total_of(amounts, group.positions(set)) - @amount <= @max_fee {
    result is some(answer) and answer.positions == group.positions(set)
  }

  positions = group.positions(set)
  if positions.any(position => position >= amounts.size) { return none }
  total = positions.sum(position => Int(amounts[position]))
  if not @lowest_total() <= total <= @highest_total() { return none }
  Answer { positions, total }
}

spec fn total_of(amounts: [Cents], positions: [Size]) -> Int {
  positions.sum(position => amounts.get(position) else 0)
}
