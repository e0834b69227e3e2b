// What it means for a set of invoices to match a payment.
import ./counting
import ./group { Selection, max_invoices }
import ./money { Cents }
import ./subsets { is_among, total_of }

// The fee is kept back from the payment, so the invoices may come to that much more.
pub data Payment { amount: Cents, max_fee: Cents = 0 } where amount > 0, max_fee >= 0

pub fn Payment.lowest_total(self) -> Int { @amount }

pub fn Payment.highest_total(self) -> Int { @amount + @max_fee }

// The invoices of this set are all in the list, and come to the payment plus no more than the fee.
pub spec fn Payment.is_met_by(self, amounts: [Int], set: Selection) -> Bool {
  is_among(amounts, set) and 0 <= total_of(amounts, set) - @amount <= @max_fee
}

// How many sets of these invoices match.
pub spec fn Payment.sets_among(self, amounts: [Int]) -> Int {
  counting.count_between(amounts, @amount, @amount + @max_fee)
}

// A set of invoices that matches. Only `check` can make one. It has a bit for each invoice, so none
// can be in it twice.
pub type Answer { pub readonly set: Selection, pub readonly total: Int }

// Adds up a set from the invoices themselves, with no help from the search's tables.
pub inline fn Payment.check(self, amounts: [Cents], set: Selection) -> Answer? {
  require amounts.size <= max_invoices

  // An answer adds up to the payment, plus no more than the fee.
  claim if result is some(answer) {
    answer.set == set
      and is_among(amounts, answer.set)
      and answer.total == total_of(amounts, answer.set)
      and 0 <= answer.total - @amount <= @max_fee
  }

  // A set that adds up is never turned away.
  claim if is_among(amounts, set) and 0 <= total_of(amounts, set) - @amount <= @max_fee {
    result is some(answer) and answer.set == set
  }

  if set.bit_width() > amounts.size { return none }
  var total = 0
  for position, amount in amounts {
    total += if (set >> position) & 1 == 1 { amount } else { 0 }
  }

  if not @lowest_total() <= total <= @highest_total() { return none }
  Answer { set, total }
}
