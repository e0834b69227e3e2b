// The payment that a search looks for, and what it means for a set of invoices to match it.
import ./counting
import ./group { Selection, max_invoices }
import ./money { Cents, max_cents }
import ./subsets { is_among, total_of }

// What arrived, plus any fee that's known exactly, less any invoices that are known to be paid. So
// it can be zero or less, and a set with nothing in it can match.
pub type Due = Int where -max_invoices * max_cents <= it <= (max_invoices + 2) * max_cents

// The fee is kept back from the payment, so the invoices may come to that much more.
pub data Payment { amount: Due, max_fee: Cents = 0 } where max_fee >= 0

pub fn Payment.lowest_total(self) -> Int { @amount }

pub fn Payment.highest_total(self) -> Int { @amount + @max_fee }

// The invoices of this set are all in the list, and come to the payment plus no more than the fee.
pub spec fn Payment.is_met_by(self, amounts: [Int], set: Selection) -> Bool {
  is_among(amounts, set) and 0 <= total_of(amounts, set) - @amount <= @max_fee
}

// How many sets of these invoices match.
pub spec fn Payment.sets_among(self, amounts: [Int]) -> Int {
  counting.count_between(amounts, @amount, @amount + @max_fee)
}
