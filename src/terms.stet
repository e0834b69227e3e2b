// What the user said that a set has to fit, and how that becomes a payment to search for.
import ./aside
import ./counting { count_with }
import ./group { Selection, max_invoices }
import ./money { Cents }
import ./payment { Payment }
import ./subsets { is_among, is_within, total_of }

pub data Terms {
  amount: Cents,
  max_fee: Cents = 0,
  is_fee_exact: Bool = false,
  required: Selection = 0,  // the invoices that a set has to have
} where amount > 0, max_fee >= 0

fn Terms.min_fee(self) -> Cents {
  if @is_fee_exact { @max_fee } else { 0 }
}

pub spec fn Terms.allows_fee(self, fee: Int) -> Bool {
  if @is_fee_exact { fee == @max_fee } else { 0 <= fee <= @max_fee }
}

// The invoices of this set are all in the list, include the required ones, and come to the payment
// plus a fee that's allowed.
pub spec fn Terms.is_met_by(self, amounts: [Int], set: Selection) -> Bool {
  is_among(amounts, set)
    and is_within(@required, set)
    and @allows_fee(total_of(amounts, set) - @amount)
}

// What's left to search: the invoices that aren't required, and what those have to come to.
pub data Remainder { amounts: List<Cents>, payment: Payment }

pub fn Terms.remainder(self, amounts: [Cents]) -> Remainder {
  require amounts.size <= max_invoices

  // A search of the remainder comes across every set that meets the terms.
  claim every set: Selection {
    if @is_met_by(amounts, set) {
      result.payment.is_met_by(result.amounts, aside.rest_of(@required, set))
    }
  } by {
    if @is_met_by(amounts, set) { aside.adds_up(@required, amounts, set) }
  }

  // It counts no more sets than those.
  spec lowest = @amount + if @is_fee_exact { @max_fee } else { 0 }
  claim result.payment.sets_among(result.amounts)
    == count_with(@required, amounts, lowest, @amount + @max_fee)

  (others, required_total) = aside.set_aside(@required, amounts)

  // To a search, a fee that's known exactly is just more of the payment.
  payment = Payment {
    amount: @amount + @min_fee() - required_total,
    max_fee: @max_fee - @min_fee(),
  }

  Remainder { amounts: others, payment }
}

// A set of invoices that matches. Only `check` can make one. It has a bit for each invoice, so none
// can be in it twice.
pub type Answer { pub readonly set: Selection, pub readonly total: Int }

// Adds up a set from the invoices themselves, with no help from the search's tables.
pub inline fn Terms.check(self, amounts: [Cents], set: Selection) -> Answer? {
  require amounts.size <= max_invoices

  // An answer adds up to the payment, plus a fee that's allowed.
  claim if result is some(answer) {
    answer.set == set and @is_met_by(amounts, set) and answer.total == total_of(amounts, set)
  }

  // A set that adds up is never turned away.
  claim if @is_met_by(amounts, set) { result is some(answer) and answer.set == set }

  prove if is_among(amounts, set) { set.bit_width() <= amounts.size }
  if set.bit_width() > amounts.size { return none }
  if @required & set != @required { return none }

  var total = 0
  for position, amount in amounts {
    total += if (set >> position) & 1 == 1 { amount } else { 0 }
  }

  if not @min_fee() <= total - @amount <= @max_fee { return none }
  Answer { set, total }
}
