// What it means for a set of invoices to match a payment.
import ./money { Cents }

// The fee is kept back from the payment, so the invoices may come to that much more.
pub data Payment { amount: Cents, max_fee: Cents = 0 } where amount > 0, max_fee >= 0

pub fn Payment.lowest_total(self) -> Int { @amount }

pub fn Payment.highest_total(self) -> Int { @amount + @max_fee }
