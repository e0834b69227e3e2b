// Narrows the whole ledger down to the invoices to consider, by what the user knows of them.
//
// It also makes the refusals that have to wait for the whole ledger: a name that isn't in it or is
// left out, too many invoices to consider, and a considered one that looks like a total.
import time { Date }
import ./group { Selection, max_invoices }
import ./invoices { Invoice }
import ./spelling { key_of, letters_and_digits }
import ./subsets { has }

// What a spreadsheet calls a row that adds up the others, by its letters and digits.
const total_names: List<Text> = ["total", "totals", "subtotal", "grandtotal"]

// The names are as the user gave them.
pub data Known {
  payers: List<Text> = [],
  through: Date? = none,
  without: List<Text> = [],
  required: List<Text> = [],
}

pub data Considered {
  open: List<Invoice>,
  required: Selection,
  out_of: Size?,  // how many the ledger has, if the user said anything of them
}

pub type Refusal =
  | no_such_payer(name: Text)
  | no_such_invoice(name: Text)
  | left_out(name: Text)
  // If nothing was said, the reading has already stopped at the limit, with `too_many_rows`.
  | too_many_considered(count: Size)
  | like_a_total(name: Text)

pub fn Refusal.message(self) -> Text {
  match self {
    :no_such_payer(name) => "no such payer: {name}"
    :no_such_invoice(name) => "no such invoice: {name}"
    :left_out(name) => "--with names an invoice that is left out by another option: {name}"
    :too_many_considered(count) =>
      "there are more than {max_invoices} invoices to consider ({count.with_commas()})"
    :like_a_total(name) =>
      "\"{name}\" looks like a total (delete or rename the row, or use --without)"
  }
}

pub fn Known.is_nothing(self) -> Bool { self == Known {} }

spec fn is_named(names: [Text], name: Text) -> Bool {
  any given in names { key_of(given) == key_of(name) }
}

spec fn is_among_payers(payers: [Text], payer: Text) -> Bool {
  any given in payers { letters_and_digits(given) == letters_and_digits(payer) }
}

spec fn Known.rules_out(self, invoice: Invoice) -> Bool {
  is_named(@without, invoice.name)
    or (@payers.size > 0 and invoice.payer is some(payer) and not is_among_payers(@payers, payer))
    or (@through is some(last)
      and invoice.date is some(date)
      and (date.year, date.month, date.day) > (last.year, last.month, last.day))
}

// The order of these refusals is a rule, which NOTES.md gives.
pub fn Known.narrow(self, ledger: [Invoice]) -> Considered {
  claim if succeeds { result.open.size <= max_invoices }

  // An invoice is left out just if something that was said rules it out.
  claim if succeeds {
    result.open == ledger.filter(invoice => not @rules_out(invoice))
  }

  // Not knowing an invoice's payer or date never loses it.
  claim every invoice in ledger {
    if succeeds and invoice.payer is none and invoice.date is none {
      result.open.has(invoice) or is_named(@without, invoice.name)
    }
  }

  // A spreadsheet's total is never taken for an invoice.
  claim if succeeds {
    every invoice in result.open { not total_names.has(letters_and_digits(invoice.name)) }
  }

  // The required invoices are just those that were named, and no name is passed over.
  claim if succeeds {
    every position in 0..max_invoices {
      has(result.required, position)
        == (position < result.open.size and is_named(@required, result.open[position].name))
    }
  }

  claim if succeeds {
    every name in @required { is_named(result.open.map(invoice => invoice.name), name) }
  }

  payers = payer_keys(ledger.filter_map(invoice => invoice.payer))
  for name in @payers {
    if not payers.has(letters_and_digits(name)) { fail Refusal.no_such_payer(name) }
  }

  names = keys_of(ledger.map(invoice => invoice.name))
  for name in @without + @required {
    if not names.has(key_of(name)) { fail Refusal.no_such_invoice(name) }
  }

  open = @not_ruled_out(ledger)
  kept = keys_of(open.map(invoice => invoice.name))
  for name in @required {
    if not kept.has(key_of(name)) { fail Refusal.left_out(name) }
  }

  if open.size > max_invoices { fail Refusal.too_many_considered(open.size) }
  for invoice in open {
    if total_names.has(letters_and_digits(invoice.name)) { fail Refusal.like_a_total(invoice.name) }
  }

  Considered {
    open,
    required: @required_among(open),
    out_of: if @is_nothing() { none } else { ledger.size },
  }
}

fn Known.not_ruled_out(self, ledger: [Invoice]) -> List<Invoice> {
  claim result == ledger.filter(invoice => not @rules_out(invoice))

  (payers, without) = (payer_keys(@payers), keys_of(@without))
  var open = List<Invoice>()
  for at, invoice in ledger {
    invariant open == ledger[..at].filter(earlier => not @rules_out(earlier))

    is_anothers = not @payers.is_empty()
      and invoice.payer is some(payer)
      and not payers.has(letters_and_digits(payer))
    is_too_new = @through is some(last_day) and invoice.date is some(date) and date > last_day
    is_excluded = without.has(key_of(invoice.name))
    prove @rules_out(invoice) == (is_anothers or is_too_new or is_excluded)
    if not (is_anothers or is_too_new or is_excluded) { open.push(invoice) }
  }

  open
}

fn Known.required_among(self, open: [Invoice]) -> Selection {
  claim every position in 0..max_invoices {
    has(result, position) == (position < open.size and is_named(@required, open[position].name))
  }

  required = keys_of(@required)
  var set = Selection(0)
  for position, invoice in open {
    if required.has(key_of(invoice.name)) { set |= u64(1) << position }
  }

  set
}

fn keys_of(names: [Text]) -> Set<Text> {
  claim every name: Text { result.has(key_of(name)) == is_named(names, name) }

  Set.of(names.map(name => key_of(name)))
}

fn payer_keys(payers: [Text]) -> Set<Text> {
  claim every payer: Text {
    result.has(letters_and_digits(payer)) == is_among_payers(payers, payer)
  }

  Set.of(payers.map(payer => letters_and_digits(payer)))
}
