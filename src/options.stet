// The command line, and what it asks of each stage of a run.
import cli
import time { Date }
import ./group { Selection }
import ./known { Known }
import ./ledger { Reading }
import ./money { Amount }
import ./terms { Terms }

type Received = Amount where it.cents > 0, "must be more than 0"
type Fee = Amount where it.cents >= 0, "can't be negative"

// Finds which open invoices add up to a payment.
pub data Options {
  file: cli.FileOrDash,  // CSV with the columns invoice and amount, or - for standard input
  payment: Received,  // the amount that arrived
  fee: Fee?,  // the most that may have been kept back from the payment
  exact_fee: Fee?,  // just what was kept back, if you know it
  payer: List<Text>,  // leave out invoices whose payer column names someone else
  through: Date?,  // leave out invoices whose date column is after this day, such as 2026-11-30
  without: List<Text>,  // leave out this invoice
  required: List<Text>,  // only match sets that have this invoice
  label: Text?,  // show each invoice by its cell in this column, in place of its name
  show: Size = 20,  // how many sets to print, though all of them are counted
  all: Bool,  // print every set
  time_limit: Duration?,  // give up after this long, such as 30s, and call nothing certain
} where fee is none or exact_fee is none, "give --fee or --exact-fee, but not both"

Options is cli.Cli {
  file as "FILE",
  payment as "PAYMENT",
  fee as "--fee AMOUNT",
  exact_fee as "--exact-fee AMOUNT",
  payer as "--payer NAME",
  through as "--through DATE",
  without as "--without INVOICE",
  required as "--with INVOICE",
  label as "--label COLUMN"
}

pub fn Options.known(self) -> Known {
  Known { payers: @payer, through: @through, without: @without, required: @required }
}

// How to read the file, for what's known of its invoices and the column to show them by.
pub fn reading_for(said: Known, label: Text? = none) -> Reading {
  Reading {
    will_be_narrowed: not said.is_nothing(),
    payers: not said.payers.is_empty(),
    dates: said.through is not none,
    label,
  }
}

// `required` has the positions of the invoices that were given by --with.
pub fn Options.terms(self, required: Selection) -> Terms {
  Terms {
    amount: @payment.cents,
    max_fee: (@exact_fee else @fee)?.cents else 0,
    is_fee_exact: @exact_fee is not none,
    required,
  }
}

pub fn Options.sets_to_print(self) -> Size {
  if @all { Size.largest() } else { @show }
}
