// which-paid FILE PAYMENT [OPTIONS]
//
// Prints the sets of open invoices that add up to a payment, and the invoices that are in them all.
import cli
import io
import system
import time { Date }
import ./deadline { Deadline }
import ./group { Selection }
import ./invoices { amounts_of }
import ./known { Considered, Known, Refusal }
import ./ledger { BadLine, Reading }
import ./money { Amount }
import ./output { Printed }
import ./report
import ./subsets { has }
import ./terms { Terms }
import ./verdict

const exit_matched = 0
const exit_no_match = 1
const exit_bad_input = 2
const exit_unfinished = 3

type Received = Amount where it.cents > 0, "must be more than 0"
type Fee = Amount where it.cents >= 0, "can't be negative"

// Finds which open invoices add up to a payment.
data Options {
  file: cli.FileOrDash,  // CSV with the columns invoice and amount, or - for standard input
  payment: Received,  // the amount that arrived
  fee: Fee?,  // the most that may have been kept back from the payment
  exact_fee: Fee?,  // just what was kept back, if you know it
  payer: List<Text>,  // leave out invoices whose payer column names someone else
  through: Date?,  // leave out invoices whose date column is after this day, such as 2026-11-30
  without: List<Text>,  // leave out this invoice
  required: List<Text>,  // only match sets that have this invoice
  label: Text?,  // show each invoice by its cell in this column, in place of its name
  show: Size = 20,  // how many sets to print, though all of them are counted
  all: Bool,  // print every set
  time_limit: Duration?,  // give up after this long, such as 30s, and call nothing certain
} where fee is none or exact_fee is none, "give --fee or --exact-fee, but not both"

Options is cli.Cli {
  file as "FILE",
  payment as "PAYMENT",
  fee as "--fee AMOUNT",
  exact_fee as "--exact-fee AMOUNT",
  payer as "--payer NAME",
  through as "--through DATE",
  without as "--without INVOICE",
  required as "--with INVOICE",
  label as "--label COLUMN"
}

fn main() -> u8 {
  options = cli.read<Options>("which-paid") catch e { return cli.report(e) }
  bytes = io.reader_or_stdin(options.file.path()).read_all() catch e { return refuse("{e}") }
  deadline = Deadline.new(options.time_limit)
  text = bytes.utf8() else return refuse("the invoices have to be saved as UTF-8 text")
  said = Known {
    payers: options.payer,
    through: options.through,
    without: options.without,
    required: options.required,
  }

  reading = Reading { ..said.reading(), label: options.label }
  in_file = ledger.parse(text, reading) catch BadLine(e) {
    return refuse("line {e.line}: {e.problem.message()}")
  }

  considered = said.narrow(in_file) catch Refusal(e) { return refuse(e.message()) }
  match_payment(considered, options, deadline)
}

fn match_payment(considered: Considered, options: Options, deadline: Deadline) -> u8 {
  proved require (deadline.time is none) == (options.time_limit is none)
  spec all_amounts = amounts_of(considered.open)
  spec asked = Terms {
    amount: options.payment.cents,
    max_fee: (options.exact_fee else options.fee)?.cents else 0,
    is_fee_exact: options.exact_fee is not none,
    required: considered.required,
  }

  // An invoice is reported as certainly paid only if every matching set has it.
  claim before report.summary(outcome, reported, _, listed) {
    reported == asked and listed == considered.open and every set: Selection {
      if asked.is_met_by(all_amounts, set) {
        every position in outcome.certainly_paid() { has(set, position) }
      }
    }
  }

  // With --all and no time limit, every matching set is printed, unless 2^56 already have been.
  claim any output.print_sets returned printed {
    every set: Selection {
      if options.all and options.time_limit is none and asked.is_met_by(all_amounts, set) {
        printed.page.sets.has(set) or printed.page.sets.size >= 1 << 56
      }
    }
  }

  // It says that no set matches only if none does.
  claim every set: Selection {
    not (result == exit_no_match and asked.is_met_by(all_amounts, set))
  }

  // It doesn't give up unless it was given a time limit.
  claim if options.time_limit is none { result != exit_unfinished }

  open = considered.open
  terms = Terms {
    amount: options.payment.cents,
    max_fee: (options.exact_fee else options.fee)?.cents else 0,
    is_fee_exact: options.exact_fee is not none,
    required: considered.required,
  }

  wanted = if options.all { Size.largest() } else { options.show }
  Printed { count: shown, halves, progress, .. } =
    take output.print_sets(open, terms, wanted, deadline)
  rest = terms.remainder(open.map(invoice => invoice.amount))
  outcome =
    verdict.reach(rest.amounts, rest.payment, halves, progress, deadline).including(terms.required)

  if shown > 0 { Console.print("") }
  if considered.out_of is some(size) { Console.print(report.considered_line(open.size, size)) }
  for line in report.summary(outcome, terms, shown, open) { Console.print(line) }
  if not outcome.is_finished { return exit_unfinished }
  if outcome.count > 0 { exit_matched } else { exit_no_match }
}

fn refuse(message: Str) -> u8 {
  io.report(exit_bad_input, "which-paid: {system.unquoted_line(message)}")
}
