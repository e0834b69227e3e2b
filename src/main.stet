// which-paid FILE PAYMENT [OPTIONS]
//
// Prints the sets of open invoices that add up to a payment, and the invoices that are in them all.
import cli
import io
import system
import ./deadline { Deadline }
import ./group { Selection }
import ./invoices { amounts_of }
import ./known { Considered, Refusal }
import ./ledger { BadLine }
import ./options { Options, reading_for }
import ./output { Printed }
import ./report
import ./subsets { has }
import ./terms { Terms }
import ./verdict

const exit_matched = 0
const exit_no_match = 1
const exit_bad_input = 2
const exit_unfinished = 3

fn main() -> u8 {
  options = cli.read<Options>("which-paid") catch e { return cli.report(e) }
  bytes = io.reader_or_stdin(options.file.path()).read_all() catch e { return refuse("{e}") }
  deadline = Deadline.new(options.time_limit)
  text = bytes.utf8() else return refuse("the invoices have to be saved as UTF-8 text")
  said = options.known()
  in_file = ledger.parse(text, reading_for(said, options.label)) catch BadLine(e) {
    return refuse("line {e.line}: {e.problem.message()}")
  }

  considered = said.narrow(in_file) catch Refusal(e) { return refuse(e.message()) }
  match_payment(considered, options, deadline)
}

fn match_payment(considered: Considered, options: Options, deadline: Deadline) -> u8 {
  proved require (deadline.time is none) == (options.time_limit is none)
  spec all_amounts = amounts_of(considered.open)

  // This is written apart from `Options.terms`, which it checks.
  spec asked = Terms {
    amount: options.payment.cents,
    max_fee: (options.exact_fee else options.fee)?.cents else 0,
    is_fee_exact: options.exact_fee is not none,
    required: considered.required,
  }

  // An invoice is reported as certainly paid only if every matching set has it.
  claim before report.summary(outcome, reported, _, listed) {
    reported == asked and listed == considered.open and every set: Selection {
      if asked.is_met_by(all_amounts, set) {
        every position in outcome.certainly_paid() { has(set, position) }
      }
    }
  }

  // With --all and no time limit, every matching set is printed, unless 2^56 already have been.
  claim any output.print_sets returned printed {
    every set: Selection {
      if options.all and options.time_limit is none and asked.is_met_by(all_amounts, set) {
        printed.page.sets.has(set) or printed.page.sets.size >= 1 << 56
      }
    }
  }

  // It says that no set matches only if none does.
  claim every set: Selection {
    not (result == exit_no_match and asked.is_met_by(all_amounts, set))
  }

  // It doesn't give up unless it was given a time limit.
  claim if options.time_limit is none { result != exit_unfinished }

  open = considered.open
  terms = options.terms(considered.required)
  rest = terms.remainder(open.map(invoice => invoice.amount))
  Printed { count: shown, halves, progress, .. } =
    take output.print_sets(open, terms, rest, options.sets_to_print(), deadline)
  outcome =
    verdict.reach(rest.amounts, rest.payment, halves, progress, deadline).including(terms.required)

  if shown > 0 { Console.print("") }
  if considered.out_of is some(size) { Console.print(report.considered_line(open.size, size)) }
  for line in report.summary(outcome, terms, shown, open) { Console.print(line) }
  if not outcome.is_finished { return exit_unfinished }
  if outcome.count > 0 { exit_matched } else { exit_no_match }
}

fn refuse(message: Str) -> u8 {
  io.report(exit_bad_input, "which-paid: {system.unquoted_line(message)}")
}
