// Checks each set, and writes its line, as in "2. A1 + A3 = 1,300.00, less a fee of 25.00".
//
// There can be millions of lines, so the names aren't joined one at a time. Each run of four
// invoices has a piece of text ready for each of its sixteen subsets.
import printf
import ./group { Selection, max_invoices }
import ./invoices { Invoice }
import ./money { Cents }
import ./payment { Payment }

const run_size = 4
const pieces_per_run = 1 << run_size
const separator = " + "

// Text is copied in whole blocks and then cut back, since a copy of a fixed size takes no branch.
const block_size = 64

// Enough for a line's number, total and fee.
const room_for_numbers = 80

data Piece { start: Size, size: Size }

pub type Printer {
  payment: Payment,
  amounts: List<Cents>,
  pieces: List<Piece>,
  text: List<u8>,  // the pieces, and then a spare block
  pub readonly longest_line: Size,
}

pub fn Printer.new(open: [Invoice], payment: Payment) -> Printer {
  require open.size <= max_invoices

  names = open.map(invoice => printf.replace_control_chars(invoice.name) + separator)
  var pieces = List<Piece>(), text = List<u8>()
  for run in names.chunks(run_size) {
    for subset in 0..pieces_per_run {
      start = text.size
      for at, name in run {
        if (subset >> at) & 1 == 1 { text.extend(name) }
      }

      pieces.push(Piece { start, size: text.size - start })
    }
  }

  text.grow_by(block_size, 0)
  amounts = open.map(invoice => invoice.amount)
  longest_line = names.sum(name => name.size) + room_for_numbers
  Printer { payment, amounts, pieces, text, longest_line }
}

// Returns the lines for these sets, which come after `count_before` others.
pub simd fn Printer.lines(self, count_before: Size, sets: [Selection]) -> List<u8> {
  var out = List<u8>(), ending = "", ending_total = 0
  out.reserve(sets.size * @longest_line + block_size)
  for index, set in sets {
    answer = @payment.check(@amounts, set) else panic("the search found a set that doesn't add up")
    out.extend_number(count_before + index + 1, 10)
    out.extend(". ")
    @add_names(edit out, answer.set)

    // A payment is more than zero, so the first line always works its ending out.
    if answer.total != ending_total {
      (ending, ending_total) = (@ending(answer.total), answer.total)
    }

    out.extend(ending)
  }

  out
}

// The set isn't empty, since it comes to more than zero.
inline fn Printer.add_names(self, edit out: List<u8>, set: Selection) {
  var rest = set
  for first in 0..@pieces.size by pieces_per_run {
    piece = @pieces[first + Int(rest % pieces_per_run)]
    rest >>= run_size
    end = out.size + piece.size
    var at = piece.start
    loop {
      out.extend(@text[at..at + block_size])
      at += block_size
      if out.size >= end { break }
    }

    out.truncate(end)
  }

  out.truncate(out.size - separator.size)
}

fn Printer.ending(self, total: Int) -> Text {
  fee = total - @payment.amount
  fee_note = if fee == 0 { "" } else { ", less a fee of {money.format(fee)}" }
  " = {money.format(total)}{fee_note}\n"
}
