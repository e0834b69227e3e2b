// Checks each set, and writes its line, as in "2. A1 + A3 = 1,300.00, less a fee of 25.00".
//
// There can be millions of lines, so the names aren't joined one at a time. Each run of four
// invoices has a piece of text ready for each of its sixteen subsets.
import printf
import ./group { Selection, max_invoices }
import ./invoices { Invoice }
import ./money { Cents }
import ./payment { Payment }

const run_size = 4
const pieces_per_run = 1 << run_size
const separator = " + "

// A short piece is copied as a whole block, since a copy of a fixed size takes no branch. What
// comes next then overwrites the excess.
const block_size = 64

// Enough for a line's number, total and fee.
const room_for_numbers = 80

const growth = 4096

data Piece { start: Size, size: Size }

// A buffer that can be filled again and again.
pub type Lines { bytes: List<u8>, size: Size }

pub fn Lines.new() -> Lines { Lines { bytes: [], size: 0 } }

pub fn Lines.text(self) -> [u8] { @bytes[..@size] }

pub type Printer {
  payment: Payment,
  amounts: List<Cents>,
  runs: List<[Piece; pieces_per_run]>,
  text: List<u8>,  // the pieces, and then a spare block
  pub readonly longest_line: Size,
}

pub fn Printer.new(open: [Invoice], payment: Payment) -> Printer {
  require open.size <= max_invoices

  names = open.map(invoice => printf.replace_control_chars(invoice.name) + separator)
  var runs = List<[Piece; pieces_per_run]>(), text = List<u8>()
  for run in names.chunks(run_size) {
    var pieces = [Piece { start: 0, size: 0 }; pieces_per_run]
    for subset in 0..pieces_per_run {
      start = text.size
      for at, name in run {
        if (subset >> at) & 1 == 1 { text.extend(name) }
      }

      pieces[subset] = Piece { start, size: text.size - start }
    }

    runs.push(pieces)
  }

  text.grow_by(block_size, 0)
  amounts = open.map(invoice => invoice.amount)
  longest_line = names.sum(name => name.size) + room_for_numbers
  Printer { payment, amounts, runs, text, longest_line }
}

// Replaces the lines with those for these sets, which come after `count_before` others.
pub simd fn Printer.fill(self, edit lines: Lines, count_before: Size, sets: [Selection]) {
  var size: Size = 0
  var label = Block.of("{count_before + 1}. ")
  var ending = Block.of("")
  var ending_total = 0
  for set in sets {
    answer = @payment.check(@amounts, set) else panic("the search found a set that doesn't add up")

    // A payment is more than zero, so the first line always works its ending out.
    if answer.total != ending_total {
      (ending, ending_total) = (Block.of(@ending(answer.total)), answer.total)
    }

    if lines.bytes.size < size + @longest_line + block_size {
      lines.bytes.grow_by(growth + @longest_line + block_size, 0)
    }

    edit out = lines.bytes[..]
    size = label.put(edit out, size)
    label.count_up()
    size = @put_names(edit out, size, answer.set)
    size = ending.put(edit out, size)
  }

  lines.size = size
}

// A short text, such as a line's number or its ending.
type Block { bytes: [u8; block_size], size: Int where 0 <= it <= block_size }

fn Block.of(text: Str) -> Block {
  var bytes = [u8(0); block_size]
  bytes[..text.size].copy_from(text)
  Block { bytes, size: text.size }
}

// Returns where the text ends.
inline fn Block.put(self, edit out: [u8], at: Size) -> Size {
  out[at..at + block_size].copy_from(@bytes)
  at + @size
}

// Adds one to the number in a label such as "19. ".
inline fn Block.count_up(edit self) {
  var at = @size - 3
  while at >= 0 and @bytes[at] == '9' {
    @bytes[at] = '0'
    at -= 1
  }

  if at >= 0 { @bytes[at] += 1 } else { self = Block.of("1{@bytes[..@size].utf8_lossy()}") }
}

// Returns where the names end. The set isn't empty, since it comes to more than zero.
inline fn Printer.put_names(self, edit out: [u8], start: Size, set: Selection) -> Size {
  var rest = set, at = start
  for run in @runs {
    piece = run[Int(rest % pieces_per_run)]
    rest >>= run_size
    if piece.size <= block_size {
      out[at..at + block_size].copy_from(@text[piece.start..piece.start + block_size])
    } else {
      out[at..at + piece.size].copy_from(@text[piece.start..piece.start + piece.size])
    }

    at += piece.size
  }

  at - separator.size
}

fn Printer.ending(self, total: Int) -> Text {
  fee = total - @payment.amount
  fee_note = if fee == 0 { "" } else { ", less a fee of {money.format(fee)}" }
  " = {money.format(total)}{fee_note}\n"
}
