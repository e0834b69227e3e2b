// Checks each set, and writes its line, as in "2. A1 + A3 = 1,300.00, less a fee of 25.00".
//
// There can be millions of lines, so the names aren't joined one at a time. Each run of four
// invoices has a piece of text ready for each of its sixteen subsets.
part proofs/printer

import ./group { Selection, max_invoices }
import ./invoices { Invoice }
import ./money { Cents }
import ./subsets { has, total_of }
import ./terms { Terms }

const run_size = 4
const pieces_per_run = 1 << run_size
const separator = " + "

// A short piece is copied as a whole block, since a copy of a fixed size takes no branch. What
// comes next then overwrites the excess.
const block_size = 64

// Enough for a line's number, total and fee.
const room_for_numbers = 80

const growth = 4096

data Piece { start: Size, size: Size }

// A buffer that can be filled again and again.
pub type Lines {
  bytes: List<u8>,
  size: Size,
  each: ProofOnly<List<List<u8>>> = proof_only([]),                // the text, cut into its lines
  pub readonly sets: ProofOnly<List<Selection>> = proof_only([]),  // the set on each line
}

pub fn Lines.new() -> Lines { Lines { bytes: [], size: 0 } }

pub fn Lines.text(self) -> [u8] { @bytes[..@size] }

// Standard output, with a record for proofs of the sets whose lines have gone to it.
pub type Page { pub readonly sets: ProofOnly<List<Selection>> = proof_only([]) }

pub fn Page.new() -> Page { Page {} }

pub fn Page.write(edit self, lines: Lines) {
  claim Stdout.write(lines.text()) called
  claim @sets == old @sets + lines.sets

  Stdout.write(lines.text())
  @sets = proof_only(@sets + lines.sets)
}

pub type Printer {
  terms: Terms,
  amounts: List<Cents>,
  runs: List<[Piece; pieces_per_run]>,
  text: List<u8>,  // the pieces, and then a spare block
  pub readonly longest_line: Size,
  names: ProofOnly<List<Text>>,
}
  claim @names.size == @amounts.size and @runs.size == (@names.size + run_size - 1) / run_size
  claim every index, run in @runs {
    every subset in 0..pieces_per_run {
      holds(@text, run[subset], listed(@names, index * run_size, u64(subset), run_size))
    }
  }

spec fn holds(text: [u8], piece: Piece, expected: [u8]) -> Bool {
  piece.start + piece.size <= text.size and text[piece.start..piece.start + piece.size] == expected
}

// Goes through `count` names from `first`, and gives each one whose bit is set, with a separator.
spec fn listed(names: [Text], first: Int, bits: u64, count: Int) -> [u8] {
  if count <= 0 { return [] }
  before = listed(names, first, bits, count - 1)
  name = names.get(first + count - 1) else return before
  if has(bits, count - 1) { before + name + separator } else { before }
}

// The names of a set's invoices, once each and in order, with separators between them.
spec fn joined(names: [Text], set: Selection) -> [u8] {
  all = listed(names, 0, set, names.size)
  all[..max(all.size - separator.size, 0)]
}

pub fn Printer.new(open: [Invoice], terms: Terms) -> Printer {
  require open.size <= max_invoices

  claim result.terms == terms and result.names.size == open.size
  claim every position, invoice in open {
    result.names[position] == invoice.printed_name() and result.amounts[position] == invoice.amount
  }

  names = open.map(invoice => invoice.printed_name())
  var runs = List<[Piece; pieces_per_run]>(), text = List<u8>()
  for index in 0..names.size.ceil_div(run_size) {
    invariant runs.size == index
    invariant every done, run in runs {
      every subset in 0..pieces_per_run {
        holds(text, run[subset], listed(names, done * run_size, u64(subset), run_size))
      }
    }

    runs.push(add_run(edit text, names, index * run_size))
  }

  text.grow_by(block_size, 0)
  amounts = open.map(invoice => invoice.amount)
  longest_line = names.sum(name => name.size + separator.size) + room_for_numbers
  Printer { terms, amounts, runs, text, longest_line, names: proof_only(names) }
}

// Adds a piece to the text for each subset of the run of names that starts at `first`.
fn add_run(edit text: List<u8>, names: [Text], first: Size) -> [Piece; pieces_per_run] {
  claim (old text).is_prefix_of(text)
  claim every subset in 0..pieces_per_run {
    holds(text, result[subset], listed(names, first, u64(subset), run_size))
  }

  var pieces = [Piece { start: 0, size: 0 }; pieces_per_run]
  for subset in 0..pieces_per_run {
    start = text.size
    spec before = text
    for at in 0..run_size {
      invariant text == before + listed(names, first, u64(subset), at)

      if (u64(subset) >> at) & 1 == 1 and names.get(first + at) is some(name) {
        text.extend(name)
        text.extend(separator)
      }
    }

    pieces[subset] = Piece { start, size: text.size - start }
  }

  pieces
}

// Replaces the lines with those for these sets, which come after `count_before` others.
pub simd fn Printer.fill(self, edit lines: Lines, count_before: Size, sets: [Selection]) {
  // The text is a line for each set, and nothing else.
  claim lines.size <= lines.bytes.size and lines.text() == lines.each.flat_map(line => line)
  claim lines.each.size == sets.size and lines.sets == sets
  claim lines.size > 0 or sets.is_empty()

  // A line names just the invoices that were added up for its total, once each.
  claim every index, set in sets {
    total = total_of(@amounts, set)
    @terms.is_met_by(@amounts, set)
      and lines.each[index]
        == prefix_for(count_before + index + 1) + joined(@names, set) + @ending(total)
  }

  var size: Size = 0
  spec var each: [List<u8>] = []
  var prefix = Block.of("{count_before + 1}. ")
  var ending = Block.of("")
  var ending_total = 0
  for index, set in sets {
    // The prefix is counted up in place, so it's always that of the next line.
    invariant each.size == index and prefix.text() == prefix_for(count_before + index + 1)
    invariant ending_total == 0 or ending.text() == @ending(ending_total)

    answer = @terms.check(@amounts, set) else panic("the search found a set that doesn't add up")

    // A payment is more than zero, so the first line always works its ending out.
    if answer.total != ending_total {
      (ending, ending_total) = (Block.of(@ending(answer.total)), answer.total)
    }

    if lines.bytes.size < size + @longest_line + block_size {
      lines.bytes.grow_by(growth + @longest_line + block_size, 0)
    }

    proof names_something(@names, @amounts, set, @names.size)
    spec each = each + [prefix.text() + joined(@names, set) + ending.text()]
    edit out = lines.bytes[..]
    size = prefix.put(edit out, size)
    prefix.count_up(proof_only(count_before + index + 1))
    size = @put_names(edit out, size, answer.set)
    size = ending.put(edit out, size)
  }

  lines.size = size
  lines.each = proof_only(each)
  lines.sets = proof_only(sets)
}

// What a line begins with, such as "2. ".
spec fn prefix_for(number: Int) -> [u8] { signed_decimal(number) + ". " }

// A short text, such as a line's number or its ending.
type Block { bytes: [u8; block_size], size: Int where 0 <= it <= block_size }

spec fn Block.text(self) -> [u8] { @bytes[..@size] }

fn Block.of(text: Str) -> Block {
  claim result.text() == text

  var bytes = [u8(0); block_size]
  bytes[..text.size].copy_from(text)
  Block { bytes, size: text.size }
}

// Returns where the text ends.
inline fn Block.put(self, edit out: [u8], at: Size) -> Size {
  claim out.size == (old out).size
    and at <= result <= out.size
    and out[..result] == (old out)[..at] + @text()

  out[at..at + block_size].copy_from(@bytes)
  at + @size
}

// Adds one to the number in a prefix such as "19. ".
inline fn Block.count_up(edit self, number: ProofOnly<Int>) {
  proved require number >= 1 and @text() == prefix_for(number)
  claim @text() == prefix_for(number + 1)

  var at = @size - 3
  while at >= 0 and @bytes[at] == '9' {
    invariant -1 <= at <= @size - 3 and @size == old @size
    invariant every i in 0..@size {
      if at < i <= @size - 3 {
        (old @bytes)[i] == '9' and @bytes[i] == '0'
      } else {
        @bytes[i] == (old @bytes)[i]
      }
    }

    @bytes[at] = '0'
    at -= 1
  }

  proof carries(number, at)
  if at >= 0 { @bytes[at] += 1 } else { self = Block.of("1{@bytes[..@size].utf8_lossy()}") }
}

// Returns where the names end. The set isn't empty, since it comes to more than zero.
inline fn Printer.put_names(self, edit out: [u8], start: Size, set: Selection) -> Size {
  proved require start <= out.size and listed(@names, 0, set, @names.size).size >= separator.size
  claim out.size == (old out).size and result <= out.size
  claim out[..result] == (old out)[..start] + joined(@names, set)

  var rest = set, at = start
  for index, run in @runs {
    invariant out[..at] == (old out)[..start] + listed(@names, 0, set, index * run_size)
    invariant every bit in 0..max_invoices { has(rest, bit) == has(set, index * run_size + bit) }

    prove every count in 0..=run_size {
      listed(@names, 0, set, index * run_size + count)
        == listed(@names, 0, set, index * run_size)
          + listed(@names, index * run_size, rest % pieces_per_run, count)
    }

    piece = run[Int(rest % pieces_per_run)]
    rest >>= run_size
    if piece.size <= block_size {
      out[at..at + block_size].copy_from(@text[piece.start..piece.start + block_size])
    } else {
      out[at..at + piece.size].copy_from(@text[piece.start..piece.start + piece.size])
    }

    at += piece.size
  }

  at - separator.size
}

fn Printer.ending(self, total: Int) -> Text {
  fee = total - @terms.amount
  fee_note = if fee == 0 { "" } else { ", less a fee of {money.format(fee)}" }
  " = {money.format(total)}{fee_note}\n"
}
