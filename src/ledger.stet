// Reads the ledger, which is every invoice in a CSV file with the columns "invoice" and "amount".
import csv
import time { Date }
import unicode
import ./group { max_invoices }
import ./invoices { Invoice, printable }
import ./labels
import ./money
import ./spelling { has_letter_or_digit, key_of, without_unseen }

// From 100,000.00 up, two cells such as 850,320 are taken for an amount and something else.
const split_limit = 10_000_000

pub data BadLine { line: Size, problem: Problem }

pub type Problem =
  | not_csv(csv.ErrorKind)
  | missing_column
  | no_name
  | repeated_name(first_line: Size)
  | bad_amount
  | too_many_rows  // See `Reading.will_be_narrowed`.
  | split_amount
  | printed_alike(first_line: Size)
  | not_one_column(name: Text)
  | bad_date
  | hidden_row

pub fn Problem.message(self) -> Text {
  match self {
    :not_csv(:wrong_cell_count) =>
      "it has more or fewer cells than the heading (an amount with a comma needs quotes)"
    :not_csv(kind) => "{kind.message()}"
    :missing_column => "expected a heading with the columns invoice and amount"
    :no_name => "the invoice has no name"
    :repeated_name(first_line) => "this invoice is already on line {first_line}"
    :bad_amount => "the amount {money.expected_form}"
    :too_many_rows => "there are more than {max_invoices} invoices"
    :split_amount => "the amount may be split at a comma "
      + "(quote the whole amount, or write the small one with its cents)"
    :printed_alike(first_line) => "this name would be printed like the one on line {first_line}"
    :not_one_column(name) => "expected the heading to have the column {name} just once"
    :bad_date => "the date must be a real day, written as 2026-11-30"
    :hidden_row => "a stray quote or ditto mark may be hiding a row"
  }
}

// What the options ask of the file.
pub data Reading {
  // If no option narrows the ledger, the reading stops at the first row over the limit, with
  // `too_many_rows`. Otherwise the limit is left to `Known.narrow` and its `too_many_considered`.
  will_be_narrowed: Bool = false,

  payers: Bool = false,
  dates: Bool = false,
  label: Text? = none,  // the heading of the column to show invoices by, as the user gave it
}

pub fn parse(text: Str, reading: Reading = Reading {}) -> List<Invoice> {
  claim if succeeds and not reading.will_be_narrowed { result.size <= max_invoices }

  strict = csv.repair(text, ',', csv.Leniency { trim_around_quotes: true })
  var reader = csv.reader(strict, ',')
  var invoices = read_rows(edit reader, reading) catch e {
    fail match e {
      csv.ParseError(error) => BadLine { line: error.line, problem: :not_csv(error.kind) }
      Problem(problem) => BadLine { line: reader.line, problem }
    }
  }

  if reading.label is not none { labels.mark_lookalikes(edit invoices) }
  invoices
}

// If it fails, the reader is left at the row that's at fault.
fn read_rows(edit reader: csv.Reader, reading: Reading) -> List<Invoice> {
  claim if succeeds and not reading.will_be_narrowed { result.size <= max_invoices }

  if not next_filled_row(edit reader) { fail Problem.missing_column }
  columns = read_heading(reader.row, reading)
  var invoices = List<Invoice>(), seen = SeenNames {}
  while next_filled_row(edit reader) {
    is_one_too_many = invoices.size == max_invoices and not reading.will_be_narrowed
    invoices.push(read_row(reader.row, reader.line, columns, is_one_too_many, edit seen))
  }

  invoices
}

// Where each cell is in a row. A column that no option needs is none, and isn't read.
type Columns { count: Size, name: Size, label: Size?, amount: Size, payer: Size?, date: Size? }

// The order of these refusals is a rule, which NOTES.md gives.
fn read_heading(heading: [Text], reading: Reading) -> Columns {
  name = find_column(heading, "invoice")
  label = column_for_option(heading, reading.label)
  amount = find_column(heading, "amount")
  payer = column_for_option(heading, if reading.payers { "payer" } else { none })
  date = column_for_option(heading, if reading.dates { "date" } else { none })
  if may_hide_a_row(heading) { fail Problem.hidden_row }
  Columns { count: heading.size, name, label, amount, payer, date }
}

// The line of each name so far, by its key as it's written and as it would be printed.
type SeenNames { written: Map<Text, Size> = Map(), printed: Map<Text, Size> = Map() }

// A row may have several faults, so the order of these refusals is a rule, which NOTES.md gives.
fn read_row(
  row: [Text],
  line: Size,
  columns: Columns,
  is_one_too_many: Bool,
  edit seen: SeenNames,
) -> Invoice {
  claim if is_one_too_many { fails }

  if row.size != columns.count { fail Problem.not_csv(:wrong_cell_count) }

  name = unicode.trim(row[columns.name])
  key = key_of(name)
  if key.is_empty() { fail Problem.no_name }

  // An invoice that was listed twice could be used twice in one set.
  if seen.written.put(key, line) is some(first_line) { fail Problem.repeated_name(first_line) }

  amount = money.parse(unicode.trim(row[columns.amount])) else fail Problem.bad_amount
  if is_one_too_many { fail Problem.too_many_rows }
  if may_be_split(row, columns.amount) { fail Problem.split_amount }

  // Every control character is printed alike, which can hide the only difference of two names.
  if seen.printed.put(key_of(printable(name)), line) is some(first_line) {
    fail Problem.printed_alike(first_line)
  }

  date = if columns.date is some(column) { read_date(row[column]) } else { none }
  if may_hide_a_row(row) { fail Problem.hidden_row }

  payer = if columns.payer is some(column) { read_payer(row[column]) } else { none }
  label = if columns.label is some(column) { unless_blank(row[column]) } else { none }
  Invoice { name, amount, payer, date, label }
}

// Skips empty rows, which a spreadsheet saves as lines of commas. Returns false at the end.
fn next_filled_row(edit reader: csv.Reader) -> Bool {
  while reader.next() {
    if not reader.row.all(cell => cell.is_blank()) { return true }
  }

  false
}

// Only the columns that are used need names of their own.
fn find_column(heading: [Text], name: Text) -> Size {
  (keys, key) = (heading.map(cell => unicode.name_key(cell)), unicode.name_key(name))
  if keys.count(other => other == key) > 1 { fail Problem.not_csv(:duplicate_column) }
  keys.find(key) else fail Problem.missing_column
}

// Finds a column that only an option needs.
fn column_for_option(heading: [Text], needed: Text?) -> Size? {
  name = try needed
  find_column(heading, name) catch Problem(_) { fail Problem.not_one_column(name) }
}

fn read_date(cell: Str) -> Date? {
  Date.parse(try unless_blank(cell)) else fail Problem.bad_date
}

fn read_payer(cell: Str) -> Text? {
  if has_letter_or_digit(cell) { unicode.trim(cell) } else { none }
}

fn unless_blank(cell: Str) -> Text? {
  if key_of(cell).is_empty() { none } else { unicode.trim(cell) }
}

// A row that leaves out both the quotes around 1,250.00 and a later cell still has the right width.
fn may_be_split(row: [Text], amount_column: Size) -> Bool {
  next = row.get(amount_column + 1) else return false
  if row[amount_column].has('.') { return false }
  joined = "{unicode.trim(row[amount_column])},{unicode.trim(without_unseen(next))}"
  money.parse(joined) is some(cents) and -split_limit < cents < split_limit
}

// Two ditto marks are read as the quotes around one cell, which has all that's between them.
fn may_hide_a_row(row: [Text]) -> Bool {
  row.any(cell => {
    inside = unicode.trim(cell)
    (inside.starts_with(",") or inside.ends_with(",")) and (cell.has('\n') or cell.has('\r'))
  })
}
