// Reads the ledger, which is every invoice in a CSV file with the columns "invoice" and "amount".
import csv
import time { Date }
import unicode
import ./group { max_invoices }
import ./invoices { Invoice }
import ./labels
import ./money
import ./spelling { has_letter_or_digit, key_of, without_unseen }

// From 100,000.00 up, two cells such as 850,320 are taken for an amount and something else.
const split_limit = 10_000_000

pub data BadLine { line: Size, problem: Problem }

pub type Problem =
  | not_csv(csv.ErrorKind)
  | missing_column
  | no_name
  | repeated_name(first_line: Size)
  | bad_amount
  | too_many
  | split_amount
  | printed_alike(first_line: Size)
  | not_one_column(name: Text)
  | bad_date
  | hidden_row

pub fn Problem.message(self) -> Text {
  match self {
    :not_csv(:wrong_cell_count) =>
      "it has more or fewer cells than the heading (an amount with a comma needs quotes)"
    :not_csv(kind) => "{kind.message()}"
    :missing_column => "expected a heading with the columns invoice and amount"
    :no_name => "the invoice has no name"
    :repeated_name(first_line) => "this invoice is already on line {first_line}"
    :bad_amount => "the amount {money.expected_form}"
    :too_many => "there are more than {max_invoices} invoices"
    :split_amount => "the amount may be split at a comma "
      + "(quote the whole amount, or write the small one with its cents)"
    :printed_alike(first_line) => "this name would be printed like the one on line {first_line}"
    :not_one_column(name) => "expected the heading to have the column {name} just once"
    :bad_date => "the date must be a real day, written as 2026-11-30"
    :hidden_row => "a stray quote or ditto mark may be hiding a row"
  }
}

// What the options ask of the file.
pub data Reading {
  any_size: Bool = false,  // The caller will see to the limit, once it has left some invoices out.
  payers: Bool = false,
  dates: Bool = false,
  label: Text? = none,  // the heading of the column to show invoices by, as the user gave it
}

pub fn parse(text: Str, reading: Reading = Reading {}) -> List<Invoice> {
  claim if succeeds and not reading.any_size { result.size <= max_invoices }

  strict = csv.repair(text, ',', csv.Leniency { trim_around_quotes: true })
  read_rows(strict, reading) catch csv.ParseError(e) {
    fail BadLine { line: e.line, problem: :not_csv(e.kind) }
  }
}

fn read_rows(text: Str, reading: Reading) -> List<Invoice> {
  claim if succeeds and not reading.any_size { result.size <= max_invoices }

  var reader = csv.reader(text, ',')
  if not next_filled_row(edit reader) { fail bad_line(reader, :missing_column) }
  width = reader.row.size
  name_column = find_column(reader, "invoice")
  label_column = column_for_option(reader, reading.label)
  amount_column = find_column(reader, "amount")
  payer_column = column_for_option(reader, if reading.payers { "payer" } else { none })
  date_column = column_for_option(reader, if reading.dates { "date" } else { none })
  if may_hide_a_row(reader.row) { fail bad_line(reader, :hidden_row) }

  var invoices = List<Invoice>(), first_lines = Map<Text, Size>(), printed_lines = Map<Text, Size>()
  while next_filled_row(edit reader) {
    if reader.row.size != width { fail bad_line(reader, :not_csv(:wrong_cell_count)) }

    name = unicode.trim(reader.row[name_column])
    key = key_of(name)
    if key.is_empty() { fail bad_line(reader, :no_name) }

    // An invoice that was listed twice could be used twice in one set.
    if first_lines.get(key) is some(line) { fail bad_line(reader, :repeated_name(line)) }
    first_lines[key] = reader.line

    amount =
      money.parse(unicode.trim(reader.row[amount_column])) else fail bad_line(reader, :bad_amount)
    if invoices.size == max_invoices and not reading.any_size { fail bad_line(reader, :too_many) }
    if may_be_split(reader.row, amount_column) { fail bad_line(reader, :split_amount) }

    // Every control character is printed alike, which can hide the only difference of two names.
    var invoice = Invoice { name, amount }
    if printed_lines.put(key_of(invoice.printed_name()), reader.line) is some(line) {
      fail bad_line(reader, :printed_alike(line))
    }

    if label_column is some(column) { invoice.label = unless_blank(reader.row[column]) }
    if payer_column is some(column) and has_letter_or_digit(reader.row[column]) {
      invoice.payer = unicode.trim(reader.row[column])
    }

    if date_column is some(column) and unless_blank(reader.row[column]) is some(date) {
      invoice.date = Date.parse(date) else fail bad_line(reader, :bad_date)
    }

    if may_hide_a_row(reader.row) { fail bad_line(reader, :hidden_row) }
    invoices.push(invoice)
  }

  if label_column is not none { labels.mark_lookalikes(edit invoices) }
  invoices
}

// Skips empty rows, which a spreadsheet saves as lines of commas. Returns false at the end.
fn next_filled_row(edit reader: csv.Reader) -> Bool {
  while reader.next() {
    if not reader.row.all(cell => cell.is_blank()) { return true }
  }

  false
}

// The reader is at the heading. Only the columns that are used need names of their own.
fn find_column(reader: csv.Reader, name: Text) -> Size {
  (keys, key) = (reader.row.map(cell => unicode.name_key(cell)), unicode.name_key(name))
  if keys.count(other => other == key) > 1 { fail bad_line(reader, :not_csv(:duplicate_column)) }
  keys.find(key) else fail bad_line(reader, :missing_column)
}

// Finds a column that only an option needs.
fn column_for_option(reader: csv.Reader, needed: Text?) -> Size? {
  name = try needed
  find_column(reader, name) catch BadLine(_) { fail bad_line(reader, :not_one_column(name)) }
}

fn unless_blank(cell: Str) -> Text? {
  if key_of(cell).is_empty() { none } else { unicode.trim(cell) }
}

// A row that leaves out both the quotes around 1,250.00 and a later cell still has the right width.
fn may_be_split(row: [Text], amount_column: Size) -> Bool {
  next = row.get(amount_column + 1) else return false
  if row[amount_column].has('.') { return false }
  joined = "{unicode.trim(row[amount_column])},{unicode.trim(without_unseen(next))}"
  money.parse(joined) is some(cents) and -split_limit < cents < split_limit
}

// Two ditto marks are read as the quotes around one cell, which has all that's between them.
fn may_hide_a_row(row: [Text]) -> Bool {
  row.any(cell => {
    inside = unicode.trim(cell)
    (inside.starts_with(",") or inside.ends_with(",")) and (cell.has('\n') or cell.has('\r'))
  })
}

fn bad_line(reader: csv.Reader, problem: Problem) -> BadLine {
  BadLine { line: reader.line, problem }
}
