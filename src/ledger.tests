import random
import ./helpers { file_of, file_of_amounts, one_of, quoted_cell }

const heading = "invoice,amount\n"

const every_column = Reading { payers: true, dates: true }

// Writes a cell with or without quotes, and with or without spaces around it.
fn written_cell(edit rng: random.Rng, value: Str) -> Text {
  padded = one_of(edit rng, ["", " ", "\u{a0}"]) + value + one_of(edit rng, ["", "\t", "\u{a0}"])
  if not value.has(',') and not value.has('\n') and rng.below(2) == 0 { return padded }
  one_of(edit rng, ["", " "]) + quoted_cell(padded) + one_of(edit rng, ["", " "])
}

// Returns a file with one invoice, in any layout that has a column after the amount's.
fn file_with(edit rng: random.Rng, amount: Str, next_cell: Str) -> Text {
  var columns: List<(Text, Text)> = [("invoice", "A-1")]
  columns.grow_by(rng.below(3), ("load", "Tulsa"))
  rng.shuffle(edit columns)
  at = rng.below(columns.size)
  columns[at].1 = next_cell
  columns.insert(at, ("amount", amount))
  cells = columns.map(column => written_cell(edit rng, column.1))
  file_of([cells.join(",")], columns.map(column => column.0).join(","))
}

// Returns what's wrong with a file that has these names, if anything.
fn problem_with(names: [Text]) -> Problem? {
  _ = parse(file_of(names.map(name => "{quoted_cell(name)},1"))) catch BadLine(e) {
    return e.problem
  }

  none
}

// Returns the first invoice's amount, or why the file is refused.
fn amount_or_problem(text: Str) -> Text {
  money.format(parse(text)[0].amount) catch BadLine(e) { e.problem.message() }
}

// Layout and headings.

test "a spreadsheet's export is read, and its other columns are ignored" {
  text = "\u{feff}Date, Amount ,Invoice\r\n4 Jan,\"$1,200.50\", A 1 \r\n,,\r\n\r\n,-80,CN-2\r\n"
  expect parse(text)
    == [Invoice { name: "A 1", amount: 120_050 }, Invoice { name: "CN-2", amount: -8000 }]
  expect parse(heading).is_empty()
}

test "other columns, empty rows and spaces around a cell don't get a file refused" {
  text = each(
    "invoice,amount,Date,date\nA,1200,4 Jan,5 Jan\n",
    ",,\ninvoice,amount,load\nA,1200,x\n",
    "{heading}A,1200\n  \n",
    "{heading}A, \"1,200\"\n",
    "invoice,amount\u{a0}\nA,1200\n",
  )

  expect parse(text) == [Invoice { name: "A", amount: 120_000 }]
}

test "a file's layout doesn't change the invoices that are read" (seed: u64) {
  var rng = random.new(seed)
  open = List.filled_by(rng.below(4), at => {
    Invoice { name: "N {at}", amount: rng.below(400_000) - 50_000 }
  })

  // Each column is its heading, and then its cells.
  var columns: List<List<Text>> = [
    [one_of(edit rng, ["invoice", "Invoice"])] + open.map(invoice => invoice.name),
    [one_of(edit rng, ["amount", "AMOUNT"])] + open.map(invoice => money.format(invoice.amount)),
  ]

  for _ in 0..rng.below(4) {
    columns.push(List.filled_by(open.size + 1, _ => one_of(edit rng, ["", "x", "X", "7", "a,\nb"])))
  }

  rng.shuffle(edit columns)
  var rows = List.filled_by(open.size + 1, at => columns.map(column => column[at]))
  for _ in 0..rng.below(4) {
    rows.insert(rng.below(rows.size + 1), List.filled(rng.below(7), ""))
  }

  lines = rows.map(row => row.map(value => written_cell(edit rng, value)).join(","))
  line_end = one_of(edit rng, ["\n", "\r\n"])
  expect parse(one_of(edit rng, ["", "\u{feff}"]) + lines.join(line_end)) == open
}

test "the heading is required" {
  expect parse(each("", "A1,100\n", "invoice,total\nA1,100\n")) fails BadLine {
    line: 1,
    problem: :missing_column,
  }

  expect parse(each("invoice,amount,Amount\n", "invoice,amount,invoice\n")) fails BadLine {
    line: 1,
    problem: :not_csv(:duplicate_column),
  }
}

test "a row that can't be read is refused, and not skipped" {
  expect parse("{heading}A1,1\n,500\n") fails BadLine { line: 3, problem: :no_name }
  expect parse("{heading}A1,{each("", "1.005")}\n") fails BadLine { line: 2, problem: :bad_amount }
  expect parse("{heading}A1{each("", ",1,200.50")}\n") fails BadLine {
    line: 2,
    problem: :not_csv(:wrong_cell_count),
  }
}

test "there can be 64 invoices" {
  full = file_of_amounts(List.filled(64, 1))
  expect parse(full).size == 64
  expect parse("{full}B,1\n") fails BadLine { line: 66, problem: :too_many_rows }
}

test "damaged text is read or refused, with no panic" (position: u8, new_byte: u8?) {
  var bytes = copy "invoice,amount,note\nA1,\"$1,200.50\",x\nA2,-3,\n".bytes
  index = Int(position) % bytes.size
  if new_byte is some(byte) { bytes[index] = byte } else { bytes.truncate(index) }
  _ = parse(bytes.utf8_lossy()) catch BadLine(_) { return }
}

// Names.

test "an invoice can't be listed twice, however it's capitalized" {
  expect parse("{heading}A1,1\nA2,1\n{each("A1", " a1")},2\n") fails BadLine {
    line: 4,
    problem: :repeated_name(2),
  }
}

test "an invoice can't be listed twice by way of a character that can't be seen" {
  again = each("A 1\u{200b}", "\u{feff}A 1", "\u{202a}A 1\u{202c}", "A\u{a0}1")
  expect parse("{heading}A 1,5\n{again},5\n") fails BadLine { line: 3, problem: :repeated_name(2) }
}

test "a character makes a name, or tells two apart, just if it can be seen" {
  // These blocks have all of the spaces and the invisible characters.
  block = each(0x0, 0x1, 0x2, 0x3, 0xf, 0x1b, 0x1d, 0xe0)
  for code in block << 12..(block + 1) << 12 {
    char = Char.of(u32(code)) else continue
    is_gap = char.is_space()
    is_unseen = not is_gap and (unicode.is_default_ignorable(char) or char.is_unsafe_to_print())
    expect (problem_with(["{char}"]) is some(:no_name)) == (is_unseen or is_gap)
    expect (problem_with(["12", "1{char}2"]) is some(:repeated_name(2))) == is_unseen
    expect (problem_with(["1 2", "1{char}2"]) is some(:repeated_name(2))) == is_gap
    expect (problem_with(["1 2", "1 {char}2"]) is some(:repeated_name(2))) == (is_unseen or is_gap)
  }
}

test "no two invoices look the same when they're printed" {
  // There's one of each kind: seen, gaps, replaced gaps, replaced, unseen and quoted.
  pieces = ["", "x", "\u{fffd}", " ", "\t", "\n", "\u{1}", "\u{200e}", "\u{200b}", "+", "\""]
  names = pieces.flat_map(first => pieces.map(second => "1{first}{second}2"))
  looks = names.map(name => Invoice { name, amount: 1 }.printed_name().replace("\u{200b}", ""))
  for at, name in names {
    for earlier in 0..at {
      is_alike = looks[at] == looks[earlier]
      is_repeated = key_of(name) == key_of(names[earlier])
      expect (problem_with([names[earlier], name]) is not none) == (is_alike or is_repeated)
    }
  }
}

// Amounts that may be split.

test "no amount below 100,000 is read as the part before its comma" (seed: u64) {
  var rng = random.new(seed)
  thousands = [1, 99, 100, 1 + rng.below(99), 1 + rng.below(999)][rng.below(5)]
  (sign, start) = [(1, ""), (1, "$"), (-1, "-"), (-1, "-$")][rng.below(4)]
  rest =
    [0, 999, rng.below(1000)][rng.below(3)].zero_pad(3) + one_of(edit rng, ["", ".5", ".00", ".99"])

  split = file_with(edit rng, "{start}{thousands}", rest)
  small = sign * thousands * 100
  if thousands < 100 {
    expect parse(split) fails BadLine { line: 2, problem: :split_amount }
  } else {
    expect parse(split)[0].amount == small
  }

  // Both cures work, and a next cell that can't be the rest of an amount is no reason to refuse.
  whole = "{start}{thousands},{rest}"
  expect parse(file_with(edit rng, whole, "320"))[0].amount == money.parse(whole)
  expect parse(file_with(edit rng, "{start}{thousands}.00", rest))[0].amount == small
  other = one_of(edit rng, ["45", "1200", "250.005", "250 mi", "-250", "$250", "250,000"])
  expect parse(file_with(edit rng, "{start}{thousands}", other))[0].amount == small
}

test "unseen characters in the cell after an amount change nothing" (seed: u64) {
  var rng = random.new(seed)
  amount = one_of(edit rng, ["1", "-$99", "100", "75.00"])
  next =
    one_of(edit rng, ["250", "250.00", " 000.5 ", "45", "1200", "2 50", "250.", "250.00 USD", ""])
  unseen = "\u{1}\u{7f}\u{ad}\u{200b}\u{200e}\u{202c}\u{2060}\u{3164}\u{fe0f}\u{feff}".char_list()
  var chars = next.char_list()
  for _ in 0..1 + rng.below(3) {
    chars.insert(rng.below(chars.size + 1), unseen[rng.below(unseen.size)])
  }

  pasted = chars.map(char => "{char}").join("")
  var same_layout = copy rng
  expected = amount_or_problem(file_with(edit same_layout, amount, next))
  expect amount_or_problem(file_with(edit rng, amount, pasted)) == expected
}

// Ditto marks.

test "wherever there are ditto marks, a file is refused or has all of its rows" (seed: u64) {
  var rng = random.new(seed)
  open = List.filled_by(2 + rng.below(4), at => Invoice { name: "N{at}", amount: 64_000 + at })
  var columns: List<List<Text>> = [
    ["invoice"] + open.map(invoice => invoice.name),
    ["amount"] + open.map(invoice => money.format(invoice.amount)),
  ]

  for _ in 0..1 + rng.below(3) {
    cells = open.map(_ => one_of(edit rng, ["Acme", "Tulsa", "", "\"", " \" "]))
    columns.push(["other"] + cells)
  }

  rng.shuffle(edit columns)
  comma = one_of(edit rng, [",", ", ", " ,\t"])
  lines = List.filled_by(open.size + 1, at => columns.map(column => column[at]).join(comma))
  text = lines.join(one_of(edit rng, ["\n", "\r\n", "\n\n"]))
  found = parse(text) catch BadLine(_) {
    expect text.has('"')
    return
  }

  expect found == open
}

test "a cell is refused just if it has a line break, and a comma at either end" {
  (before, after) = (each("", " \u{a0}", "\n"), each("", "\t", "\r\n "))
  (first, middle, last) = (each(",", "a"), each(",", "\n", "\r", ",\n,"), each(",", "b"))
  cell = "{before}{first}{middle}{last}{after}"
  is_hiding = (cell.has('\n') or cell.has('\r')) and (first == "," or last == ",")
  in_heading = "invoice,amount,\"{cell}\"\nA,1,x\n"
  in_row = "invoice,amount,load\n\nA,1,\"{cell}\"\n"
  for (text, line) in [(in_heading, 1), (in_row, 3)] {
    if is_hiding {
      expect parse(text) fails BadLine(e)
        and e.line == line
        and e.problem.message().contains("ditto")
    } else {
      expect parse(text) == [Invoice { name: "A", amount: 100 }]
    }
  }
}

// The columns that options need.

test "a payer and a date are read only when they're asked for" {
  text = "Payer,invoice,amount, DATE\nAcme ,A,1,\u{a0}2028-02-29\n"
  expect parse(text, every_column)
    == [Invoice { name: "A", amount: 100, payer: "Acme", date: Date.of(2028, 2, 29) }]
  expect parse(text) == [Invoice { name: "A", amount: 100 }]
}

test "a payer or a date with nothing to see is unknown" {
  blank = each("", " ", "\u{a0}", "\u{200b}")
  expect parse("invoice,amount,payer,date\nA,1,{blank},{blank}\n", every_column)
    == [Invoice { name: "A", amount: 100 }]
}

test "a date that isn't a real day, or has another form, is refused" {
  date = each(
    "2026-02-29",
    "2100-02-29",
    "2026-11-31",
    "2026-13-01",
    "2026-11-00",
    "2026-11-3",
    "11/30/2026",
    "2026/11/30",
    "20261130",
    "26-11-30",
    "+026-11-30",
    "2026-+1-30",
    "2026-11-30 09:00",
    "2026-W48-1",
  )

  expect parse("invoice,amount,date\nA,1,\nB,1,{date}\n", Reading { dates: true }) fails BadLine {
    line: 3,
    problem: :bad_date,
  }
}

test "a label's heading is found whatever its case and the spaces around it" {
  text = "invoice,amount,\u{a0}Référence \nA,1, L-7\u{a0}\n"
  expect parse(text, Reading { label: each("référence", " RÉFÉRENCE ") })
    == [Invoice { name: "A", amount: 100, label: "L-7" }]
}

test "a label with nothing to see is blank" {
  blank = each("", " ", "\u{a0}", "\u{200b}")
  expect parse("invoice,amount,load\nA,1,{blank}\n", Reading { label: "load" })
    == [Invoice { name: "A", amount: 100 }]
}

// The order of the refusals.

test "a heading's faults are reported in the rule's order" {
  (columns, problem) = each(
    ("", Problem.missing_column),
    ("invoice,", Problem.not_one_column("load")),
    ("invoice,load,", Problem.missing_column),
    ("invoice,load,amount,", Problem.not_one_column("payer")),
    ("invoice,load,amount,payer,", Problem.not_one_column("date")),
    ("invoice,load,amount,payer,date,", Problem.hidden_row),
  )

  reading = Reading { payers: true, dates: true, label: "load" }
  expect parse("{columns}\",\nA\"\n", reading) fails BadLine(e) and e.problem == problem
}

test "whatever faults a row has, the first in the rule's order is reported" {
  (name, amount) = (each("", "a 1", "A\u{fffd}1", "B"), each("x,", "1,250", "1,"))
  (date, load) = (each("soon", ""), each(",\nC", "x"))
  (earlier, excess) = (each(1, 64), each(",", ""))
  faults: List<(Bool, Problem)> = [
    (excess == ",", :not_csv(:wrong_cell_count)),
    (name == "", :no_name),
    (name == "a 1", :repeated_name(2)),
    (amount == "x,", :bad_amount),
    (earlier == 64, :too_many_rows),
    (amount == "1,250", :split_amount),
    (name == "A\u{fffd}1", :printed_alike(2)),
    (date == "soon", :bad_date),
    (load == ",\nC", :hidden_row),
  ]

  var rows = List.filled_by(earlier, at => "A\t{at + 1},1,,,x")
  rows.push("{name},{amount},{date},{quoted_cell(load)}{excess}")
  text = file_of(rows, "invoice,amount,miles,date,load")
  reading = Reading { dates: true, label: "load" }
  if faults.first_where(fault => fault.0) is some((_, problem)) {
    expect parse(text, reading) fails BadLine(e) and e == BadLine { line: earlier + 2, problem }
  } else {
    expect parse(text, reading).size == 2
  }
}

test "a row that has another fault too is refused for that one" {
  (earlier, row, problem) = each(
    (1, "B,1,250,x", Problem.not_csv(:wrong_cell_count)),
    (1, ",1,250", Problem.no_name),
    (1, "A0,1,250", Problem.repeated_name(2)),
    (64, "B,1,250", Problem.too_many_rows),
  )

  text = file_of(List.filled_by(earlier, i => "A{i},1,x"), "invoice,amount,load")
  expect parse("{text}{row}\n") fails BadLine(e) and e.problem == problem
}

test "a row with ditto marks and another fault is refused for that one" {
  (start, problem) = each(
    ("B,1,,,", Problem.not_csv(:wrong_cell_count)),
    (",1,,", Problem.no_name),
    ("a 1,1,,", Problem.repeated_name(2)),
    ("B,x,,", Problem.bad_amount),
    ("B,1,250,", Problem.split_amount),
    ("A\u{fffd}1,1,,", Problem.printed_alike(2)),
    ("B,1,,soon", Problem.bad_date),
  )

  text = "invoice,amount,miles,date,load\nA\t1,1,,,x\n{start},\"\nC,1,,,\"\n"
  expect parse(text, Reading { dates: true }) fails BadLine(e) and e.problem == problem
}
