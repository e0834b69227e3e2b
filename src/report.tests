import ./halves { Halves }
import ./payment { Payment }
import ./printer { Lines, Printer }
import ./search { Progress, Search }

test "whatever characters a name has, the summary writes it as its set's line does" {
  plane = each(0..=16)
  var name = "<"
  for code in plane << 16..(plane + 1) << 16 {
    if Char.of(u32(code)) is some(char) { name.push_char(char) }
  }

  open = [Invoice { name: "{name}>", amount: 100 }]
  var lines = Lines.new()
  Printer.new(open, Terms { amount: 100 }).fill(edit lines, 0, [1])
  in_set = lines.text().utf8()?.strip_prefix("1. ")?.strip_suffix(" = 1.00\n")
  in_summary = paid_lines([0], 0, open)[1..].join("\n")
  expect in_set is some(written) and in_summary == "  {written}  1.00"
}

test "when time runs out, the sets that were printed count as found" {
  payment = Payment { amount: 100 }
  search = Search.new(Halves.new([100, 100]), payment, Progress { left_total: 0, count: 1200 })
  (shown, found) = each((3, "1,200"), (1500, "1,500"))
  expect summary(Verdict.of(search), Terms { amount: 100 }, shown, [])[0]
    == "Time ran out. Sets found so far for a payment of 1.00: {found}."
}

expect considered_line(4, 1200) == "Invoices considered: 4 of 1,200."
