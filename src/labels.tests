import ./helpers { file_of, quoted_cell }
import ./ledger { Reading, parse }

// Returns how each of these invoices, given as a name and a label, is printed.
fn printed_with_labels(rows: [(Text, Text)]) -> List<Text> {
  lines = rows.map(((name, label)) => "{quoted_cell(name)},{quoted_cell(label)},1")
  open = parse(file_of(lines, "invoice,load,amount"), Reading { label: "load" })
  open.map(invoice => invoice.printed_name())
}

test "labels count as the same when names would" {
  (first, second) = each(
    ("L 1", "L 1"),
    ("L 1", "l  1"),
    ("L 1", "L\t1"),
    ("L1", "L\u{200b}1"),
    ("L1", "L\u{200e}1"),
    ("L\t1", "L\u{fffd}1"),
  )

  printed = printed_with_labels([("A", first), ("B", "L 2"), ("C", second)])
  expect printed[0].ends_with("1 (\"A\")") and printed[2].ends_with("1 (\"C\")")
  expect printed[1] == "L 2"
}

test "a label can only be mistaken for a name that's shown" {
  expect printed_with_labels([("A", ""), ("B", "a")]) == ["A", "a (\"B\")"]
  expect printed_with_labels([("A", "B"), ("B", "A")]) == ["B", "A"]
}

test "no labels can make two invoices look the same" {
  labels = ["", "X", "x", "A", "X (A)", "X (\"A\")", "X (B)", "\"X\"", "X+", "X\t1", "X\u{1}1"]
  names = ["A", "B", each("B) (A", "B\") (\"A", "X (\"A\")", "X (A)")]
  for first in labels {
    for second in labels {
      for third in labels {
        printed = printed_with_labels([(names[0], first), (names[1], second), (names[2], third)])
        expect Set.of(printed.map(text => text.lower_ascii())).size == 3
      }
    }
  }
}
