// The wording of the summary that follows the sets.
import unicode
import ./group { Selection }
import ./invoices { Invoice }
import ./money
import ./terms { Terms }
import ./verdict { Verdict }

pub fn considered_line(count: Size, out_of: Size) -> Text {
  "Invoices considered: {count} of {out_of.with_commas()}."
}

// Returns the lines that follow the sets, of which `shown` were printed.
pub fn summary(outcome: Verdict, terms: Terms, shown: Size, open: [Invoice]) -> List<Text> {
  payment = describe(terms)
  count = "{max(outcome.count, u64(shown))}".with_commas()
  if not outcome.is_finished {
    return [
      "Time ran out. Sets found so far for {payment}: {count}.",
      "There may be others, so no invoice is certainly paid.",
    ]
  }

  if outcome.count == 0 { return ["No set of invoices matches {payment}."] }

  sets_match = if outcome.count == 1 { "set matches" } else { "sets match" }
  var lines: List<Text> = ["{count} {sets_match} {payment}."]
  if u64(shown) < outcome.count {
    lines.push("Sets shown: {shown}. To see every one, use --all with no time limit.")
  }

  lines + paid_lines(outcome.certainly_paid(), terms.required, open)
}

fn paid_lines(paid: [Size], required: Selection, open: [Invoice]) -> List<Text> {
  if paid.is_empty() {
    return ["No invoice is in every set, so none is certainly paid."]
  }

  rows = paid.map(at => {
    var row: List<Text> = [open[at].printed_name(), money.format(open[at].amount)]
    if (required >> at) & 1 == 1 { row.push("(as you said)") }
    row
  })

  listing = unicode.format_table(rows, [:left, :right])
  var lines: List<Text> = ["Certainly paid (in every set):"]
  for line in listing.lines() { lines.push("  {line}") }
  lines
}

fn describe(terms: Terms) -> Text {
  payment = "a payment of {money.format(terms.amount)}"
  if terms.max_fee == 0 { return payment }

  bound = if terms.is_fee_exact { "exactly" } else { "up to" }
  "{payment} with a fee of {bound} {money.format(terms.max_fee)}"
}
