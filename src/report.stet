// The wording of the summary that follows the sets.
import unicode
import ./invoices { Invoice }
import ./money
import ./payment { Payment }
import ./verdict { Verdict }

// Returns the lines that follow the sets, of which `shown` were printed.
pub fn summary(outcome: Verdict, received: Payment, shown: Size, open: [Invoice]) -> List<Text> {
  payment = describe(received)
  count = "{max(outcome.count, u64(shown))}".with_commas()
  if not outcome.is_finished {
    return [
      "Time ran out. Sets found so far for {payment}: {count}.",
      "There may be others, so no invoice is certainly paid.",
    ]
  }

  if outcome.count == 0 { return ["No set of invoices matches {payment}."] }

  sets_match = if outcome.count == 1 { "set matches" } else { "sets match" }
  var lines: List<Text> = ["{count} {sets_match} {payment}."]
  if u64(shown) < outcome.count {
    lines.push("Sets shown: {shown}. To see every one, use --all with no time limit.")
  }

  lines + paid_lines(outcome.certainly_paid(), open)
}

fn paid_lines(paid: [Size], open: [Invoice]) -> List<Text> {
  if paid.is_empty() {
    return ["No invoice is in every set, so none is certainly paid."]
  }

  rows: List<List<Text>> = paid.map(at => [open[at].printed_name(), money.format(open[at].amount)])
  listing = unicode.format_table(rows, [:left, :right])
  var lines: List<Text> = ["Certainly paid (in every set):"]
  for line in listing.lines() { lines.push("  {line}") }
  lines
}

fn describe(payment: Payment) -> Text {
  fee_note = if payment.max_fee == 0 {
    ""
  } else {
    " with a fee of up to {money.format(payment.max_fee)}"
  }

  "a payment of {money.format(payment.amount)}{fee_note}"
}
