// An open invoice, and what it's called in the output.
import printf
import time { Date }
import ./money { Cents }

// The payer, the date and the label are none if they're blank, or their column wasn't read.
pub data Invoice {
  name: Text,
  amount: Cents,
  payer: Text? = none,
  date: Date? = none,
  label: Text? = none,
  has_lookalike: Bool = false,  // Another invoice's label, or else name, counts as the same.
}

pub fn Invoice.label_or_name(self) -> Text { @label else @name }

pub spec fn amounts_of(open: [Invoice]) -> [Int] { open.map(invoice => invoice.amount) }

// What the sets and the summary call the invoice. A name that follows a label is always quoted, so
// that no other label, even one such as Tulsa (A-1), can be printed like the two together.
pub fn Invoice.printed_name(self) -> Text {
  label = @label else return printable(@name)
  if @has_lookalike { "{printable(label)} ({quoted(@name)})" } else { printable(label) }
}

// Quotes keep a plus sign in a name or a label from looking like the one between two of them.
pub fn printable(text: Str) -> Text {
  if text.has('+') or text.has('"') { quoted(text) } else { printf.replace_control_chars(text) }
}

fn quoted(text: Str) -> Text {
  "\"{printf.replace_control_chars(text).replace("\"", "\"\"")}\""
}
