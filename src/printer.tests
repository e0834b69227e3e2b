import printf
import random

fn plain_name(name: Str) -> Text {
  var inside = "", needs_quotes = false
  for char in printf.replace_control_chars(name).chars {
    if char == '+' or char == '"' { needs_quotes = true }
    inside.add(if char == '"' { "{char}{char}" } else { "{char}" })
  }

  if needs_quotes { "\"{inside}\"" } else { inside }
}

// The plain way to write a line.
fn plain_line(number: Int, set: Selection, open: [Invoice], terms: Terms) -> Text {
  chosen = group.positions(set).map(position => open[position])
  names = chosen.map(invoice => plain_name(invoice.name))
  total = chosen.sum(invoice => Int(invoice.amount))
  fee = total - terms.amount
  fee_note = if fee == 0 { "" } else { ", less a fee of {money.format(fee)}" }
  "{number}. {names.join(" + ")} = {money.format(total)}{fee_note}\n"
}

test "lines are the same as when their names are joined one by one" (seed: u64, before: u32) {
  var rng = random.new(seed)
  longest_name = [1, 13, 70][rng.below(3)]
  open = List.filled_by([1 + rng.below(max_invoices), max_invoices][rng.below(2)], at => {
    name = "{at}" + ["x", "é", "\n", "+", "\""][rng.below(5)].repeat(rng.below(longest_name))
    Invoice { name, amount: 1 + rng.below(2) }
  })

  terms = Terms { amount: 1, max_fee: 200 }
  sets = List.filled_by(4, _ => {
    var set = u64(1) << rng.below(open.size)
    for _ in 0..rng.below(2 * open.size) { set |= u64(1) << rng.below(open.size) }
    set
  })

  expected = List.filled_by(sets.size, i => plain_line(before + i + 1, sets[i], open, terms))
  printer = Printer.new(open, terms)
  var lines = Lines.new()
  printer.fill(edit lines, 999_998, sets + sets)
  printer.fill(edit lines, before, sets)
  expect lines.text().utf8() == expected.join("")[..]
}
