import random
import ./helpers { file_of, one_of, quoted_cell }
import ./ledger
import ./options { reading_for }

// Spaces, punctuation, symbols and unseen characters, or often nothing.
const fillers: List<Text> = [
  "",
  "",
  "",
  " ",
  "\u{a0}",
  ".",
  ", ",
  "-",
  "\u{2011}",
  "'",
  "’",
  "\u{2bc}",
  "\"",
  "&",
  "?",
  "_",
  "®",
  "=\u{338}",
  "\u{200b}",
  "\u{3164}",
]

// Different letters and digits, each with the ways to type it. Neighbors are easily confused.
const alphabet: List<List<Text>> = [
  ["e", "E"],
  ["é", "É", "e\u{301}", "E\u{301}"],
  ["b", "B"],
  ["в", "В"],
  ["σ", "ς", "Σ"],
  ["i", "I", "ı", "İ"],
  ["1"],
  ["2"],
  ["٣"],
  ["ⅳ", "Ⅳ"],
  ["क"],
  ["को"],
  ["運"],
  ["한", "\u{1112}\u{1161}\u{11ab}"],
]

// Types each letter in one of its ways, with anything but letters and digits around it.
fn typed(edit rng: random.Rng, letters: [List<Text>]) -> Text {
  var text = one_of(edit rng, fillers)
  for ways in letters { text.add(one_of(edit rng, ways) + one_of(edit rng, fillers)) }
  text
}

// Reads a file and narrows it as main does. Returns the names of the considered invoices.
fn considered_names(file: Str, said: Known) -> List<Text> {
  said.narrow(ledger.parse(file, reading_for(said))).open.map(invoice => invoice.name)
}

fn refusal_of(file: Str, said: Known) -> Text? {
  _ = considered_names(file, said) catch Refusal(e) { return e.message() }
  none
}

test "an invoice is left out just if its payer has other letters or digits" (seed: u64) {
  var rng = random.new(seed)
  first = rng.below(alphabet.size - 1)
  payers = List.filled_by(12, _ => {
    List.filled_by(rng.below(4), _ => alphabet[first + rng.below(2)])
  })

  wanted = payers.first_where(payer => not payer.is_empty()) else return
  var rows = List<Text>(), expected = List<Text>()
  for at, payer in payers {
    rows.push("N{at},1.00,{quoted_cell(typed(edit rng, payer))}")
    if payer.is_empty() or payer == wanted { expected.push("N{at}") }
  }

  file = file_of(rows, "invoice,amount,payer")
  expect considered_names(file, Known { payers: [typed(edit rng, wanted)] }) == expected
}

test "a total is never considered, however it's typed, and no other name is refused" (seed: u64) {
  var rng = random.new(seed)
  is_total = rng.below(3) > 0
  word = if is_total {
    one_of(edit rng, ["total", "totals", "subtotal", "grandtotal"])
  } else {
    one_of(edit rng, ["total7", "tota", "subtotals", "totalв", "grand", "sum"])
  }

  letters: List<List<Text>> = word.char_list().map(char => ["{char}", "{char.upper_ascii()}"])
  name = typed(edit rng, letters)

  var rows = List.filled_by(1 + rng.below(4), at => "N{at},1.00,Acme,")
  rows.insert(rng.below(rows.size + 1), "{quoted_cell(name)},3.00,Bell,2026-12-01")
  file = file_of(rows, "invoice,amount,payer,date")

  for said in [Known {}, Known { required: [name] }, Known { payers: ["Acme", "Bell"] }] {
    if is_total {
      expect refusal_of(file, said) is some(message) and message.contains("looks like a total")
    } else {
      expect considered_names(file, said).size == rows.size
    }
  }

  through = Date.of(2026, 11, 30)
  for said in [Known { without: [name] }, Known { payers: ["Acme"] }, Known { through }] {
    expect considered_names(file, said) == List.filled_by(rows.size - 1, at => "N{at}")
  }
}

test "every other refusal comes ahead of a total" {
  file = "invoice,amount\nTotal,3\nA,1\n"
  expect considered_names(file + "B,x\n", Known {}) fails ledger.BadLine { line: 4, .. }
  expect considered_names(file, Known { without: ["B"] }) fails Refusal.no_such_invoice("B")
  expect considered_names(file, Known { without: ["A"], required: ["A"] }) fails Refusal.left_out(
    "A"
  )

  long = file_of(["Total,3", "A,1"] + List.filled_by(64, at => "N{at},1"))
  expect considered_names(long, Known { without: ["A"] }) fails Refusal.too_many_considered(65)
}
