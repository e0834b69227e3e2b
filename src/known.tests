import random

// Reads a file and narrows it as main does. Returns the names of the considered invoices.
fn considered_names(file: Str, said: Known) -> List<Text> {
  said.narrow(invoices.parse(file, said.reading())).open.map(invoice => invoice.name)
}

fn one_of(edit rng: random.Rng, choices: Str) -> Text {
  all = choices.split('|').list()
  all[rng.below(all.size)]
}

// Spaces, punctuation, symbols and unseen characters, as they'd be written in a quoted cell.
const fillers = "||| |\u{a0}|.|, |-|\u{2011}|'|’|\u{2bc}|\"\"|&|?|_|®|=\u{338}|\u{200b}|\u{3164}"

// Types each letter in one of its ways, with anything but letters and digits around it.
fn typed(edit rng: random.Rng, letters: [Text]) -> Text {
  var text = one_of(edit rng, fillers)
  for ways in letters { text.add(one_of(edit rng, ways) + one_of(edit rng, fillers)) }
  text
}

// Different letters and digits, each with the ways to type it. Neighbors are easily confused.
const alphabet: List<Text> = [
  "e|E",
  "é|É|e\u{301}|E\u{301}",
  "b|B",
  "в|В",
  "σ|ς|Σ",
  "i|I|ı|İ",
  "1",
  "2",
  "٣",
  "ⅳ|Ⅳ",
  "क",
  "को",
  "運",
  "한|\u{1112}\u{1161}\u{11ab}",
]

test "an invoice is left out just if its payer has other letters or digits" (seed: u64) {
  var rng = random.new(seed)
  first = rng.below(alphabet.size - 1)
  payers = List.filled_by(12, _ => {
    List.filled_by(rng.below(4), _ => alphabet[first + rng.below(2)])
  })

  wanted = payers.first_where(payer => not payer.is_empty()) else return
  var file = "invoice,amount,payer\n", expected = List<Text>()
  for at, payer in payers {
    file.add("N{at},1.00,\"{typed(edit rng, payer)}\"\n")
    if payer.is_empty() or payer == wanted { expected.push("N{at}") }
  }

  expect considered_names(file, Known { payers: [typed(edit rng, wanted)] }) == expected
}
