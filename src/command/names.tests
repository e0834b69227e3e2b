// How the command prints invoices' names.
import random
import server/scenarios { CommandResult, run_command }
import ../helpers { file_of, one_of, quoted_cell }
import ../main { with_tool }

// Reads names as a person would. A plus sign that isn't between quotes comes between two of them.
fn read_names(printed: Str) -> List<Text> {
  var names: List<Text> = [""], is_quoted = false, previous = Char(' ')
  for char in printed.chars {
    if char == '"' {
      if not is_quoted and previous == '"' { names[names.size - 1].push('"') }
      is_quoted = not is_quoted
    } else if char == '+' and not is_quoted {
      names.push("")
    } else {
      names[names.size - 1].push_char(char)
    }

    previous = char
  }

  names.map(name => copy name.trim())
}

test "a name can't add a line to the output, or control the terminal" with scenarios {
  with_tool(() => {
    stdout = run_command("- 1", input: "invoice,amount\n\"A\n\u{1b}B\",1\n").stdout
    expect stdout.count("A\u{fffd}\u{fffd}B") == 2
  })
}

test "a certain invoice has the name that it has in its set" with scenarios {
  with_tool(() => {
    stdout = run_command("- 2", input: "invoice,amount\nA\u{200e}1,2\n").stdout
    expect stdout.starts_with("1. A\u{fffd}1 = 2.00\n")
    expect stdout.ends_with("Certainly paid (in every set):\n  A\u{fffd}1  2.00\n")
  })
}

test "a name with a plus sign doesn't look like a set" with scenarios {
  stdout = """
    1. "A + B" + C = 1,300.00
    2. A + B + C = 1,300.00

    2 sets match a payment of 1,300.00.
    Certainly paid (in every set):
      C  1,000.00

    """
  with_tool(() => {
    expect run_command("- 1,300", input: "invoice,amount\nA,100\nB,200\nA + B,300\nC,1000\n")
      == CommandResult { stdout }
  })
}

test "a name's quotes are doubled, and the summary's columns still line up" with scenarios {
  input = "invoice,amount\nA+,100\n\"53\"\" van\",1193\nC,7\n"
  stdout = """
    1. "A+" + "53"" van" + C = 1,300.00, less a fee of 10.00
    2. "A+" + "53"" van" = 1,293.00, less a fee of 3.00

    2 sets match a payment of 1,290.00 with a fee of up to 10.00.
    Certainly paid (in every set):
      "A+"          100.00
      "53"" van"  1,193.00

    """
  with_tool(() => {
    expect run_command("- 1,290 --fee 10", input: input) == CommandResult { stdout }
  })
}

test "whatever the names, the output says just which invoices are meant" (seed: u64)
    with scenarios {
  var rng = random.new(seed), names = List<Text>()
  pieces = ["A", "B", "+", " + ", "\"", " ", ",", " = 1.00", "1. "]

  // With 16 invoices, it's a long listing.
  size = [2 + rng.below(5), 16][rng.below(2)]
  while names.size < size {
    name = List.filled_by(1 + rng.below(4), _ => one_of(edit rng, pieces)).join("")
    if not name.is_blank() { names.push_unique(name.words().list().join(" ")) }
  }

  // Each set is the last invoice and one other.
  dollars = List.filled(size - 1, 1) + [100]
  input = file_of(List.filled_by(size, at => "{quoted_cell(names[at])},{dollars[at]}"))
  with_tool(() => {
    lines = run_command("- 101 --all", input: input).stdout.lines()
    sets = lines[..size - 1].map(line => {
      read_names(line.cut_text(". ").1?.strip_suffix(" = 101.00") else panic("it's a set's line"))
    })

    expect sets.sorted()
      == names[..size - 1].map(name => names[..0] + [name, names[size - 1]]).sorted()
    expect read_names(lines[lines.size - 1].trim_suffix("100.00")) == [names[size - 1]]
  })
}
