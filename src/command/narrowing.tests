// --payer, --through, --without and --with, and the limit on the invoices that they leave.
import random
import server/scenarios { CommandResult, run_command }
import ../helpers { certain_lines, file_of, file_of_amounts }
import ../main { refusal, with_tool }
import ../money
import ../plain

const dated_invoices = """
  invoice,date,payer,amount
  A-101,2026-11-02,Acme Freight,"1,850.00"
  A-102,2026-11-09,Acme Freight,640.00
  A-103,2026-11-30,ACME  freight,"2,312.75"
  A-104,2026-11-12,Bell Logistics,665.00
  A-105,2026-11-20,Acme Freight,665.00
  A-106,2026-12-01,Acme Freight,665.00

  """

const rows_with_blanks = """
  A-107,,Acme Freight,665.00
  A-108,2026-11-21,,665.00
  A-109,2026-12-02,,665.00
  A-110,,Bell Logistics,665.00

  """

const from_acme = "- 4,802.75 --payer 'acme freight' --through 2026-11-30 --exact-fee 25"

// Returns a file of invoices N1, N2 and so on, each for that many dollars.
fn numbered_invoices(count: Size) -> Text {
  file_of(List.filled_by(count, i => "N{i + 1},{i + 1}"))
}

// A ledger's row, and what's said of it. A payer or a day of 0 is blank.
data Row { name: Text, dollars: Int, payer: Int, day: Int, is_without: Bool, is_with: Bool }

fn Row.line(self) -> Text {
  payer = if @payer == 0 { "" } else { "Payer  {@payer}" }
  date = if @day == 0 { "" } else { day_text(@day) }
  "{@name},{@dollars},{payer},{date}"
}

fn day_text(day: Int) -> Text {
  ["2025-12-31", "2026-01-30", "2026-02-01", "2026-02-02"][day - 1]
}

test "a payer, a last day and an exact fee settle a payment" with scenarios {
  stdout = """
    1. A-101 + A-103 + A-105 = 4,827.75, less a fee of 25.00

    Invoices considered: 4 of 6.
    1 set matches a payment of 4,802.75 with a fee of exactly 25.00.
    Certainly paid (in every set):
      A-101  1,850.00
      A-103  2,312.75
      A-105    665.00

    """
  with_tool(() => {
    expect run_command(from_acme, input: dated_invoices) == CommandResult { stdout }
  })
}

test "a blank payer or date leaves no invoice out" with scenarios {
  stdout = """
    Invoices considered: 6 of 10.
    3 sets match a payment of 4,802.75 with a fee of exactly 25.00.
    Sets shown: 0. To see every one, use --all with no time limit.
    Certainly paid (in every set):
      A-101  1,850.00
      A-103  2,312.75

    """
  with_tool(() => {
    expect run_command("{from_acme} --show 0", input: dated_invoices + rows_with_blanks)
      == CommandResult { stdout }
  })
}

test "several payers may be allowed, and the dates are then not read" with scenarios {
  from_bell = List.filled_by(66, i => "Bell,L{i + 1},last fall,{i + 1}00.00")
  input = file_of(from_bell, "Payer,Invoice,Date,Amount")
    + "Acme,L67,11/2/26,700.00\nAcme Inc,L68,,1210.00\nAcme East,L69,,1200.00\nAcme,L70,,450.00\n"
  stdout = """
    1. L67 + L68 = 1,910.00, less a fee of 10.00

    Invoices considered: 3 of 70.
    1 set matches a payment of 1,900.00 with a fee of up to 25.00.
    Certainly paid (in every set):
      L67    700.00
      L68  1,210.00

    """
  with_tool(() => {
    expect run_command("- 1,900 --fee 25 --payer Acme --payer 'Acme Inc'", input: input)
      == CommandResult { stdout }
  })
}

test "a payer that's typed several ways is one payer" with scenarios {
  input = """
    invoice,amount,payer
    A-1,640.00,J.B. Hunt
    A1,640.00,J. B. Hunt
    A-3,640.00,jb hunt
    A-4,640.00,?
    A-5,640.00,J.B. Hunt Inc
    A-6,640.00,Восток

    """
  stdout = """
    Invoices considered: 4 of 6.
    4 sets match a payment of 640.00.
    Sets shown: 0. To see every one, use --all with no time limit.
    No invoice is in every set, so none is certainly paid.

    """
  with_tool(() => {
    expect run_command("- 640 --payer 'J.B. Hunt' --show 0", input: input)
      == CommandResult { stdout }
    expect run_command("- 640 --payer '?'", input: input) == refusal("no such payer: ?")
  })
}

test "a payer's apostrophe doesn't matter, but its digits do" with scenarios {
  input = "invoice,amount,payer\nA,640.00,O'Neil 2\nB,665.00,O’Neil #2\nC,665.00,O'Neil 3\n"
  stdout = """
    1. A + B = 1,305.00

    Invoices considered: 2 of 3.
    1 set matches a payment of 1,305.00.
    Certainly paid (in every set):
      A  640.00
      B  665.00

    """
  with_tool(() => {
    expect run_command("- 1,305 --payer oneil2", input: input) == CommandResult { stdout }
  })
}

test "a payer's accent matters, but not how it's typed" with scenarios {
  input = "invoice,amount,payer\nA,640.00,Jos\u{e9}\nB,665.00,Jose\u{301}\nC,665.00,Jose\n"
  stdout = """
    1. A + B = 1,305.00

    Invoices considered: 2 of 3.
    1 set matches a payment of 1,305.00.
    Certainly paid (in every set):
      A  640.00
      B  665.00

    """
  with_tool(() => {
    expect run_command("- 1,305 --payer JOS\u{c9}", input: input) == CommandResult { stdout }
  })
}

test "a payer that no row has is refused" with scenarios {
  name = each("Acme Frieght", "")
  with_tool(() => {
    expect run_command(
      "- 665 --payer 'Bell Logistics' --payer '{name}'",
      input: dated_invoices + rows_with_blanks,
    ) == refusal("no such payer: {name}")
  })
}

test "a column that an option needs has to be there just once" with scenarios {
  (option, column) = each(("--payer Acme", "payer"), ("--through 2026-11-30", "date"))
  input = "invoice,amount" + ",{column}".repeat(each(0, 2))
  with_tool(() => {
    expect run_command("- 1 {option}", input: input)
      == refusal("line 1: expected the heading to have the column {column} just once")
  })
}

test "a bad date is refused, even on a row that's left out" with scenarios {
  with_tool(() => {
    expect run_command(from_acme, input: dated_invoices.replace("2026-11-12", "2026-02-29"))
      == refusal("line 5: the date must be a real day, written as 2026-11-30")
    expect run_command(
      "- 665 --through {each("2026-02-29", "11/30/26", "''")}",
      input: dated_invoices,
    ) == refusal("--through must be a date, such as 2026-01-02 (see --help)")
  })
}

test "--without leaves invoices out, however their names are typed" with scenarios {
  stdout = """
    1. A2 = 300.00

    Invoices considered: 3 of 5.
    1 set matches a payment of 300.00 with a fee of up to 25.00.
    Certainly paid (in every set):
      A2  300.00

    """
  with_tool(() => {
    expect run_command("open.csv 300 --fee 25 --without a1 --without ' A\u{200b}5' --without A1")
      == CommandResult { stdout }
    expect run_command("open.csv 300 --without A1 --without A6") == refusal("no such invoice: A6")
  })
}

test "a row that's left out is still checked" with scenarios {
  with_tool(() => {
    expect run_command("- 1 --without B", input: "invoice,amount\nA,1\nB,2\nb,3\n")
      == refusal("line 4: this invoice is already on line 3")
  })
}

test "an invoice given by --with keeps its place, and is marked in the summary" with scenarios {
  input = "invoice,amount\nA+1,500\nC,500\nCN-1,-100\nB,600\nD,1100\nE,400\n"
  stdout = """
    1. "A+1" + CN-1 + B = 1,000.00

    Invoices considered: 4 of 6.
    1 set matches a payment of 1,000.00.
    Certainly paid (in every set):
      "A+1"   500.00
      CN-1   -100.00  (as you said)
      B       600.00

    """
  with_tool(() => {
    expect run_command(
      "- 1,000 --with cn-1 --with CN-1 --without c --without D --all",
      input: input,
    ) == CommandResult { stdout }
  })
}

test "the invoices given by --with can be a whole set, even all 64" with scenarios {
  size = each(1, 64)
  options = List.filled_by(size, i => "--with N{i + 1}").join(" ")
  with_tool(() => {
    run = run_command("- {size * (size + 1) / 2} {options}", input: numbered_invoices(64))
    expect run.stdout.starts_with("1. {List.filled_by(size, i => "N{i + 1}").join(" + ")} = ")
    expect run.stdout.contains("\n1 set matches") and run.stdout.count("(as you said)") == size
  })
}

test "an invoice given by --with isn't certain if nothing matches" with scenarios {
  stdout = """
    Invoices considered: 6 of 6.
    No set of invoices matches a payment of 4,802.75 with a fee of exactly 25.00.

    """
  with_tool(() => {
    expect run_command("- 4,802.75 --exact-fee 25 --with A-102", input: dated_invoices)
      == CommandResult { exit_code: 1, stdout }
  })
}

test "--with is refused for an invoice that's left out, or isn't there" with scenarios {
  option = each("--through 2026-11-30", "--payer 'Bell Logistics'", "--without a-106")
  with_tool(() => {
    expect run_command("- 4,802.75 --fee 25 {option} --with A-106", input: dated_invoices)
      == refusal("--with names an invoice that is left out by another option: A-106")
    expect run_command("- 4,802.75 {option} --with A-107", input: dated_invoices)
      == refusal("no such invoice: A-107")
  })
}

test "the limit of 64 counts the invoices that are considered" with scenarios {
  input = numbered_invoices(66)
  with_tool(() => {
    expect run_command("- 0.50 --without N1 --without N2", input: input) == CommandResult {
      exit_code: 1,
      stdout: "Invoices considered: 64 of 66.\nNo set of invoices matches a payment of 0.50.\n",
    }

    expect run_command("- 3 --without N1", input: input)
      == refusal("there are more than 64 invoices to consider (65)")
    expect run_command("- 3", input: input + "N67,bad\n")
      == refusal("line 66: there are more than 64 invoices")
  })
}

test "a 65th invoice's split amount is reported only if the ledger is narrowed" with scenarios {
  rows = List.filled_by(64, i => "L{i + 1},{i + 1}.00,") + ["L65,1,250.00"]
  input = file_of(rows, "invoice,amount,load")
  cures = "quote the whole amount, or write the small one with its cents"
  with_tool(() => {
    expect run_command("- 3", input: input) == refusal("line 66: there are more than 64 invoices")
    expect run_command("- 3 --without L1", input: input)
      == refusal("line 66: the amount may be split at a comma ({cures})")
  })
}

test "--label doesn't change how the limit of 64 is reported" with scenarios {
  with_tool(() => {
    expect run_command("- 3 --label amount", input: numbered_invoices(66))
      == refusal("line 66: there are more than 64 invoices")
  })
}

test "whatever is said, the answer agrees with trying every set of the ledger" (seed: u64)
    with scenarios {
  var rng = random.new(seed)
  amounts = plain.mixed_amounts(edit rng, 1 + rng.below(11), 9)
  rows = List.filled_by(amounts.size, at => Row {
    name: "N{at}",
    dollars: amounts[at],
    payer: rng.below(3),
    day: rng.below(5),
    is_without: rng.below(12) == 0,
    is_with: rng.below(5) == 0,
  })

  payers = [1, 2].filter(payer => rng.below(3) == 0 and rows.any(row => row.payer == payer))
  through = if rng.below(2) == 0 { 0 } else { 2 + rng.below(3) }
  kept = rows.filter(row => {
    (payers.is_empty() or row.payer == 0 or payers.has(row.payer))
      and (through == 0 or row.day <= through)
      and not row.is_without
  })

  (fee, is_exact) = (rng.below(4), rng.below(2) == 0)
  amount =
    max(kept.filter(row => row.is_with or rng.below(2) == 0).sum(row => row.dollars) - fee, 1)
  sets = plain.matching_sets(amounts, amount, fee).filter(set => {
    chosen = set.map(at => rows[at])
    chosen.all(row => kept.has(row))
      and rows.all(row => not row.is_with or chosen.has(row))
      and (not is_exact or chosen.sum(row => row.dollars) == amount + fee)
  })

  var said = payers.map(payer => " --payer 'payer {payer}'").join("")
  if through > 0 { said.add(" --through {day_text(through)}") }
  for row in rows {
    if row.is_without { said.add(" --without {row.name}") }
    if row.is_with { said.add(" --with {row.name}") }
  }

  input = file_of(rows.map(row => row.line()), "invoice,amount,payer,date")
  fee_option = if is_exact { "--exact-fee" } else { "--fee" }
  with_tool(() => {
    run = run_command("- {amount} {fee_option} {fee} --all{said}", input: input)
    if rows.any(row => row.is_with and not kept.has(row)) {
      expect run.exit_code == 2 and run.stdout.is_empty() and run.stderr.contains("left out")
      return
    }

    lines = run.stdout.lines()
    expect run.exit_code == if sets.is_empty() { 1 } else { 0 }
    expect lines.has("Invoices considered: {kept.size} of {rows.size}.") == not said.is_empty()
    expect sets.is_empty() or run.stdout.contains("\n{sets.size} set")

    printed = lines.filter_map(line => line.cut_text(". ").1).map(set => copy set.cut_text(" = ").0)
    expect printed.sorted() == sets.map(set => set.map(at => rows[at].name).join(" + ")).sorted()
    expect certain_lines(run.stdout) == plain.in_every_set(sets).map(at => {
      "N{at} {amounts[at]}.00{if rows[at].is_with { " (as you said)" } else { "" }}"
    })
  })
}

test "with a long list, --with agrees with counting the others by total" (seed: u64)
    with scenarios {
  var rng = random.new(seed)
  amounts = plain.mixed_amounts(edit rng, [20 + rng.below(20), 64][rng.below(2)], 60)
  var positions = List.filled_by(amounts.size, at => Int(at))
  rng.shuffle(edit positions)
  required = positions.split_off(min(16 + rng.below(24), amounts.size - 1))
  required_total = required.sum(at => amounts[at])
  amount = max(amounts.sum(cents => max(cents, 0)) - rng.below(600), 1)
  fee = rng.below(3)
  (count, in_all) = plain.by_total(positions.map(at => amounts[at]), amount - required_total, fee)
  certain = (required + in_all.map(at => positions[at])).sorted()

  input = file_of_amounts(amounts.map(cents => money.format(cents)))
  said = required.map(at => "--with N{at}").join(" ")
  with_tool(() => {
    run = run_command("- {money.format(amount)} --fee 0.0{fee} {said}", input: input)
    expect run.exit_code == if count == 0 { 1 } else { 0 }
    if count == 0 { return }

    expect run.stdout.contains("\n{"{count}".with_commas()} set")
    expect certain_lines(run.stdout).map(line => copy line.cut(' ').0) == certain.map(at => "N{at}")
  })
}
