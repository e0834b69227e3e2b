// Showing invoices by another column, with --label.
import random
import server/scenarios { CommandResult, run_command }
import ../helpers { file_of, unpadded }
import ../main { refusal, with_tool }
import ../plain

const loads = """
  invoice,amount,load
  A-101,"1,850.00",Tulsa to Memphis
  A-102,640.00,Memphis to Little Rock
  A-103,"2,312.75",Little Rock to Denver
  A-105,665.00,Denver to Cheyenne

  """

test "--label shows a column in place of the names, in the sets and the summary" with scenarios {
  stdout = """
    1. Tulsa to Memphis + Little Rock to Denver = 4,162.75

    1 set matches a payment of 4,162.75.
    Certainly paid (in every set):
      Tulsa to Memphis       1,850.00
      Little Rock to Denver  2,312.75

    """
  with_tool(() => {
    expect run_command("- 4,162.75 --label load", input: loads) == CommandResult { stdout }
    expect run_command("--help").stdout.contains("--label COLUMN")
  })
}

test "the summary has labels though no set is shown" with scenarios {
  stdout = """
    2 sets match a payment of 4,802.75 with a fee of up to 25.00.
    Sets shown: 0. To see every one, use --all with no time limit.
    Certainly paid (in every set):
      Tulsa to Memphis       1,850.00
      Little Rock to Denver  2,312.75

    """
  with_tool(() => {
    expect run_command("- 4,802.75 --fee 25 --label load --show 0", input: loads)
      == CommandResult { stdout }
  })
}

test "an invoice with a blank label is shown by its name" with scenarios {
  input = """
    invoice, Load No ,amount
    A-101,  L-88213 ,"1,850.00"
    A-102,,640.00
    A-103,L-7,"2,312.75"
    A-104,L-90114,700.00
    CN-1, ,-75.00

    """
  stdout = """
    1. L-88213 + A-102 + L-7 + CN-1 = 4,727.75

    1 set matches a payment of 4,727.75.
    Certainly paid (in every set):
      L-88213  1,850.00
      A-102      640.00
      L-7      2,312.75
      CN-1       -75.00

    """
  with_tool(() => {
    expect run_command("- 4,727.75 --label 'LOAD no'", input: input) == CommandResult { stdout }
  })
}

test "a label is only text, even if it's a date" with scenarios {
  input = """
    invoice,date,amount
    A-101,11/02/2026,"1,850.00"
    A-102,Nov 9,640.00
    A-103,2026-11-30,"2,312.75"

    """
  stdout = """
    1. 11/02/2026 + Nov 9 = 2,490.00

    1 set matches a payment of 2,490.00.
    Certainly paid (in every set):
      11/02/2026  1,850.00
      Nov 9         640.00

    """
  with_tool(() => {
    expect run_command("- 2,490 --label date", input: input) == CommandResult { stdout }
  })
}

test "a label is printed as a name would be, and --label invoice changes nothing" with scenarios {
  cell = each("A + B", "\"53\"\" van\"", "\"A\n\u{1b}B\"", "A\u{200e}1")
  named = "invoice,amount\n{cell},1\nC,2\n"
  with_tool(() => {
    by_name = run_command("- 3", input: named)
    expect by_name.exit_code == 0
    expect run_command("- 3 --label invoice", input: named) == by_name
    expect run_command("- 3 --label load", input: "invoice,load,amount\nN1,{cell},1\nN2,C,2\n")
      == by_name
  })
}

test "invoices that have the same label are told apart by their names" with scenarios {
  input = loads + "A-104,640.00,Memphis to Little Rock\n"
  both = """
    1. Tulsa to Memphis + Memphis to Little Rock ("A-104") = 2,490.00
    2. Tulsa to Memphis + Memphis to Little Rock ("A-102") = 2,490.00

    2 sets match a payment of 2,490.00.
    Certainly paid (in every set):
      Tulsa to Memphis  1,850.00

    """
  one_left_out = """
    1. Tulsa to Memphis + Memphis to Little Rock ("A-104") = 2,490.00

    Invoices considered: 4 of 5.
    1 set matches a payment of 2,490.00.
    Certainly paid (in every set):
      Tulsa to Memphis                  1,850.00
      Memphis to Little Rock ("A-104")    640.00

    """
  with_tool(() => {
    expect run_command("- 2,490 --label load", input: input) == CommandResult { stdout: both }
    expect run_command("- 2,490 --label load --without A-102", input: input)
      == CommandResult { stdout: one_left_out }
  })
}

test "a label gets its name if a left-out one differs only in case and spacing" with scenarios {
  input = """
    invoice,amount,load
    A-101,"1,850.00",Tulsa to Memphis
    A-102,640.00,memphis to  Little Rock
    A-104,640.00,Memphis to Little Rock

    """
  stdout = """
    1. Tulsa to Memphis + Memphis to Little Rock ("A-104") = 2,490.00

    Invoices considered: 2 of 3.
    1 set matches a payment of 2,490.00.
    Certainly paid (in every set):
      Tulsa to Memphis                  1,850.00
      Memphis to Little Rock ("A-104")    640.00

    """
  with_tool(() => {
    expect run_command("- 2,490 --label load --without A-102", input: input)
      == CommandResult { stdout }
  })
}

test "--label works with the other options, which still take names" with scenarios {
  input = """
    invoice,date,payer,amount,load
    A-101,2026-11-02,Acme Freight,"1,850.00",Tulsa to Memphis
    A-102,2026-11-09,Acme Freight,665.00,Memphis to Little Rock
    A-103,2026-11-30,Acme Freight,"2,312.75",Little Rock to Denver
    A-104,2026-11-12,Bell Logistics,665.00,Omaha to Tulsa
    A-105,2026-11-20,Acme Freight,665.00,Denver to Cheyenne
    A-106,2026-12-01,Acme Freight,665.00,Cheyenne to Omaha

    """
  stdout = """
    1. Tulsa to Memphis + Little Rock to Denver + Denver to Cheyenne = 4,827.75, less a fee of 25.00

    Invoices considered: 3 of 6.
    1 set matches a payment of 4,802.75 with a fee of exactly 25.00.
    Certainly paid (in every set):
      Tulsa to Memphis       1,850.00
      Little Rock to Denver  2,312.75  (as you said)
      Denver to Cheyenne       665.00

    """
  said = "--payer 'acme freight' --through 2026-11-30 --exact-fee 25"
  with_tool(() => {
    expect run_command("- 4,802.75 {said} --label load --without A-102 --with a-103", input: input)
      == CommandResult { stdout }

    option = each("--with", "--without")
    expect run_command("- 4,162.75 --label load {option} 'Tulsa to Memphis'", input: loads)
      == refusal("no such invoice: Tulsa to Memphis")
  })
}

test "the label's column has to be there just once" with scenarios {
  repeated = """
    invoice,load,amount,Load
    A-101,L-1,"1,850.00",Tulsa to Memphis
    A-102,L-2,640.00,Memphis to Little Rock

    """
  (column, input) = each(("route", loads), ("load", repeated), ("amount", "invoice,amount,amount"))
  with_tool(() => {
    expect run_command("- 640 --label {column}", input: input)
      == refusal("line 1: expected the heading to have the column {column} just once")
  })
}

test "whatever the labels, only what the invoices are called changes" (seed: u64) with scenarios {
  var rng = random.new(seed)
  amounts = plain.mixed_amounts(edit rng, [2 + rng.below(8), 16][rng.below(2)], 9)
  labels = amounts.map(_ => if rng.below(4) == 0 { "" } else { "Load {rng.below(amounts.size)}" })
  rows = List.filled_by(amounts.size, at => "<{at}>,{amounts[at]},{labels[at]}")
  input = file_of(rows, "invoice,amount,load")

  var command = "- {max(amounts.sum(dollars => max(dollars, 0)) - rng.below(12), 1)}"
  for option in ["--fee 2", "--with '<0>'", "--without '<1>'", "--all"] {
    if rng.below(2) == 0 { command.add(" {option}") }
  }

  with_tool(() => {
    by_name = run_command(command, input: input)
    var expected = copy by_name.stdout
    for at, label in labels {
      if label.is_empty() { continue }
      is_shared = labels.count(other => other == label) > 1
      expected = expected.replace("<{at}>", if is_shared { "{label} (\"<{at}>\")" } else { label })
    }

    by_label = run_command("{command} --label load", input: input)
    expect by_name.exit_code <= 1 and by_label.exit_code == by_name.exit_code
    expect by_label.stdout.lines().map(unpadded) == expected.lines().map(unpadded)
  })
}
