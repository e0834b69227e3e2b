// These tests run the real main on a simulated machine, and check the sets, the count and the
// certain invoices. Those in src/command/ run it in the same way, with a file for each subject.
import server/scenarios { CommandResult, run_command, start_command }
import ./helpers { certain_lines, file_of, file_of_amounts }
import ./plain

type Small = Int where -2 <= it <= 9
type SmallPayment = Int where 1 <= it <= 20
type SmallFee = Int where 0 <= it <= 3

const open_invoices = "invoice,amount\nA1,300\nA2,300\nA3,\"1,000\"\nA4,75.50\nA5,325\n"

// Runs a scene in which the command is installed, and open.csv has those invoices.
pub fn with_tool(scene: fn()) {
  scenarios.run(main, autostart: false, files: [("open.csv", open_invoices)], scene)
}

pub fn refusal(message: Str) -> CommandResult {
  CommandResult { exit_code: 2, stderr: "which-paid: {message}\n" }
}

test "if one set matches, all of its invoices are paid" with scenarios {
  stdout = """
    1. A3 + A4 = 1,075.50

    1 set matches a payment of 1,075.50.
    Certainly paid (in every set):
      A3  1,000.00
      A4     75.50

    """
  with_tool(() => {
    expect run_command("open.csv 1,075.50") == CommandResult { stdout }
  })
}

test "a set that isn't shown still keeps an invoice from being certain" with scenarios {
  stdout = """
    1. A1 = 300.00

    2 sets match a payment of 300.00.
    Sets shown: 1. To see every one, use --all with no time limit.
    No invoice is in every set, so none is certainly paid.

    """
  with_tool(() => {
    expect run_command("open.csv 300 --show 1") == CommandResult { stdout }
    expect run_command("open.csv 300 --show 0").stdout.starts_with("2 sets match")
  })
}

test "if no set matches, nothing is called paid" with scenarios {
  stdout = "No set of invoices matches a payment of 300.01.\n"
  with_tool(() => {
    expect run_command("open.csv 300.01") == CommandResult { exit_code: 1, stdout }
    expect run_command("- 300.01", input: "invoice,amount\n")
      == CommandResult { exit_code: 1, stdout }
  })
}

test "what's printed agrees with trying every set" (
  drawn: List<Small>,
  amount: SmallPayment,
  fee: SmallFee,
) with scenarios {
  amounts = drawn.first_items(8).map(it => Int(it))
  sets = plain.matching_sets(amounts, amount, fee)
  expected_sets = plain.in_printed_order(amounts, sets).map(set => {
    total = set.sum(at => amounts[at])
    note = if total > amount { ", less a fee of {total - amount}.00" } else { "" }
    "{set.map(at => "N{at}").join(" + ")} = {total}.00{note}"
  })

  input = file_of_amounts(amounts)
  with_tool(() => {
    run = run_command("- {amount} --fee {fee} --all", input: input)
    expect run.exit_code == if sets.is_empty() { 1 } else { 0 }

    lines = run.stdout.lines()
    printed_sets = lines.filter_map(line => line.cut_text(". ").1).map(set => copy set)
    expect printed_sets == expected_sets
    expect sets.is_empty() or lines[sets.size + 1].starts_with("{sets.size} set")
    expect certain_lines(run.stdout) == plain.in_every_set(sets).map(at => "N{at} {amounts[at]}.00")
  })
}

test "a long listing has every set once, in order and numbered" with scenarios {
  // With fewer than 16 invoices, the batches are printed without threads.
  amounts = List.filled_by(each(15, 16), i => 1 + i * i % 23)
  (amount, fee) = (30, each(0, 1))
  sets = plain.in_printed_order(amounts, plain.matching_sets(amounts, amount, fee))

  // Long names make short batches.
  names = List.filled_by(amounts.size, at => "N{at}".pad_end(1200, '.'))
  input = file_of(List.filled_by(amounts.size, at => "{names[at]},{amounts[at]}"))
  with_tool(() => {
    wanted = each(sets.size - 7, sets.size + 7)
    lines = run_command("- {amount} --fee {fee} --show {wanted}", input: input).stdout.lines()
    shown = sets.first_items(wanted)
    for index, set in shown {
      expect lines[index].starts_with("{index + 1}. {set.map(at => names[at]).join(" + ")} = ")
    }

    expect lines[shown.size].is_empty() and lines[shown.size + 1].starts_with("{sets.size} sets")
  })
}

test "more than a million sets are counted though none is shown" with scenarios {
  input = file_of_amounts(List.filled(23, "100.00"))
  stdout = """
    1,352,078 sets match a payment of 1,100.00.
    Sets shown: 0. To see every one, use --all with no time limit.
    No invoice is in every set, so none is certainly paid.

    """
  with_tool(() => {
    expect run_command("- 1,100 --show 0", input: input) == CommandResult { stdout }
  })
}

test "a reader that goes away ends the tool with 141" with scenarios {
  with_tool(() => {
    process = start_command("open.csv 300")
    process.close_output()
    expect process.wait_for_exit(1m) == 141
  })
}
