// What the command says when its time runs out. test/time_limit.sh checks when that happens.
import server/scenarios { CommandResult, run_command }
import ../helpers { file_of_amounts }
import ../main { with_tool }

test "a search that runs out of time calls nothing certain" with scenarios {
  // Every set that matches has Big, but a search that stops early can't know that.
  input = file_of_amounts(List.filled_by(19, i => 1 << i)) + "Big,1000000\n"
  with_tool(() => {
    stopped = run_command("- 1000000 --fee 600000 --time-limit 0s", input: input)
    expect stopped.exit_code == 3
    expect stopped.stdout.starts_with("Time ran out.")
    expect stopped.stdout.ends_with("\nThere may be others, so no invoice is certainly paid.\n")

    finished = run_command("- 1000000 --fee 600000 --time-limit 1h", input: input)
    expect finished.exit_code == 0
    expect finished.stdout.ends_with("Certainly paid (in every set):\n  Big  1,000,000.00\n")
  })
}

test "with no time at all, 64 invoices give no set" with scenarios {
  input = file_of_amounts(List.filled_by(64, i => 300 + 37 * (i + 1).pow(3) % 3700))
  stdout = """
    Time ran out. Sets found so far for a payment of 60,000.50: 0.
    There may be others, so no invoice is certainly paid.

    """
  with_tool(() => {
    expect run_command("- 60,000.50 --time-limit 0s", input: input)
      == CommandResult { exit_code: 3, stdout }
  })
}

test "an invoice given by --with isn't certain if time runs out" with scenarios {
  input = file_of_amounts(List.filled_by(22, i => 1 << i))
  with_tool(() => {
    run = run_command("- 1000000 --fee 600000 --with N3 --time-limit 0s", input: input)
    expect run.exit_code == 3
    expect run.stdout.starts_with("Invoices considered: 22 of 22.\nTime ran out.")
    expect run.stdout.ends_with("\nThere may be others, so no invoice is certainly paid.\n")
  })
}
