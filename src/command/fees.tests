// The payment, --fee and --exact-fee.
import server/scenarios { CommandResult, run_command }
import ../helpers { file_of_amounts, quoted_cell }
import ../main { with_tool }
import ../money

test "equal amounts and a fee give alternatives" with scenarios {
  stdout = """
    1. A3 + A5 = 1,325.00, less a fee of 25.00
    2. A1 + A3 = 1,300.00
    3. A2 + A3 = 1,300.00

    3 sets match a payment of 1,300.00 with a fee of up to 25.00.
    Certainly paid (in every set):
      A3  1,000.00

    """
  with_tool(() => {
    expect run_command("open.csv 1300 --fee 25") == CommandResult { stdout }
  })
}

test "an exact fee rules out the sets with a smaller one" with scenarios {
  stdout = """
    1. A3 + A5 = 1,325.00, less a fee of 25.00

    1 set matches a payment of 1,300.00 with a fee of exactly 25.00.
    Certainly paid (in every set):
      A3  1,000.00
      A5    325.00

    """
  with_tool(() => {
    expect run_command("open.csv 1300 --exact-fee 25") == CommandResult { stdout }
    expect run_command("open.csv 1300 --exact-fee 0") == run_command("open.csv 1300")
  })
}

test "the largest payment can have the largest exact fee" with scenarios {
  most = "9,999,999,999.99"
  input = "invoice,amount\nA,\"{most}\"\nB,\"{most}\"\n"
  with_tool(() => {
    expect run_command("- {most} --exact-fee {most}", input: input).stdout.lines()[0]
      == "1. A + B = 19,999,999,999.98, less a fee of {most}"
  })
}

test "a fee that overflows the search's window still gives the exact count" with scenarios {
  amounts = [
    356579, 163926, 217975, 391992, 371852, 307893, 45207, 274120, 160575, 370249, 57186, 112235,
    89352, 224926, 275927, 159275, 229626, 315087, 83463, 330910, 160721, 36875, 143628, 243988,
    176529, 125460, 234177, 113678, 67712, 102754, 353971, 353722, 263222, 96426, 99332, 30930,
    32785, 139815, 142974, 116956,
  ]

  input = file_of_amounts(amounts.map(cents => quoted_cell(money.format(cents))))
  stdout = """
    417,516,931,424 sets match a payment of 40,000.00 with a fee of up to 20,000.00.
    Sets shown: 0. To see every one, use --all with no time limit.
    No invoice is in every set, so none is certainly paid.

    """
  with_tool(() => {
    expect run_command("- 40,000 --fee 20,000 --show 0", input: input) == CommandResult { stdout }
  })
}

test "a bad payment or fee is refused" with scenarios {
  with_tool(() => {
    for arguments in ["", "0", "-5", "1.005", "5 --fee=-1", "5 --fee 2%", "5 --show=-1"] {
      run = run_command("open.csv {arguments}")
      expect run.exit_code == 2 and run.stdout.is_empty()
    }
  })
}

test "an exact fee is refused if it's negative, or comes with --fee" with scenarios {
  (options, message) = each(
    ("--exact-fee=-1", "can't be negative"),
    ("--fee 25 --exact-fee 25", "give --fee or --exact-fee, but not both"),
    ("--exact-fee 0 --fee 0", "give --fee or --exact-fee, but not both"),
  )

  with_tool(() => {
    run = run_command("open.csv 1300 {options}")
    expect run.exit_code == 2 and run.stdout.is_empty() and run.stderr.contains(message)
  })
}
