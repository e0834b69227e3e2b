// Which files the command reads, and which it refuses.
import server/scenarios { CommandResult, run_command }
import ../main { refusal, with_tool }

test "a spreadsheet's export is read, with its credit note and its zero" with scenarios {
  input =
    "\u{feff}Amount, INVOICE \r\n\"$1,200.50\",A 1\r\n,\r\n\r\n-$80,CN-2\r\n0,Free\r\n700,B\r\n"
  stdout = """
    2 sets match a payment of 1,120.50.
    Sets shown: 0. To see every one, use --all with no time limit.
    Certainly paid (in every set):
      A 1   1,200.50
      CN-2    -80.00

    """
  with_tool(() => {
    expect run_command("- '$1,120.5' --show 0", input: input) == CommandResult { stdout }
  })
}

test "a bad file is refused" with scenarios {
  with_tool(() => {
    expect run_command("x 1") == refusal("\"x\": no such file or folder")
    expect run_command("- 1", input: [0xff])
      == refusal("the invoices have to be saved as UTF-8 text")
    expect run_command("- 1", input: "invoice,amount\nA,1\nA,2\n")
      == refusal("line 3: this invoice is already on line 2")
  })
}

test "a repeated name is reported ahead of its bad amount" with scenarios {
  input = "invoice,amount\nLoad 7,640.00\nB,665.00\nload  7\u{200b},1.500\n"
  with_tool(() => {
    expect run_command("- 640", input: input)
      == refusal("line 4: this invoice is already on line 2")
  })
}

test "two invoices whose names would be printed alike are refused" with scenarios {
  with_tool(() => {
    expect run_command("- 5", input: "invoice,amount\nA\tB,5\nA{each("\u{200e}", "\u{fffd}")}B,5\n")
      == refusal("line 3: this name would be printed like the one on line 2")
  })
}

test "names that would be printed alike are refused though they have labels" with scenarios {
  input = "invoice,amount,load\nA\tB,5,Tulsa\nA\u{fffd}B,6,Omaha\n"
  with_tool(() => {
    expect run_command("- 5 --label load", input: input)
      == refusal("line 3: this name would be printed like the one on line 2")
  })
}

test "an amount that may be split at a comma is refused" with scenarios {
  (input, payment, line) = each(
    ("invoice,amount,load\nA-108,1250.00,Tulsa\nA-109,1,250.00\n", "1,250", 3),
    ("Amount,Invoice,Load\n500.00,A-1,Tulsa\n-$99, 999,CN-7\n", "500", 3),
    ("invoice,amount,miles\nA-109,\"75\",\"320\"\n", "75", 2),
  )

  cures = "quote the whole amount, or write the small one with its cents"
  with_tool(() => {
    expect run_command("- {payment}", input: input)
      == refusal("line {line}: the amount may be split at a comma ({cures})")
  })
}

test "an unseen character doesn't let a split amount through" with scenarios {
  input = "invoice,amount,load\nA,1250.00,Tulsa\nB,1,250.00"
  with_tool(() => {
    pasted = run_command("- 1,250", input: "{input}{each("\u{200b}", "\u{202c}")}\n")
    expect pasted.exit_code == 2 and pasted == run_command("- 1,250", input: input)
  })
}

test "other numbers may follow an amount" with scenarios {
  input = "invoice,amount,miles\nA-1,850,320\nA-2,75.00,320\nA-3,100,000\nA-4,60,1200\nA-5,35,45\n"
  stdout = """
    1. A-1 + A-2 + A-3 + A-4 + A-5 = 1,120.00

    1 set matches a payment of 1,120.00.
    Certainly paid (in every set):
      A-1  850.00
      A-2   75.00
      A-3  100.00
      A-4   60.00
      A-5   35.00

    """
  with_tool(() => {
    expect run_command("- 1,120", input: input) == CommandResult { stdout }
  })
}

test "ditto marks that hide a row are refused" with scenarios {
  input = each(
    "invoice,payer,amount\nA-1,Acme,500.00\nA-2,\",665.00\nA-3,\",640.00\n",
    "payer,invoice,amount\nAcme,A-1,500.00\n\",A-2,665.00\n\",A-3,640.00\n",
    "invoice,amount,load\nA-1,640.00,Tulsa to Memphis\nA-2,665.00,\"\nA-3,640.00,\"\n",
  )

  with_tool(() => {
    expect run_command("- 640", input: input)
      == refusal("line 3: a stray quote or ditto mark may be hiding a row")
  })
}

test "other cells with line breaks, commas, quotes or unseen characters are read" with scenarios {
  input = """
    invoice,amount,load
    A-1,640.00,"Tulsa, OK,
    to Memphis, TN"
    A-2,665.00,\"\"\"\"
    A-3,100.00,"Omaha,"
    A-4,850,320\u{200b}

    """
  stdout = """
    1. A-1 + A-2 + A-3 + A-4 = 2,255.00

    1 set matches a payment of 2,255.00.
    Certainly paid (in every set):
      A-1  640.00
      A-2  665.00
      A-3  100.00
      A-4  850.00

    """
  with_tool(() => {
    expect run_command("- 2,255", input: input) == CommandResult { stdout }
  })
}

test "a spreadsheet's total is refused" with scenarios {
  name = each("Total", "Sub-Total:")
  with_tool(() => {
    expect run_command("- 400", input: "invoice,amount\nA,100\nB,200\n{name},300\nC,50\n")
      == refusal("\"{name}\" looks like a total (delete or rename the row, or use --without)")
  })
}

test "a total can be left out, and a name may have the word in it" with scenarios {
  input = "invoice,amount\nTotal 7,100\nB,200\nGrand Total,300\n"
  stdout = """
    1. Total 7 + B = 300.00

    Invoices considered: 2 of 3.
    1 set matches a payment of 300.00.
    Certainly paid (in every set):
      Total 7  100.00
      B        200.00

    """
  with_tool(() => {
    expect run_command("- 300 --without 'grand total'", input: input) == CommandResult { stdout }
  })
}
