# Reviews

## January 2027, at 86181df
One narrow bug, in reading the file. The search gave no wrong set, count or certain invoice, and nothing panicked.

### Tried
- 6,132 drawn runs of the built program, against a separate counter: 0 to 64 invoices, with ties, zeros, credit notes, amounts and fees up to the limit, and mixes of all the options. All that finished agreed. 34 met a limit of 8 s, each with 57 invoices or more. None with forty or fewer took over a second.
- Labels that repeat, are blank, imitate a name or the `B ("A")` form, have line breaks, or are 200 KB long. Odd headings, dates, amounts, time limits and `--show` values.
- A byte-order mark, a file that's doubled, cut short or linked, the output piped back in, and a full disk.
- 64 invoices out of 1,000,000 rows (2.5 s), and `--all --label` with 1,352,078 sets, whose lines all differed.

### Bug: a split amount is read as its start if an unseen character follows it
    printf 'invoice,amount,load\nA,1250.00,Tulsa\nB,1,250.00\342\200\213\n' | tmp/main - 1,250

B's row looks like `B,1,250.00`, but ends in a zero-width space, as pasted text can.
- **Right answer:** refuse line 3 and exit with 2. By rule 5 of NOTES.md, a split amount below 100,000 is never read as the smaller one, and this is neither of the two exceptions in README.md. The same amount in quotes is refused.
- **What it did:** read B as 1.00, said that one set matches, called A certainly paid, and exited with 0. Either could be the paid one.

It's the same with U+202C there, and with `B,1,250.00 USD` or `B,1,250.` These all pass the letter of README.md's test, as the two cells don't read as an amount, but they break the rule that it's there for.

### Gaps, for the owner to decide
Each was tried. In the first four, an invoice that may be unpaid is called certainly paid, with no warning.
1. **Two stray quotes hide the rows between them.** Under `invoice,amount,load`, take the rows `A-1,640.00,Tulsa to Memphis`, `A-2,665.00,"` and `A-3,640.00,"`, where the quotes are ditto marks. That's valid CSV, in which A-3 is part of A-2's load. So for 640, A-1 is certain. Should a cell that holds what looks like a row be refused?
2. **The split amounts that README.md says aren't caught.** `B,125,000.00` under `invoice,amount,load` is read as 125.00, and `B,1,250.00` under `invoice,load,amount` as 250.00. Another invoice for the whole amount is then certain. The second is an everyday amount, in an ordinary order of columns. A decimal comma does it too: `B,12,50` under the first heading is read as 12.00.
3. **A spreadsheet's total is taken for an invoice.** With `A,100`, `B,200`, `Total,300` and `C,50`, a payment of 400 makes A and Total certain.
4. **A file that's cut short in its last amount is accepted.** With `A,1250.00`, and `B,1250.00` cut to `B,12`, A is certain for 1,250. Only the missing line end shows it, and good files may lack one too.
5. **Lookalike characters can defeat rule 7, in labels as in names.** The label `X ＋ Y`, with a full-width plus, is printed much like the set `X + Y`. `Tulsa` with a Cyrillic T looks just like `Tulsa`, and neither gets its name.
6. **The slow cases past forty invoices can come from ordinary loads.** Take 64 loads, where load i, from 1, is for 64,000 + (37 i³ mod 2,500) cents. `17,600 --fee 500` takes 19 s, and so does finding that nothing matches 20,000. A count by the cent takes 0.14 s. The worst run that was timed took 62 s, for 64 amounts of up to 50.00 and a fee of 10,485.76.
