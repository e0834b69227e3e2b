# Reviews

## January 2027, at 86181df
One narrow bug, in reading the file. The search gave no wrong set, count or certain invoice, and nothing panicked.

### Tried
- 6,132 drawn runs of the built program, against a separate counter: 0 to 64 invoices, with ties, zeros, credit notes, amounts and fees up to the limit, and mixes of all the options. All that finished agreed. 34 met a limit of 8 s, each with 57 invoices or more. None with forty or fewer took over a second.
- Labels that repeat, are blank, imitate a name or the `B ("A")` form, have line breaks, or are 200 KB long. Odd headings, dates, amounts, time limits and `--show` values.
- A byte-order mark, a file that's doubled, cut short or linked, the output piped back in, and a full disk.
- 64 invoices out of 1,000,000 rows (2.5 s), and `--all --label` with 1,352,078 sets, whose lines all differed.

### Bug: a split amount is read as its start if an unseen character follows it
    printf 'invoice,amount,load\nA,1250.00,Tulsa\nB,1,250.00\342\200\213\n' | tmp/main - 1,250

B's row looks like `B,1,250.00`, but ends in a zero-width space, as pasted text can.
- **Right answer:** refuse line 3 and exit with 2. By rule 5 of NOTES.md, a split amount below 100,000 is never read as the smaller one, and this is neither of the two exceptions in README.md. The same amount in quotes is refused.
- **What it did:** read B as 1.00, said that one set matches, called A certainly paid, and exited with 0. Either could be the paid one.

It's the same with U+202C there, and with `B,1,250.00 USD` or `B,1,250.` These all pass the letter of README.md's test, as the two cells don't read as an amount, but they break the rule that it's there for.

### Gaps, for the owner to decide
Each was tried. In the first four, an invoice that may be unpaid is called certainly paid, with no warning.
1. **Two stray quotes hide the rows between them.** Under `invoice,amount,load`, take the rows `A-1,640.00,Tulsa to Memphis`, `A-2,665.00,"` and `A-3,640.00,"`, where the quotes are ditto marks. That's valid CSV, in which A-3 is part of A-2's load. So for 640, A-1 is certain. Should a cell that holds what looks like a row be refused?
2. **The split amounts that README.md says aren't caught.** `B,125,000.00` under `invoice,amount,load` is read as 125.00, and `B,1,250.00` under `invoice,load,amount` as 250.00. Another invoice for the whole amount is then certain. The second is an everyday amount, in an ordinary order of columns. A decimal comma does it too: `B,12,50` under the first heading is read as 12.00.
3. **A spreadsheet's total is taken for an invoice.** With `A,100`, `B,200`, `Total,300` and `C,50`, a payment of 400 makes A and Total certain.
4. **A file that's cut short in its last amount is accepted.** With `A,1250.00`, and `B,1250.00` cut to `B,12`, A is certain for 1,250. Only the missing line end shows it, and good files may lack one too.
5. **Lookalike characters can defeat rule 7, in labels as in names.** The label `X ＋ Y`, with a full-width plus, is printed much like the set `X + Y`. `Tulsa` with a Cyrillic T looks just like `Tulsa`, and neither gets its name.
6. **The slow cases past forty invoices can come from ordinary loads.** Take 64 loads, where load i, from 1, is for 64,000 + (37 i³ mod 2,500) cents. `17,600 --fee 500` takes 19 s, and so does finding that nothing matches 20,000. A count by the cent takes 0.14 s. The worst run that was timed took 62 s, for 64 amounts of up to 50.00 and a fee of 10,485.76.

## January 2027, at b80c581
A second look at the same code, where the review above didn't go. One new bug, which makes a run late but not wrong. The bug above is still open.

### Tried
- 4,000 drawn runs of 14 to 64 invoices, against a separate counter, with each printed line added up again. They had listings of up to 20,000 sets that stop partway, listings cut short by limits of 0 to 10 ms, long labels, one to four cores, and totals and fees at the edge of what a tally takes. The 3,544 that finished agreed. The rest ran out of time, and called nothing certain. None panicked or listed a set twice.
- Time limits of 50 ms to 70 s, in long searches and tallies.
- 6,000 files built from known cells, with quotes, commas, line breaks and NULs in them. No row was lost, and a repeated row was refused with the right line numbers. Lone CRs and bare quotes are refused.
- Cells of 3 MB, 16,384 columns, a million empty rows, and 30,000 `--without`s. None took a second.
- Repeated, misspelled and non-UTF-8 options, closed and non-blocking pipes, a stalled reader, and a huge `--all` into `head` or onto a full disk.

### Bug: a time limit can be many seconds late
    awk 'BEGIN { print "invoice,amount"; for (i = 1; i <= 64; i++) print "L" i "," (i <= 32 ? 9000 : 300 + i^3 * 37 % 370000 / 100) }' > tmp/late.csv
    time tmp/main tmp/late.csv 27,000 --fee 11,000 --time-limit 20s

That's 32 loads at one flat rate, then 32 of 300.00 to 4,000.00, with a fee too large for a tally.
- **Right answer:** give up by 21 s. README.md says that a time limit ends the run on time, and at 64 invoices can be "most of a second late". The output had no slow reader.
- **What it did:** gave up after 28.3 s, on an idle machine. A limit of 25 s took 28.5 s, and one of 40 s took 44.7 s, while 30 s and 35 s were on time. The whole search takes 45 s. What it printed was right.

Which limits are late depends on the machine's speed, so try several. It happens with a flat rate of 4,000.00 too. The worst seen was 53.9 s for a limit of 40 s, on such a file, while two other runs were going.

### Gaps, for the owner to decide
Each was tried. In the first four, an invoice that may be unpaid is called certainly paid, with no warning.
1. **A payer that's typed two ways is two payers.** Under `invoice,amount,payer`, take `A,640.00,J.B. Hunt` and `B,640.00,J. B. Hunt`. For 640 with `--payer "J.B. Hunt"`, B is left out and A is certain, though README.md says that spacing doesn't matter (NOTES.md is more exact). It's the same for `O'Neil` with a straight and a curly apostrophe, and for a payer of `?`. The only sign is "Invoices considered: 1 of 2." Should it name the payers that it left out?
2. **A comma in a load can make up a payer.** Under `invoice,amount,load,payer`, take `A,640.00,Omaha,Acme` and `B,640.00,Tulsa, OK`, which lacks both its quotes and its payer. B's payer is read as OK, so for 640 with `--payer acme`, A is certain. It's the same slip as a split amount.
3. **A payment with a `$` can lose its first digit.** In `tmp/main example.csv $4665.00`, the shell drops `$4`, and A-105 is certain for 665.00. The program can't see that, and does print the payment that it got. But NOTES.md allows a `$`, and nothing says to quote it.
4. **An invoice that's listed twice, with two kinds of hyphen, is counted twice.** With `A-101,640`, and the same row with a non-breaking hyphen (U+2011), 1,280 gives `A-101 + A‑101`, and both are certain. So lookalike characters can defeat rule 2, as well as rule 7.
5. **A label can be another invoice's name.** Under `invoice,amount,load`, take `101,640,102` and `102,640,103`. `--label load` shows invoice 101 as 102, but `--with 102` then picks the other, and prints `103  640.00  (as you said)`. That's as the ticket asks, but is easy to get wrong if loads and invoices are both plain numbers.
6. **A repeated `--fee`, `--through` or `--label` silently takes the last value.** With example.csv and 4,802.75, `--fee 25 --fee 0` finds two sets, and not three. The summary shows which fee was used, but not which date.
