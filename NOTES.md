# Notes

## Rules that must always hold
1. Every set that I'm shown adds up, in whole cents, to my payment plus no more than the fee that I allowed, or plus just the fee that I said was exact.
2. No invoice is counted twice in a set.
3. The sets that match are just those that fit the payment and all that I said. None is missed or counted twice, however many invoices or totals are equal.
4. I'm told that an invoice is certainly paid only if the search finished, some set matches, and the invoice is in every set that does, including those that weren't printed.
5. An amount that I wrote is never rounded or guessed at. It's read exactly, or refused. A row whose amount and next cell look like one amount below 100,000, split at its comma, is refused, and never read as the smaller amount. README.md says which split amounts aren't caught.
6. With `--all` and no time limit, every matching set is printed.
7. I can tell from a set's line exactly which invoices it has.
8. An invoice is left out only if something that I said rules it out, and never over its payer's case, spacing or punctuation.
9. A label never changes which sets match, or which invoices are certainly paid.
10. A file that's refused never gets a set printed or an invoice called certain.
11. A time limit ends the run within a second, and never early. But a file is always read and checked in full, and its names made ready to print, even if that outlasts the limit.

## Other rules
- The payment has to be more than zero, and the fee can't be negative.
- The fee is one amount for the whole payment, and is never added to it, so a set that comes to less than the payment never matches. `--fee` and `--exact-fee` are refused together even if they're 0.
- The file's headings may be in any case and order. Other columns, empty rows and spaces around a cell are ignored. Any other row has to have as many cells as the heading, which has to have each column that's used just once.
- Control characters in a name are printed as U+FFFD. The file's names are compared with each other just as a name that I type is, both as they're written and as they're printed, and the file is refused if two count as the same. Labels count as the same just when names would.
- A name, a date or a label with nothing to see in it is blank. An invoice with a blank label counts as having its name for one, but is always shown by that name alone.
- In a payer, an accent or a vowel sign is part of its letter, however it's typed, so `José` isn't `Jose`. Numerals such as Ⅳ count as digits, and the Turkish İ and ı as i.
- A payer that I name may be on any row, even one that another option leaves out. A blank isn't a payer, so `--payer ""` and `--payer "?"` are refused as no such payer.
- Only the first fault is reported, in this order:
  1. The command line, and then a file that can't be read or isn't UTF-8.
  2. The heading: a missing or repeated `invoice`, `--label`, `amount`, `payer` or `date` column, and then a cell that may be hiding a row.
  3. Each row in turn: its quotes and its width, a blank or repeated name, a bad amount, being the 65th invoice, an amount that may be split, a name that would be printed like an earlier one, a bad date, and a cell that may be hiding a row. The 65th invoice is a fault only with none of `--payer`, `--through`, `--without` and `--with`.
  4. A payer that isn't in the file, a `--without` and then a `--with` invoice that isn't, and a `--with` invoice that's left out.
  5. More than 64 considered invoices, and lastly the first of them that looks like a total.
- Sets are printed in the order that they're found, which says nothing about how likely they are.
- The time limit cuts the listing short, though sets that were already found are still printed, which can be a few megabytes. If the search still finishes, its count and its certain invoices stand.
- It has to be quick at forty invoices. It may depart from the spec's method for speed, so long as no half's full list is stored.
