# Notes

## Open questions about the spec
- Should a time limit cut short the reading of a file? The ticket asks for it to be on time "on any input", but also for every other answer to stay, and a file that's half checked can't be refused. So a file is always read and checked in full, and its names made ready to print. Rule 11 fails only if that outlasts the limit by a second, which takes about a million rows or 40 MB of names.

## Rules that must always hold
1. Every set that I'm shown adds up, in whole cents, to my payment plus no more than the fee that I allowed, or plus just the fee that I said was exact.
2. No invoice is counted twice in a set.
3. The sets that match are just those that fit the payment and all that I said. None is missed or counted twice, however many invoices or totals are equal.
4. I'm told that an invoice is certainly paid only if the search finished, some set matches, and the invoice is in every set that does, including those that weren't printed.
5. An amount that I wrote is never rounded or guessed at. It's read exactly, or refused. A row whose amount and next cell look like one amount below 100,000, split at its comma, is refused, and never read as the smaller amount. README.md says which split amounts aren't caught.
6. With `--all` and no time limit, every matching set is printed.
7. I can tell from a set's line exactly which invoices it has.
8. An invoice is left out only if something that I said rules it out, and never over its payer's case, spacing or punctuation.
9. A label never changes which sets match, or which invoices are certainly paid.
10. A file that's refused never gets a set printed or an invoice called certain.
11. A time limit ends the run within a second, and never early.

## Other rules
- An amount may have a `$`, commas between thousands, and one or two decimal places. Anything else, such as 1.500 or 12,50, is refused.
- An invoice may be for zero, or be negative, as a credit note is. The payment has to be more than zero, and the fee can't be negative.
- The fee is kept back from the payment, and never added, so a set that comes to less than the payment never matches. It's one amount for the whole payment, and not one for each invoice.
- More than 64 considered invoices are refused, since a set is one 64-bit word. So is an amount of ten billion or more, since a total shares a word with its set while a table is sorted.
- It has to be quick at forty invoices. Past that, the slow cases in README.md may stay.
- It may depart from the spec's method for speed, so long as no half's full list is stored.
- The file has to be UTF-8. Its headings may be in any case and order. Other columns, empty rows and spaces around a cell are ignored. Any other row has to have as many cells as the heading, which has to have `invoice` and `amount` just once.
- A row with no invoice name, a bad amount or a name that's already been used stops the run. Names count as the same if they differ only in case, in the kind or number of spaces between words, or in characters that can't be seen. A name with nothing to see in it is no name.
- A row's width, a missing or repeated name and a bad amount are all reported ahead of an amount that may be split. The last of a row's faults to be reported are a bad date, and then a cell that may be hiding a row. The heading is refused for such a cell too.
- With none of `--payer`, `--through`, `--without` and `--with`, the limit of 64 is reported at the 65th invoice, ahead of its amount being split. With any of them, the whole file is checked first, then the names that I gave, and then the limit. An invoice that looks like a total is reported only if nothing else is refused, and just the first of them is named.
- A date or a label with nothing to see in it is blank. A blank isn't a payer, so `--payer ""` and `--payer "?"` are refused as no such payer.
- In a payer, an accent or a vowel sign is part of its letter, however it's typed, so `José` isn't `Jose`. Numerals such as Ⅳ count as digits, and the Turkish İ and ı as i.
- A payer that I name may be on any row, even one that another option leaves out.
- `--fee` and `--exact-fee` are refused together even if they're 0.
- Sets are printed in the order that they're found, which says nothing about how likely they are. Within a set, invoices are in the file's order.
- The time limit cuts the listing short, though sets that were already found are still printed, which can be a few megabytes. If the search still finishes, its count and its certain invoices stand.
- Control characters in a name are printed as U+FFFD. If two names would then count as the same, the file is refused.
- Labels count as the same just when names would, including once they're printed. An invoice with a blank label counts as having its name for one, but is always shown by that name alone.
- A missing or repeated `--label` column is reported after a fault in the `invoice` column, and ahead of one in any other.
