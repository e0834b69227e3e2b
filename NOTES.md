# Notes

## Open questions about the spec
- **Is it right to refuse two names that would be printed alike?** Every control character is printed as U+FFFD, so a name with a tab in it can print like one with a direction mark in the same place. Rule 7 forbids that, and such names are to be printed as they were, so we refuse the file. We could print each character's code instead.
- **Should a character that only looks like a plus sign get quotes too?** Only `+` and `"` do, as was asked. A name with a full-width plus (U+FF0B) between spaces is printed bare, and could be misread as two.

## Rules that must always hold
1. Every set that I'm shown adds up, in whole cents, to my payment plus no more than the fee that I allowed.
2. No invoice is counted twice in a set.
3. No matching set is missed or counted twice, however many invoices or totals are equal.
4. I'm told that an invoice is certainly paid only if the search finished, some set matches, and the invoice is in every set that does, including those that weren't printed.
5. An amount that I wrote is never rounded or guessed at. It's read exactly, or refused. A row whose amount could be the start of a split one below 100,000 is refused, and never read as the smaller amount. README.md says which split amounts aren't caught.
6. With `--all` and no time limit, every matching set is printed.
7. I can tell from a set's line exactly which invoices it has.

## Other rules
- An amount may have a `$`, commas between thousands, and one or two decimal places. Anything else, such as 1.500 or 12,50, is refused.
- An invoice may be for zero, or be negative, as a credit note is. The payment has to be more than zero, and the fee can't be negative.
- The fee is kept back from the payment, and never added, so a set that comes to less than the payment never matches. It's one amount for the whole payment, and not one for each invoice.
- More than 64 invoices are refused, since a set is one 64-bit word. So is an amount of ten billion or more, since a total shares a word with its set while a table is sorted.
- It has to be quick at forty invoices. Past that, the slow cases in README.md may stay.
- It may depart from the spec's method for speed, so long as no half's full list is stored.
- The file has to be UTF-8. Its headings may be in any case and order. Other columns, empty rows and spaces around a cell are ignored. Any other row has to have as many cells as the heading, which has to have `invoice` and `amount` just once.
- A row with no invoice name, a bad amount or a name that's already been used stops the run. Names count as the same if they differ only in case, in the kind or number of spaces between words, or in characters that can't be seen. A name with nothing to see in it is no name.
- A row's width, a missing or repeated name, a bad amount and the limit of 64 are all reported ahead of an amount that may be split.
- Sets are printed in the order that they're found, which says nothing about how likely they are. Within a set, invoices are in the file's order.
- The time limit starts once the file has been read, and doesn't end a wait for a slow reader of the output.
- The time limit also cuts the listing short, though sets that were already found are still printed, which can be a few megabytes. If the search still finishes, its count and its certain invoices stand.
- Control characters in a name are printed as U+FFFD. If two names would then count as the same, the file is refused.
