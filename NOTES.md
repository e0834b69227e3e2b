# Notes

## Open questions about the spec
- **Which way does the fee go?** The spec says "within the allowed fee". We take a fee to be kept back from the payment, so a set matches if its total is from the payment up to the payment plus the fee. A set that comes to less than the payment never matches. If payers may also add a fee, more sets would match, and fewer invoices would be certain.
- **How much input must it take?** The spec speaks of forty invoices and gives no limit. We refuse more than 64, since a set is one 64-bit word and the work doubles with every two invoices. We refuse an amount of ten billion or more, since a total shares a word with its set while a table is sorted.
- **How closely must it follow the method?** It keeps four sorted tables, two heaps and a rising and a falling stream, and never stores a half's full list. For speed, a heap gives a band of totals at a time, and not one. When it only counts, it doesn't sort within a band, its groups are unequal (17, 17 and about 11 each, of 56), and one table is mostly kept as a count for each cent. Larger tables would be faster still, but we took "small tables" to rule those out.
- **Should a row that could be a split amount be refused?** Under the heading `invoice,amount,load`, the row `A-109,1,250.00` is valid CSV for an amount of 1.00 and a load of "250.00", and that's how we read it. Someone who left out both the quotes and the load meant 1,250.00, and gets a wrong answer with no warning. We could refuse such a row, but that would also refuse `A-109,850,320`, where 320 is the miles.
- **May a name have " + " in it?** We print it as it is, so an invoice named "A + B" looks like the set of A and B. The count and the certain invoices are still right. We could put such a name in quotes.
- **Does it have to be quick well past forty invoices?** README.md lists the runs that take minutes at 64. Counting before listing would cure the one where nothing matches, but the first sets would then wait for the count.

## Rules that must always hold
1. Every set that I'm shown adds up, in whole cents, to my payment plus no more than the fee that I allowed.
2. No invoice is counted twice in a set.
3. No matching set is missed or counted twice, however many invoices or totals are equal.
4. I'm told that an invoice is certainly paid only if the search finished, some set matches, and the invoice is in every set that does, including those that weren't printed.
5. An amount that I wrote is never rounded or guessed at. It's read exactly, or refused.

## Other rules
- An amount may have a `$`, commas between thousands, and one or two decimal places. Anything else, such as 1.500 or 12,50, is refused.
- An invoice may be for zero, or be negative, as a credit note is. The payment has to be more than zero, and the fee can't be negative.
- The fee is one amount for the whole payment, and not one for each invoice.
- The file has to be UTF-8. Its headings may be in any case and order. Other columns, empty rows and spaces around a cell are ignored. Any other row has to have as many cells as the heading, which has to have `invoice` and `amount` just once.
- A row with no invoice name, a bad amount or a name that's already been used stops the run. Names count as the same if they differ only in case, in the kind or number of spaces between words, or in characters that can't be seen. A name with nothing to see in it is no name.
- Sets are printed in the order that they're found, which says nothing about how likely they are. Within a set, invoices are in the file's order.
- The time limit starts once the file has been read, and doesn't end a wait for a slow reader of the output.
- The time limit also cuts the listing short, though sets that were already found are still printed, which can be a few megabytes. If the search still finishes, its count and its certain invoices stand.
- Control characters in a name are printed as U+FFFD.
