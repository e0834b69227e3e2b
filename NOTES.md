# Notes

## Open questions about the spec
- **Which way does the fee go?** The spec says "within the allowed fee". We take a fee to be kept back from the payment, so a set matches if its total is from the payment up to the payment plus the fee. A set that comes to less than the payment never matches. If payers may also add a fee, more sets would match, and fewer invoices would be certain.
- **How much input must it take?** The spec speaks of forty invoices and gives no limit. We refuse more than 64, since a set is one 64-bit word and the work doubles with every two invoices. We refuse an amount of ten billion or more, since a total shares a word with its place in the heap.

## Rules that must always hold
1. Every set that I'm shown adds up, in whole cents, to my payment plus no more than the fee that I allowed.
2. No invoice is counted twice in a set.
3. No matching set is missed or counted twice, however many invoices or totals are equal.
4. I'm told that an invoice is certainly paid only if the search finished, some set matches, and the invoice is in every set that does, including those that weren't printed.
5. An amount that I wrote is never rounded or guessed at. It's read exactly, or refused.
