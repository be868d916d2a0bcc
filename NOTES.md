# Notes

## Open questions
SPEC.md is a brief. These are the guesses that the owner should look at first.

- **May goods be sold before they're in stock?** We say no. A sale is refused if it, or any later sale, would run short. So a forgotten delivery has to be entered before a sale that can't do without it.
- **Do "returns" include returns to a supplier?** We say no, since the rule about purchase cost has no place for them.
- **Which units come back when only part of a sale is returned?** We take the ones that the sale drew last, as if it had been smaller.
- **Is a refund ever less than what was paid?** We say no. It's the returned units' share of the sale's revenue, with no restocking fee.
- **How is a typing mistake put right?** The brief doesn't say. A clerk voids the entry, and that's costed and explained as a late entry is.

## What must always hold
1. What I paid for goods equals the cost of what I sold plus the value of what I have, to the cent.
2. Every sale is drawn from the oldest purchase with units left on its date, whenever the paperwork was entered. Nothing is sold that wasn't there.
3. A customer's return comes back at the cost it left with, and nobody returns more, or is refunded more, than they bought.
4. A month that I've closed never changes. A correction to it lands in the first open month.
5. No margin changes without a correction that says by how much, and which entry caused it.
6. Only clerks record goods, and only the accountant closes months and reads the margin reports.
