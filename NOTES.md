# Notes

## Open questions
SPEC.md is a brief. These are the guesses that the owner should look at first.

- **May goods be sold before they're in stock?** We say no. A sale is refused if it, or any later sale, would run short. So a forgotten delivery has to be entered before a sale that can't do without it.
- **Do "returns" include returns to a supplier?** We say no, since the rule about purchase cost has no place for them.
- **Which units come back when only part of a sale is returned?** We take the ones that the sale drew last, as if it had been smaller.
- **Is a refund ever less than what was paid?** We say no. It's the returned units' share of the sale's revenue, with no restocking fee.
- **How is a typing mistake put right?** The brief doesn't say. A clerk voids the entry, and that's costed and explained as a late entry is. If a mistyped sale's returned goods have been sold again, those later sales may have to be voided and entered again too. A sale that's entered again goes last in its day, which can move cost between that day's customers. The alternative is a route that replaces an entry in one step.
- **Are "Deli", "deli" and "Deli " one customer?** We say no: names are compared exactly, for products too. So a slip can split a customer's margins over two lines, and nothing merges them. The alternative is to refuse names that differ only in case, spacing or how an accent is encoded.
- **Does replacing a token stop a change that was already sent with it?** We say no. One that's waiting its turn is still saved, up to 5 minutes later, under that account. The alternative is to check the token again when its turn comes.

## What must always hold
1. What I paid for goods equals the cost of what I sold plus the value of what I have, to the cent.
2. Every sale is drawn from the oldest purchase with units left on its date, whenever the paperwork was entered. Nothing is sold that wasn't there.
3. A customer's return comes back at the cost it left with, and nobody returns more, or is refunded more, than they bought.
4. A month that I've closed never changes. A correction to it lands in the first open month.
5. No margin changes without a correction that says by how much, and which entry caused it.
6. Only clerks record goods, and only the accountant closes months and reads the margin reports.

## Other rules
- There's one business, with one currency of two decimal places. Units are whole numbers. An entry has at most 1,000,000,000 units, and an amount from 0 to 1,000,000,000.00.
- Within a day, a product's purchases count first, and then its sales and returns in the order they were entered.
- Part of a purchase costs its share of what's left of that purchase, with half a cent rounded up. So three units that cost 10.00 sell one by one at 3.33, 3.34 and 3.33.
- Returned units rejoin the purchases that they came from, and keep those dates. If their sale is worked out again, so is the return. The refund stays as it was.
- A return can't be dated before its sale, and counts in the month of its own date.
- An entry can't be dated in the future, meaning a day that hasn't begun in any time zone. Explanations give the day of entry in UTC.
- A month can be closed once it has ended in UTC. Nothing reopens it.
- An entry that's dated in a closed month is accepted, and is itself a correction. A correction to an open month stays in that month, and is explained too.
- A sale that moves to other purchases at the same total cost gets no correction.
- An entry shows its cost as things stand. A month's reports show what was booked in that month.
- A void is refused if a later sale or return depends on the entry. So enter the right purchase before voiding the wrong one, and void a sale's returns before the sale.
- Products and customers have unique names, and can't be renamed or deleted.
- Roles don't include each other. Everyone who's signed in can see entries and their costs.
