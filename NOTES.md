# Notes

## What must always hold
1. What I paid for goods equals the cost of what I sold plus the value of what I have, to the cent.
2. Every sale is drawn from the oldest purchase with units left on its date, and nothing is sold that wasn't there. However late the paperwork is entered or amended, every cost and lot is what it would be if it had been typed right at first.
3. A customer's return comes back at the cost it left with, and nobody returns more, or is refunded more, than they bought.
4. No figure or word of a month that I've closed ever changes. A correction to it lands in the first open month.
5. Each customer's margins over all months add up to those of their entries as they stand. No margin changes without a correction that says by how much, and which entry caused it. A rename moves no cost, revenue or margin.
6. Only clerks record goods, and only the accountant closes months and reads the margin reports.
7. No product or customer is added or renamed to the same name as another of its kind, even when clerks do so at once through different copies of the service.
8. Only a change to the books can keep me waiting much over 30 seconds.
9. No entry is amended without a lasting record of who did it, when, why, and what it said before.
10. No write is carried out with a field ignored, and no figure is given with a filter ignored.
11. A month that has anything booked in it is only closed when the accountant names that month, even if a clerk is entering goods through another copy at that moment.
12. A change to the books that's retried under its key within 30 days is recorded once.

## Other rules
### Entries
- There's one business, with one currency of two decimal places. An entry has from 1 to 1,000,000,000 whole units, and an amount from 0 to 1,000,000,000.00.
- Within a day, a product's purchases count first, and then its sales and returns in the order they were entered. So a sale that's voided and entered again goes last in its day, which can move cost between that day's customers.
- A change is refused if a later sale or return would run short. So enter a forgotten delivery before a sale that needs it, enter the right purchase before voiding the wrong one, and void a sale's returns before the sale.
- A date is in the future, and gets `future_date`, if that day hasn't begun in any time zone.

### Returns
- A return is a customer's, never one to a supplier. It has no fee, and counts in the month of its own date. Its units keep the dates of the purchases that they rejoin.
- A return is refused by the first that applies of `early_date`, a `sale_id` that names no sale, `before_sale`, `not_with_customer` and `future_date`.
- A refund only changes when its sale's amount or units are amended, or the units of one of that sale's returns. Those that aren't void then have their refunds worked out again, in the order they were entered.

### Amendments
- An amendment's values have a new entry's limits, even a date that the entry has already. What's left out or null stays, so a reference can be emptied but not removed. One that changes nothing records nothing.
- An amendment is judged whole. A bad field is refused first, and then the first that applies of `already_void`, `before_sale`, `not_with_customer` and `out_of_stock`. A void entry is refused even if nothing differs.
- Returns follow their sale to its new customer, unless they're void.
- A return's amendments list only what a clerk amended on it, and not a refund or a customer that followed from another change.

### Months and corrections
- A month can be closed once it has ended in UTC. A closing is refused by the first that applies of `not_ended`, `already_closed` and `earlier_month_open`.
- An entry or a correction counts as booked in its month for good, even if the entry is later voided or moved, or has no amount.
- An entry that moves to another month or customer gets its two corrections even if both are booked in the same month.
- A correction goes on describing entries as they were when it was made, even while its month is open. It gives the day of the change in UTC.

### Names
- A product and a customer may share a name, and so may accounts. Products and customers can't be merged or deleted.
- A rename to exactly the name that it has changes nothing, even if it has an older look-alike.

### Requests
- A blank filter, as in `/entries?customer_id=`, means no filter, and a GET's body is ignored.
- A page has at most 500 items, or 100 corrections. A name, a note or a reference has at most 200 characters, and an account's name has at most 100.
- A retry is answered before its fields, date or query are judged. A refused request doesn't use up its key.
- Roles don't include each other.
- A token's check has 30 seconds, even for a change to the books. If the accounts can't be read for that long, the change gets 503 and saves nothing.
- A change that was sent with a valid token is saved, even if the token is replaced while it waits.
