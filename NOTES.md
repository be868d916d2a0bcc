# Notes

## Open questions
- **Is a blank filter, or a GET's body, a filter that's ignored?** We say no. `/entries?customer_id=` asks for no filter, as `after=` asks for the first page, and only the query string has filters. So both get 200, with nothing left out.

## What must always hold
1. What I paid for goods equals the cost of what I sold plus the value of what I have, to the cent.
2. Every sale is drawn from the oldest purchase with units left on its date, whenever the paperwork was entered. Nothing is sold that wasn't there.
3. A customer's return comes back at the cost it left with, and nobody returns more, or is refunded more, than they bought.
4. A month that I've closed never changes. A correction to it lands in the first open month.
5. No margin changes without a correction that says by how much, and which entry caused it.
6. Only clerks record goods, and only the accountant closes months and reads the margin reports.
7. No new product or customer has the same name as another of its kind, even when two clerks add them at once through different copies of the service.
8. Only a change to the books can keep me waiting much over 30 seconds.
9. After any amendments, every cost and lot is what it would be if the entries had been typed right at first, and each customer's margins over all months add up to those of their entries as they stand.
10. No entry is amended without a lasting record of who did it, when, why, and what it said before.
11. No amendment changes a figure or a word of a closed month.
12. No rename leaves a product or a customer with the same name as another of its kind, even when clerks rename and add at once through different copies of the service.
13. A rename moves no cost, revenue or margin.
14. No write is carried out with a field ignored, and no figure is given with a filter ignored.
15. A month that has anything booked in it is only closed when the accountant names that month, even if a clerk is entering goods through another copy at that moment.
16. A change to the books that's retried under its key within 30 days is recorded once.

## Other rules
- There's one business, with one currency of two decimal places. Units are whole numbers. An entry has at most 1,000,000,000 units, and an amount from 0 to 1,000,000,000.00.
- Goods can't be sold before they're in stock. A sale is refused if it, or any later sale, would run short. So a forgotten delivery has to be entered before a sale that can't do without it.
- Within a day, a product's purchases count first, and then its sales and returns in the order they were entered.
- Part of a purchase costs its share of what's left of that purchase, with half a cent rounded up. So three units that cost 10.00 sell one by one at 3.33, 3.34 and 3.33.
- A return is a customer's return, never one to a supplier. A partial one brings back the units that its sale drew last, and refunds their share of the sale's revenue, with no fee.
- Returned units rejoin the purchases that they came from, and keep those dates. If their sale is worked out again, so is the return.
- When a sale's amount or units are amended, or a return's units, that sale's returns that aren't void have their refunds worked out again, in the order they were entered. Nothing else changes a refund.
- A return can't be dated before its sale, and counts in the month of its own date.
- An entry can't be dated in the future, meaning a day that hasn't begun in any time zone. Explanations give the day of entry in UTC.
- A date before 2000-01-01 is refused whenever an entry or an amendment sends it, even if the entry has that date already. That comes before any refusal with 409.
- A month can be closed once it has ended in UTC. Nothing reopens it.
- An entry or a correction counts as booked in its month for good, even if the entry is later voided or moved, or has no amount. A closing is refused by the first that applies of `not_ended`, `already_closed` and `earlier_month_open`.
- An entry that's dated in a closed month is accepted, and is itself a correction. A correction to an open month stays in that month, and is explained too.
- A sale that moves to other purchases at the same total cost gets no correction.
- An entry shows its cost as things stand. A month's reports show what was booked in that month.
- A mistaken entry is amended or voided, and that's costed and explained as a late entry is. A sale that's voided and entered again goes last in its day, which can move cost between that day's customers.
- A void is refused if a later sale or return depends on the entry. So enter the right purchase before voiding the wrong one, and void a sale's returns before the sale.
- An amended entry keeps its id and its place in the order of entry, even on a new date. Its kind, product and sale never change. Returns that aren't void follow their sale to its new customer, and void ones stay as they were.
- An amendment needs a note, and its values have a new entry's limits. What's left out or null stays, so a reference can be emptied but not removed. One that changes nothing records nothing.
- An amendment is judged whole. A bad field is refused first, and then the first that applies of `already_void`, `before_sale`, `not_with_customer` and `out_of_stock`. A void entry is refused even if nothing differs.
- An amended entry gets a correction even if no figure moves, and so does each other entry whose cost, refund or customer changes. One whose own month or customer changes gets two, even if both are booked in the same month: the first takes it out as it was, and the second puts it in as it is.
- A return's amendments list only what a clerk amended on it, and not a refund or a customer that followed from another change. So new units show as `units` alone, and amending a sale adds nothing to its returns' lists.
- A correction goes on describing entries, and naming customers, as they were when it was made, even while its month is open.
- Two names are the same if they differ only in case, in any alphabet; in white space at either end; in the length or kind of a run of white space between words; or in whether an accented letter is one character or a letter and a combining accent. Accents, punctuation and whether there's a space at all still count.
- A name that's taken is refused with the lowest id that has it. One that's accepted is kept exactly as typed. A product and a customer may share a name, and accounts' names aren't compared.
- Look-alike names that were saved before that rule stay separate and usable. Products and customers can't be merged or deleted.
- A clerk can rename a product or a customer, any number of times. It keeps its id and its entries, and no correction is made. The lists, open months' margins and new corrections use the new name.
- A closed month keeps the names that it was closed with, typos included. The customer's id is the same in closed and open months.
- A rename has a new name's limits, and only another's name is in its way. Sending exactly the name that it has changes nothing, even if it has an older look-alike. The old name is free at once, unless such a look-alike has it.
- Purchases, sales, returns, voids, amendments and closings wait their turn, and have 5 minutes in all. Every other request, including a rename, has 30 seconds, and then fails with 503 or 504.
- A token's check has 30 seconds, even for a change to the books. If the accounts can't be read for that long, the change gets 503 and saves nothing.
- A change that was sent with a valid token is saved, even if the token is replaced while it waits.
- A retry is answered before its fields, date or query are judged. A refused request doesn't use up its key.
- Roles don't include each other. Everyone who's signed in can see entries and their costs.
