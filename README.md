# Oldest Cost First

This is an HTTP service, on Postgres, for a wholesaler who needs to know what each sale earned. Clerks record purchases, sales and returns, and it costs each sale from the oldest purchases. The accountant closes months and reads margins by customer. When a forgotten delivery is entered under its true date, it works the later sales out again, and explains each margin that changed. A closed month never changes, so a correction to it lands in the first open month.

NOTES.md has the rules that must always hold, and the finer ones that this page leaves out.

## Try it
You need Stet, Postgres 14 or later, openssl, and curl 7.82 or later. From the top of the checkout, this builds the server and starts it on a new, empty development database.

```sh
stet build
export ADMIN_TOKEN=$(openssl rand -hex 16)
DATABASE_URL= DATA=$(mktemp -d) kit/bin/with-database tmp/main > server.log 2>&1 &
curl -s --retry 60 --retry-delay 1 --retry-connrefused 127.0.0.1:8080/healthz; echo
```

In the same shell, add a clerk and an accountant, sell some rice, and close November.

```sh
api() { token=$1 route=$2; shift 2; curl -s "127.0.0.1:8080$route" -H "Authorization: Bearer $token" "$@"; echo; }
api $ADMIN_TOKEN /accounts --json '{"name": "Cy", "role": "clerk"}'
api $ADMIN_TOKEN /accounts --json '{"name": "Ada", "role": "accountant"}'
CLERK=$(api $ADMIN_TOKEN /accounts/2/token -X POST | cut -d'"' -f4)
ACCOUNTANT=$(api $ADMIN_TOKEN /accounts/3/token -X POST | cut -d'"' -f4)

api $CLERK /products --json '{"name": "Rice"}'
api $CLERK /customers --json '{"name": "Corner Deli"}'
api $CLERK /purchases --json '{"product_id": 1, "date": "2026-11-05", "units": 20, "amount": 40.00}'
api $CLERK /sales --json '{"product_id": 1, "customer_id": 1, "date": "2026-11-10", "units": 5, "amount": 25.00}'
api $ACCOUNTANT /months/2026-11/close -X POST
```

Then a delivery from before that sale turns up.

```sh
api $CLERK /purchases --json '{"product_id": 1, "date": "2026-11-02", "units": 6, "amount": 18.00, "reference": "DN 7"}'
api $ACCOUNTANT /months/2026-11/margins
api $ACCOUNTANT /months/2026-12/margins
api $ACCOUNTANT '/corrections?customer_id=1'
```

November's margin is still 15.00, and December's is -5.00. The correction has its figures, the purchases that the sale drew on before and after, and this explanation, which begins with the day that you ran it:

> On 2027-01-07, purchase 3 (6 units on 2026-11-02, DN 7) was entered. That changed the cost of sale 2 (5 units on 2026-11-10) from 10.00 to 15.00. The margin fell by 5.00. 2026-11 was closed, so this is booked in 2026-12.

Stop the server with `kill $!`.

## Running it
Run `tmp/main` with ADMIN_TOKEN set, and with DATABASE_URL naming an empty database, as in `postgres://user:password@host/database`. It makes its own tables, and any number of copies can share them. It listens on HOST and PORT, which are 127.0.0.1 and 8080 by default. SQL_POOL sets how many connections it has, which is 16 by default and should be at least 6.

**A copy that stops answering must be killed,** so have something watch `GET /healthz`. One that was paused in a large change held up another copy's changes for all of the 100 seconds that we waited.

## Routes
| Who | Route | Takes or gives |
|-|-|-|
| Anyone, with no token | `GET /healthz` | 200 and `ok` while the copy is serving |
| Admin | `POST /accounts` | `name`, and `role`: clerk, accountant or admin |
| | `POST /accounts/:id/token` | A new token, which ends the last. Account 1's is ADMIN_TOKEN, so change that instead |
| Clerk | `POST /products`, `POST /customers` | `name` |
| | `POST /products/:id/rename`, `POST /customers/:id/rename` | The same |
| | `POST /purchases` | `product_id`, `date`, `units`, and the `amount` for all of them |
| | `POST /sales` | The same, and `customer_id` |
| | `POST /returns` | `sale_id`, `date`, `units` |
| | `POST /entries/:id/void` | Takes a mistaken entry out of the books, for good |
| | `POST /entries/:id/amend` | `note`, and the fields to put right |
| Accountant | `POST /months/:month/close` | Closes a month, such as 2026-11, and any empty ones before it. If an earlier open one has anything booked, it gets 409 `earlier_month_open` |
| | `GET /months` | The last month that's closed |
| | `GET /months/:month` | Opening value, purchases, cost of sales, closing value, revenue and margin |
| | `GET /months/:month/margins` | Margins by customer, and how much of each corrects a closed month |
| | `GET /corrections` | Filters: `month` (where it's booked), `own_month` (which it corrects), `customer_id`, `entry_id`, `cause_id` |
| Any role | `GET /products`, `GET /customers` | Ids and names |
| | `GET /entries` | Filters: `kind` (purchase, sale or customer_return), `product_id`, `customer_id`, `from`, `through` |
| | `GET /entries/:id` | Its cost as things stand, and the purchases that its units are from |
| | `GET /entries/:id/amendments` | Who amended it, when and why, and the fields `before` and `after`, oldest first |
| | `GET /stock`, `GET /products/:id/stock` | Purchase cost, cost of sales and value on hand |
| | `GET /products/:id/lots` | What's left of each purchase, in the order it will be sold |

**Entries** are purchases, sales and returns. Each can have a `reference`, such as a delivery note's number. A `date` runs from 2000-01-01 to today, and an earlier one gets 400 `early_date`, except in a filter, a report or a closing. A plausible wrong year, such as 2016 for 2026, isn't caught.

**Amendments** can change an entry's `date`, `units` and `reference`, the `amount` of a purchase or a sale, and a sale's `customer_id`. The entry keeps its id and its place in the order of entry. The reply is the entry, with how many `corrections` that took.

**Names** get 409 `name_taken`, with the lowest id that has the name, if another product or another customer has it. Case doesn't count in any alphabet, so "STRASSE" is "Straße". Nor does white space at either end, its length or kind between words, or how an accent is encoded. Any other difference counts, so "Café" isn't "Cafe", "Kır" isn't "Kir" and "CornerDeli" isn't "Corner Deli". Punctuation, a letter from another alphabet, a full-width letter or an invisible character also makes a different name. A name is kept as it was typed.

**A rename** frees the old name, and may respell it, as from "cafe" to "Cafe". Lists, open months and new corrections use the new one. A closed month keeps the names that it was closed with, and a correction keeps those that it was made with.

**Lists** take `limit` and `after`, which is the last page's `next`. A page of large corrections may be short, so read on until there's no `next`.

**Refusals** have an `error`, and usually a `code` or a `field`. A field or a query parameter that a route doesn't take gets 400, except on `GET /healthz`. A void, a closing and a request for a token take no body, or `{}`.

**Retries** are safe for 30 days from a write's first request, through any copy, if the same account sends the same `idempotency-key` header. A retry gets the first reply, or 409 `already_done` if that was too large to keep. Another request under that key gets 409 `key_reused`. After 30 days the key counts as new. A request for a token ignores its key.

## What's proved, and what's only tested
One function, `plan`, works out each new entry, void or amendment. It gives the new costs, what's left of each purchase, and the postings, which are the lines that the monthly reports add up. The claims are in src/proved.stet and beside the code.

**These are proved of costs and refunds:**
- However late a change comes, every entry of its product is costed as if from an empty warehouse, and what's left of each purchase agrees to the unit and the cent.
- A sale leaves nothing on hand that's older than something it took, and takes nothing that wasn't there. Part of a purchase costs its share of what's left, with half a cent rounded up.
- A return brings back what its sale drew last, to the purchases that it came from, at its share of the cost it left with. No more comes back than left, and once all the units are back, so is all the cost.
- `plan` refuses a change exactly when a sale would need more than is in stock, or a return more than the customer has.
- A refund is the returned units' share of what the customer has paid and not yet had back, and is never more than that. Refunds that are worked out again come to no more than was paid, and to all of it once every unit is back.

**These are proved of postings:**
- The entry that a clerk entered, voided or amended gets a posting. So does each other whose cost, refund or customer changes, and no others do. One that goes to another month or customer gets two, which take its old figures out and put its new ones in.
- A posting has its entry's customer, the change in cost and revenue, the purchases drawn on before and after, and the entry that caused it. Costing an entry again never changes its revenue.
- A posting is in its entry's own month if that's open, and otherwise in the first open month. It's a correction, unless it just records a new entry in that entry's own month.
- Over all months, the postings keep purchase cost, and each customer's revenue and cost of sales, equal to those of the entries as they stand. Purchase cost, less the cost of sales, moves by exactly as much as the value on hand.

**The proofs see no SQL.** They take it on trust that `plan` is given every entry that it needs, in order by date and within a day, and that the last plan was saved as it said. They also trust what it's told of closed months, and of what each entry said before and says now. They don't rule out an internal error, which saves nothing. A few rules are checked on every call in that way, such as that no sale is costed twice, no entry changes its kind and no amount overflows.

**The database checks its own rules** at each commit, for anyone who leaves its triggers in place. Each product's purchase cost equals its cost of sales plus its value on hand. No closed month gets a posting or is reopened, and no posting or record of an amendment is changed. An entry only changes by a void or by such a record, and a return stays within its sale. It only refuses a name that's exactly another's. The top of src/database.stet has the whole list.

**The rest is only tested:**
- Entries are loaded and plans are saved rightly, so that a late delivery takes its place by date and no sale draws on a later one. No change meets an internal error.
- A refund is worked out from the right amount and units, at the right times, and for the right returns in order.
- The routes' other refusals, the reports, the wording, names, dates, roles, locking, queueing, time limits, paging and retries work as described.

The tests in src/scenes/ compare months of random use with a plain model, race clerks with each other and with the accountant, and inject crashes and network faults. Run `stet prove` for the proofs, and `stet test --scripts` for the tests.

## Limits
Changes to the books are entries, voids, amendments and closings. They take turns, at 100 to 170 a second on a four-core machine. One fails, and saves nothing, if it needs more than 30 seconds of CPU time, or 5 minutes with its wait. Every other request has 30 seconds, and then gets 503 or 504.

Waiting changes hold at most three of a copy's connections, so reports are still answered, though one can be held up for some seconds if it shares a core with a large change. A rename doesn't queue, but a product's waits while a change to that product is committed, which took 3 seconds for 100,000 sales.

A change only has its own product's later entries worked out again. We measured these times.

| Request | Time |
|-|-|
| A delivery that changes 100,000 sales | 8 s, and about 120 MB |
| A delivery that changes 300,000 sales | 30 s |
| Amending a delivery that 100,000 sales drew on | 13 s |
| Amending a sale with 10,000 returns | 8 s |
| Amending a sale with 25,000 returns | 20 to 65 s |
| A delivery before 60,000 purchases on hand | 1 s |
| A return to 60,000 purchases | 7 s |
| Closing a month with 100,000 customers | 0.7 s |
| A new name among 500,000 | 3 ms |
| A rename among 100,000 | 7 ms |

## Upgrading
A new build migrates the database as it starts. **Stop every older copy** before the clerks go on working, since one that's still running goes wrong in these ways.
- One from before names were compared answers 500 when it's asked to add a product or a customer.
- One from before amendments describes a closed month's entries as they are now, and one from before renames shows new names in closed months. Neither will start again on a migrated database.
- One from before early dates were refused takes those dates, and ignores unknown query parameters and the body of a void, a closing or a request for a token. It answers 500 to a closing that would pass over a booked month.

What older builds saved still works.
- Names that look alike stay separate and usable, and each keeps that name from being taken again. With 500,000 names from before they were compared, the first start took 13 seconds, and later ones under a second.
- An entry with an early date can be voided, or amended with a good date or none.
- An idempotency key that was saved before keys lasted 30 days still lasts 24 hours.
