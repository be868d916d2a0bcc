# Oldest Cost First

An HTTP service, on Postgres, that costs each sale from the oldest purchases. When a forgotten delivery is entered under its true date, it works the later sales out again, and explains each margin that changed. NOTES.md has the rules, and the choices that SPEC.md left open.

## Running it
Build it with `stet build`, and give it an empty database on Postgres 14 or later. It makes its own tables, and any number of copies can share them. It listens on HOST and PORT, which are 127.0.0.1 and 8080 by default.

    export ADMIN_TOKEN=$(openssl rand -hex 16)
    DATABASE_URL=postgres://user:password@host/database tmp/main

To try it on a development database instead, run `kit/bin/with-database tmp/main`. Then, with the same ADMIN_TOKEN:

```sh
api() { token=$1 path=$2; shift 2; curl -s "127.0.0.1:8080$path" -H "Authorization: Bearer $token" "$@"; echo; }
api $ADMIN_TOKEN /accounts --json '{"name": "Cy", "role": "clerk"}'
api $ADMIN_TOKEN /accounts --json '{"name": "Ada", "role": "accountant"}'
CLERK=$(api $ADMIN_TOKEN /accounts/2/token -X POST | cut -d'"' -f4)
ACCOUNTANT=$(api $ADMIN_TOKEN /accounts/3/token -X POST | cut -d'"' -f4)

api $CLERK /products --json '{"name": "Rice"}'
api $CLERK /customers --json '{"name": "Corner Deli"}'
api $CLERK /purchases --json '{"product_id": 1, "date": "2026-11-05", "units": 20, "amount": 40.00}'
api $CLERK /sales --json '{"product_id": 1, "customer_id": 1, "date": "2026-11-10", "units": 5, "amount": 25.00}'
api $ACCOUNTANT /months/2026-11/close -X POST

# A delivery from before that sale turns up.
api $CLERK /purchases --json '{"product_id": 1, "date": "2026-11-02", "units": 6, "amount": 18.00, "reference": "DN 7"}'
api $ACCOUNTANT /months/2026-11/margins   # still 15.00
api $ACCOUNTANT /months/2026-12/margins   # -5.00
api $ACCOUNTANT '/corrections?customer_id=1'
```

The correction has its figures, the purchases that the sale drew on before and after, and this:

> On 2027-01-06, purchase 3 (6 units on 2026-11-02, DN 7) was entered. That changed the cost of sale 2 (5 units on 2026-11-10) from 10.00 to 15.00. The margin fell by 5.00. 2026-11 was closed, so this is booked in 2026-12.

## Routes
| Who | Route | Takes or gives |
|-|-|-|
| Admin | `POST /accounts` | `name`, and `role`: clerk, accountant or admin |
| | `POST /accounts/:id/token` | A new token, which ends the last one. Account 1's is ADMIN_TOKEN, so change that instead |
| Clerk | `POST /products`, `POST /customers` | `name`, which mustn't be taken (below) |
| | `POST /products/:id/rename`, `POST /customers/:id/rename` | The same |
| | `POST /purchases` | `product_id`, `date`, `units`, `amount` |
| | `POST /sales` | The same, and `customer_id` |
| | `POST /returns` | `sale_id`, `date`, `units` |
| | `POST /entries/:id/void` | Takes a mistaken purchase, sale or return out of the books |
| | `POST /entries/:id/amend` | `note`, and the fields to put right (below) |
| Accountant | `POST /months/:month/close` | Closes a month, such as 2026-11, and any empty ones before it. If an earlier open month has anything booked, it gets 409, `earlier_month_open` and "close 2026-10 first" |
| | `GET /months` | The last month that's closed |
| | `GET /months/:month` | Opening value, purchases, cost of sales, closing value, revenue and margin |
| | `GET /months/:month/margins` | Margins by customer, and how much of each corrects a closed month |
| | `GET /corrections` | Filters: `month` (where it's booked), `own_month` (which it corrects), `customer_id`, `entry_id`, `cause_id` |
| Any of them | `GET /products`, `GET /customers` | Ids and names |
| | `GET /entries` | Filters: `kind` (purchase, sale or customer_return), `product_id`, `customer_id`, `from`, `through` |
| | `GET /entries/:id` | Its cost as things stand, and the purchases that its units are from |
| | `GET /entries/:id/amendments` | Oldest first: `amended_by`, `amended_at`, `note`, and the amended fields `before` and `after` |
| | `GET /stock`, `GET /products/:id/stock` | Purchase cost, cost of sales and value on hand |
| | `GET /products/:id/lots` | What's left of each purchase, in the order it will be sold |

An `amount` is for all of an entry's units together. Any entry can have a `reference`, such as a delivery note's number. A list takes `limit` and `after`, which is the last page's `next`. A page of large corrections may be short, so read on until there's no `next`. A refusal has an `error`, and usually a `code` or a `field`.

Send an `idempotency-key` header with a write, and a retry from the same account won't record it twice, through any copy, for 30 days from the first request. It gets the first reply, or 409 `already_done` if that was too large to keep, and another request under that key gets 409 `key_reused`. After 30 days the key counts as new. One that was saved before this version first started lasts 24 hours. A request for a token ignores its key.

A `date` runs from 2000-01-01 to today. A purchase, sale, return or amendment that sends an earlier one gets 400, the code `early_date` and the `field` "date". A plausible wrong year, such as 2016 for 2026, isn't caught. An entry that was saved with an earlier date can still be voided, or amended with a good date or none. Filters, reports and closings take earlier dates and months.

A field that a write doesn't take gets 400, and is named as the `field`. A void, a closing and a request for a token take none, so send them no body, or `{}`. A query parameter that a route doesn't take is refused in the same way, except on `GET /healthz`. Only lists take `limit` and `after`, and the only filters are those above.

Stop any older copy that's still running, since it takes early dates and ignores unknown parameters and those three requests' bodies. If its closing would pass over a month that has anything booked, it answers 500.

## Amending an entry
An amendment takes a `note` that says why, and any of `date`, `units` and `reference`. It may also have `amount` for a purchase or a sale, and `customer_id` for a sale. The entry keeps its id and its place in the order of entry, and its product is costed as if it had been typed that way. The reply is the entry, with how many `corrections` that took. One that can't stand gets 409, with the code `already_void`, `before_sale`, `not_with_customer` or `out_of_stock`.

```sh
api $CLERK /entries/3/amend --json '{"amount": 24.00, "note": "Invoice 88"}'
```

The purchase's correction has the reason `amended`. The sale's has `recosted_by_amendment`, and this:

> On 2027-01-07, purchase 3 (6 units on 2026-11-02, DN 7) was amended. Its amount went from 18.00 to 24.00. The note says "Invoice 88". That changed the cost of sale 2 (5 units on 2026-11-10) from 15.00 to 20.00. The margin fell by 5.00. 2026-11 was closed, so this is booked in 2026-12.

Once this version has started on a database, one from before amendments won't start there. Stop any older copy that's still running before anyone amends an entry, since it would describe a closed month's entries as they are now.

## Names
A name that's the same as another product's, or another customer's, gets 409, the code `name_taken`, and an error such as "product 1 has that name". Case doesn't count, in any alphabet, so "STRASSE" is "Straße" and "IŞIK" is "Işık". Nor does white space at either end, the length or kind of a run of it between words, or whether an accent is its own character. A name is kept and shown as it was typed.

The rule stops there. These are all different names: "Café" and "Cafe", "Kır" and "Kir", "Corner Deli" and "Corner Deli." or "CornerDeli", and "Rice" and "Rise". So are names that only look the same because of a letter from another alphabet, a full-width letter or an invisible character, such as a zero-width space.

Look-alikes from before this rule stay separate and usable, and a further one is refused with the lowest of their ids. Once this version has started on a database, an older one can't add products or customers there, and answers 500 if asked to.

## Renaming
```sh
api $CLERK /customers/1/rename --json '{"name": "Harbour Deli"}'
```

The reply has the `id` and the `name`. The lists, open months' margins and new corrections use the new name from then on, and the old one is free unless an older look-alike has it. Its own name isn't in the way, so "cafe" can become "Cafe".

A closed month never changes, so its margins keep the names that it was closed with. A correction keeps those that it was made with.

Once this version has started on a database, one from before renames won't start there. Stop any older copy that's still running before anyone renames a customer, since it would show the new name in closed months.

## What's proved, and what isn't
Each new entry, void or amendment is worked out by one function, `plan`, from the entries that the server loads for it. It gives the new costs, what's left of each purchase, and the postings. A posting is a line that adds to one month's figures, and the monthly reports are sums of them. src/rules.stet states the costing rules, and src/proved.stet applies them to a product's whole books.

**Proved, of costs:**
- However late an entry, a void or an amendment comes, every entry of its product ends up costed by these rules, as if from an empty warehouse. What's left of each purchase agrees with that, to the unit and the cent.
- A sale leaves nothing on hand that's older than something it took, and takes nothing that wasn't there. Part of a purchase costs its share of what's left, with half a cent rounded up.
- A return brings back what its sale drew last, to the purchases that it came from, at its share of the cost it left with. No more units or cost come back than left, and once all the units are back, so is all the cost.
- `plan` refuses a change exactly when a sale would then need more than is in stock, or a return more than the customer has. The routes' other refusals are only tested.

**Proved, of postings:**
- The entry that a clerk entered, voided or amended gets a posting. So does each other entry whose cost, refund or customer changes, and no others do.
- A posting has its entry's customer, the change in cost and revenue, the purchases drawn on before and after, and the entry that caused it. Costing an entry again never changes its revenue.
- An entry that goes to another month or customer gets two postings. One takes its old figures out, and the other puts its new figures in.
- A posting is in its entry's own month if that's open, and otherwise in the first open month. It's marked as a correction, unless it just records a new entry in that entry's own month.
- Over all months together, the postings keep purchase cost equal to what the purchases were bought for, and each customer's revenue and cost of sales equal to those of their sales and returns as they now stand.
- Purchase cost, less the cost of sales, moves by exactly as much as the value on hand.

**Proved, of refunds:**
- A refund is the returned units' share of what the customer has paid and not yet had back, and is never more than that. For a new return, finding that amount and the units that the customer still has is only tested.
- When a sale's refunds are worked out again, each is its share of what the earlier ones left. They come to no more than was paid, and to all of it once every unit is back. When that's done, and to which returns in what order, is only tested.

**Where the proofs stop.** They see no SQL, so loading, saving and the reports aren't proved. They take it on trust that:
- `plan` is given every entry from the changed one on, and the sale and earlier returns behind each return.
- The entries come in the order that NOTES.md gives, by date and then within a day. So it's only tested that a late delivery takes its place by date, and that no sale draws on a later one.
- The costs, the stock and the postings were saved as the last plan said.
- `plan` is told rightly which months are closed, and what each changed entry said before and says now.

The proofs don't rule out a change that stops with an internal error, which saves nothing. That none does is only tested. A few rules are checked on every call in that way, such as that no sale is costed twice, no entry changes its kind and no amount overflows.

**Checked by the database** at each commit, for anyone who leaves its triggers in place:
- Each product's purchase cost equals its cost of sales plus its value on hand. Its two totals are the sums of its postings, and its purchase cost is also the sum of its purchases that aren't void.
- No posting is added to a closed month, or ever changed or deleted. No month is reopened, whether by changing, deleting or truncating the row that says which are closed.
- A closing passes over no open month that has a posting.
- An entry's kind, product and sale never change. Its date, units, amount, customer and reference only change by an amendment's record, which has who made it, when, why, and what the entry really said before. No such record is changed or deleted, and each amendment has a correction.
- A void is never undone, and a void entry never changes. No entry or customer is deleted or replaced.
- Closing a month keeps a copy of its customers' names, and so does amending a sale's customer. No such copy is changed or deleted.
- A new return has its sale's product and customer, isn't dated before it, and doesn't take that sale's returns past its units or its amount. The same holds for a sale's returns after an amendment.
- A new or renamed product or customer has a new row in `name_key`, by which its look-alikes find it. The database only refuses a name that's exactly another's.

**Only tested:** loading entries and saving a plan, including each entry's stored cost; which fields an amendment takes, the order of its refusals, and which returns follow it; that a correction goes on describing entries and customers as they were; which names are the same, and that no two such come of adding or renaming; that a rename moves no figure, and that a closed month shows the names that it kept; that a field or a query parameter is read or else refused; the limits on dates, and how long a key lasts; and the reports, wording, roles, locking, queueing, time limits, paging and retries. The tests run months of random entries, voids, amendments, renames and closings for two products, and compare the costs, lots, monthly reports and each correction's figures and words with a plain model. They also try the roles, unknown fields and parameters, early dates and late retries on whatever routes there are, race clerks with each other and with the accountant, hold up the database to time each route, and inject crashes and network faults into a sale, an amendment, a new name and a rename.

## Size
Changes to the books take turns, at 100 to 170 a second on a four-core machine. An entry only has the later entries of its own product worked out again. A delivery that changed 100,000 sales took 8 seconds and about 120 MB, and one that changed 300,000 took 30. Amending the amount of a delivery that 100,000 sales drew on took 13 seconds. Amending a sale with 10,000 returns took 8, and one with 25,000 took 20 to 65. With 60,000 purchases of a product on hand, a delivery before them took 1 second, and a return to all of them took 7. A change fails, and saves nothing, if it needs more than 30 seconds of the server's CPU time or 5 minutes in all. Every other request has 30 seconds, and then gets 503 or 504.

Other clerks wait for that time, and so does the closing of a month. Between them they hold at most three of a copy's connections, so reports are still answered. A report can still be held up for some seconds if it shares a core with a large change. SQL_POOL sets how many connections it has, which is 16 by default and should be at least 6.

Adding a name takes about 3 ms among 500,000. With that many from before names were compared, the first start took 13 seconds, and later ones under a second.

A rename takes about 7 ms among 100,000, and doesn't queue with changes to the books. A product's only waits while a change to that product is committed, which took 3 seconds for one that changed 100,000 sales. Closing a month with 100,000 customers took 0.7 seconds.
