# Reviews

## 2027-01-07, at 9f8c226
**No bug found.**

### What I tried
All of it ran against the built program, as two copies on one Postgres 15.
- **Costs.** 9,600 random purchases, sales, returns, voids and amendments, with many ties of date, amounts from 0 to the limit, renames and closings. Which were refused, and the costs, refunds, lots and monthly margins, matched a separate model of NOTES.md. No closed month or earlier correction changed.
- **Odd input.** The limits of names, amounts, units, dates, months and paging. Names in Turkish and Greek, with odd spaces, with NUL, and with 200 characters that grow when they're compared. Strangers, and an `idempotency-key` that's reused for another request or by another clerk.
- **At once.** For 70 seconds, twelve clerks renamed, added, sold, amended and took returns, while ten months were closed and one copy was killed five times. No sale was lost or doubled, no look-alike appeared, and the closed months stayed the same.
- **Upgrading** from the build before renames, while it was busy. No request failed, and its closed month and corrections read the same on this build after a rename.
- **Size,** with the earlier entries loaded by SQL. A late delivery took 15 seconds for 100,000 sales with 20,000 returns, 54 for 500,000 sales and 100 for 1,000,000. Renaming their customer and product every 10 seconds didn't slow the one for 500,000. Renaming the customer ten times a second did, to 277 seconds in one run and past the 5-minute limit in another, which saved nothing. No clerk would do that, so I don't count it.

### For the owner to decide
I saw each of these. They look deliberate, but could hurt someone.
1. **A retry after a day is recorded twice.** README.md says that under an `idempotency-key` "a retry won't record it twice", and gives no limit, but a key lasts 24 hours. I moved a key's expiry back by a day and sent its purchase again, which made a second purchase. A client that sends Friday's unanswered requests again on Monday could double them. Should keys last longer, or should README.md give the limit?
2. **A mistyped year is accepted, and changes margins.** A purchase dated 0026-12-20, for 2026-12-20, got 201 and became the oldest. That took the cost of a sale on 2026-12-03 from 40.00 to 200.00. It's explained as a correction and can be amended, but if the month is closed first, it keeps the wrong margin. Should there be an earliest date?
3. **An invisible character gets past the rule for names.** With a customer "Cafe", another was renamed to "Cafe" and a zero-width space (U+200B), and also to "Cafe" and U+FEFF. Pasted text can have those. The two look the same in every list, their margins are apart, and they can't be merged. A name that's only a text direction mark (U+200E) is accepted too, and shows as nothing.
4. **A closed month keeps a name that may now be someone else's.** Customer 1 was renamed from "Conrer Deli", and a new customer was then added as "conrer deli". The closed month still lists customer 1 as "Conrer Deli", so only the id tells the accountant which is meant. The ticket has the margin reports use the new name. This is the open question in NOTES.md.
5. **An older copy that's left running changes a closed month.** After a rename through this build, a copy from before renames showed the new name in a closed month. README.md says to stop such copies, but nothing makes sure of it.

## 2027-01-07, at 42dbed1
**No bug found.** This review looked where the one above didn't.

### What I tried
All of it ran against the built program, as one or two copies on Postgres 15.
- **Explanations,** read against their figures: all five fields of a sale amended at once, with returns in a closed and an open month; a return and a purchase moved out of a closed month; and a sale moved past its void return.
- **How input is written.** Amounts with exponents, quotes or too many places, repeated fields, other forms of date, unknown filters, and one list's `next` given to another. References, notes and names that look like SQL, JSON or null. A name for each of 2,951 letters and spaces, whose other cases and forms were all refused by the other copy.
- **Older data.** Books from the first finished build (832f18b), and from the last before amendments (c8b467e), read the same on this build. Their closed months stayed the same through a rename, 500 more random requests, and `pg_dump` and `pg_restore`.
- **The database's settings.** Another time zone, date style, client encoding and default isolation changed nothing in the books from 500 random requests. I couldn't create a database here, so I didn't try one that isn't UTF8.
- **Five years of trade,** loaded by SQL: 1,300,000 entries, 500 products and 5,000 customers. Each report and filter that I tried took under a second, and closing 58 months took 1.5. Entering, moving and voiding a delivery before 182,000 sales took 11 to 15 seconds each, and no other request failed meanwhile.
- **Interrupting a long change,** by a retry through the other copy, a client that gave up, the database ending every connection, and SIGTERM. Under its `idempotency-key`, each was saved once. A sale from 16,000 purchases was too, though its retry gets 409 `already_done` in place of the reply.

### For the owner to decide
I saw each of these, and they're in addition to the five above.
1. **One frozen copy can stop every copy's changes.** I paused a copy with SIGSTOP while it was loading 182,000 sales for an amendment. Through the other copy, a purchase of another product waited 5 minutes and got 503, and a closing went through only when I resumed the first, after nearly 6. No data was lost. Stet's guide says to have a health check kill a copy that stops answering, but README.md doesn't say so, or mention `/healthz`.
2. **A void ignores what's sent with it.** `POST /entries/8/void` with `{"units": 1, "note": "one was never sent"}` got 200, voided all 4 units of the sale, and kept no note. A void can't be undone. Entries, amendments and renames refuse a field that they don't know. Should a void?
3. **A filter that doesn't exist is ignored, with 200.** `/corrections?product_id=2` listed product 1's corrections too, `/entries?customer=2` listed every entry, and `/stock?product_id=1` and `/stock?date=2026-01-01` both gave today's totals for all products. Those totals could be taken for the answer. Should they get 400?
4. **A delivery can be entered twice, and can't be looked up by its reference.** The same product, date, units, amount and reference "DN 7" got 201 twice, without a key. A clerk who finds an old delivery note can only check it by reading that product's entries, since `/entries?reference=` is ignored as in 3.
5. **Nobody can look up an account.** An amendment says `"amended_by": 2`, but no route lists accounts or gives one's name. So the accountant can't tell who that was, and an admin who hasn't kept the id can't find a departed clerk's token to replace. The admin can also take a new token for a clerk's account, and what's amended with it is recorded as that clerk's.
6. **One slip closes many months for good.** With none closed, closing 2026-12, as if for 2026-02, got 200 and closed the ten months after February too. Should skipping an open month that has entries need confirming?
7. **Clerks and the admin can work out margins.** Only the accountant reads the reports, but `/entries?kind=sale&customer_id=1` gave a clerk each sale's `amount` and `cost`, and the admin can read an entry too. NOTES.md allows that. Are margins meant to be private?
