# Reviews

## 2027-01-07, at 9f8c226
**No bug found.**

### What I tried
All of it ran against the built program, as two copies on one Postgres 15.
- **Costs.** 9,600 random purchases, sales, returns, voids and amendments, with many ties of date, amounts from 0 to the limit, renames and closings. Which were refused, and the costs, refunds, lots and monthly margins, matched a separate model of NOTES.md. No closed month or earlier correction changed.
- **Odd input.** The limits of names, amounts, units, dates, months and paging. Names in Turkish and Greek, with odd spaces, with NUL, and with 200 characters that grow when they're compared. Strangers, and an `idempotency-key` that's reused for another request or by another clerk.
- **At once.** For 70 seconds, twelve clerks renamed, added, sold, amended and took returns, while ten months were closed and one copy was killed five times. No sale was lost or doubled, no look-alike appeared, and the closed months stayed the same.
- **Upgrading** from the build before renames, while it was busy. No request failed, and its closed month and corrections read the same on this build after a rename.
- **Size,** with the earlier entries loaded by SQL. A late delivery took 15 seconds for 100,000 sales with 20,000 returns, 54 for 500,000 sales and 100 for 1,000,000. Renaming their customer and product every 10 seconds didn't slow the one for 500,000. Renaming the customer ten times a second did, to 277 seconds in one run and past the 5-minute limit in another, which saved nothing. No clerk would do that, so I don't count it.

### For the owner to decide
I saw each of these. They look deliberate, but could hurt someone.
1. **A retry after a day is recorded twice.** README.md says that under an `idempotency-key` "a retry won't record it twice", and gives no limit, but a key lasts 24 hours. I moved a key's expiry back by a day and sent its purchase again, which made a second purchase. A client that sends Friday's unanswered requests again on Monday could double them. Should keys last longer, or should README.md give the limit?
2. **A mistyped year is accepted, and changes margins.** A purchase dated 0026-12-20, for 2026-12-20, got 201 and became the oldest. That took the cost of a sale on 2026-12-03 from 40.00 to 200.00. It's explained as a correction and can be amended, but if the month is closed first, it keeps the wrong margin. Should there be an earliest date?
3. **An invisible character gets past the rule for names.** With a customer "Cafe", another was renamed to "Cafe" and a zero-width space (U+200B), and also to "Cafe" and U+FEFF. Pasted text can have those. The two look the same in every list, their margins are apart, and they can't be merged. A name that's only a text direction mark (U+200E) is accepted too, and shows as nothing.
4. **A closed month keeps a name that may now be someone else's.** Customer 1 was renamed from "Conrer Deli", and a new customer was then added as "conrer deli". The closed month still lists customer 1 as "Conrer Deli", so only the id tells the accountant which is meant. The ticket has the margin reports use the new name. This is the open question in NOTES.md.
5. **An older copy that's left running changes a closed month.** After a rename through this build, a copy from before renames showed the new name in a closed month. README.md says to stop such copies, but nothing makes sure of it.
