# Reviews
## 2027-01-07, at 826b35f
**No bug found.**

### What was tried
All of it was on the running server and Postgres, except that 4 below took a test with a simulated clock.
- **Odd input:** the edges of days, months, prices and ids, NULs and half surrogates, odd time zones, and PATCHes that alter a kind, clear a cap or move an entry out of its contract's months.
- **Strangers:** no token, a wrong one, a revoked one, a client's, another freelancer's and the admin's.
- **Repeats and races:** keys reused for other bodies, routes and callers; 100 writers on one account; and two copies of the server racing an entry and a change against a contract's end, and for its 50 changes.
- **A restart:** the server was killed during 1,000 keyed writes, which were then all sent again. Each was stored once.
- **The arithmetic:** test/model.py on 40 new seeds, and the cases below by hand.
- **A nearly full account:** 1,000 clients, 999 contracts with 50 changes each, and 99,600 entries, nearly all with the longest note. No report took over 2.4 s, 24 at once all succeeded, and paging gave each entry once.

### For the owner to decide
Each follows README.md or NOTES.md, but could hurt a user. The worst is first.

1. **`next_month_minutes` can promise minutes that a client doesn't have.** This is NOTES.md's open question. A retainer from 2026-12 is 1,000 for 600 minutes, with overage at 120 and no rollover. A change cuts it to 300 minutes from 2027-01. Read on January 7, December's statement still shows 600, and a client who uses those in January is charged 1600.00. The ticket's "included minutes that the following month brings" gives 300, but rule 8 forbids that. Should rule 8 give way, at least once the change's month has begun?
2. **A client who paid well can be flagged after their contract has ended.** With a target of 100, an hourly contract at 500 has 1,200 minutes in 2026-09, its only month. Five unbilled minutes go on chasing the invoice in each of the next three. The ranking shows `true_rate` 493.83, `shortfall` 0.00 and `underpaying` true. Should a month that no contract covers count toward a flag?
3. **So can one who uses hours that they've paid for.** With a target of 100, a retainer from 2026-09 is 1,000 for 600 minutes, with `rollover_months` 3. It has no time in September, and 660 minutes in each of the next three months. The ranking shows `true_rate` 121.21, `shortfall` 0.00 and `underpaying` true, since the fee counts in September and its hours later. Is that wanted?
4. **A client can see a new price before its month, by the freelancer's clock.** Hers is America/Los_Angeles, and a change raises the fee to 1,500 from 2027-04. At 03:00 on March 31 there, the client's April statement shows 1500.00. Should it wait for her month?
5. **A late retry of a revocation can end a new token.** Revoke with a key when there's no token, issue one, and send the revocation again with that key. The new token gets 401. README.md warns of this.
6. **A client could guess at a great deal of unbilled time from how long a reply takes.** A statement took 1.6 ms with 500 unbilled entries on the contract, as it did with none, and about 7 ms with 50,000. That seems harmless.

These named gaps were also seen, and the owner has settled them already: a project whose time is all unbilled is flagged; older hours are used before newer ones that expire sooner; a switch is counted however long the break; the hour that the clocks repeat is refused; and ids count everyone's rows.
