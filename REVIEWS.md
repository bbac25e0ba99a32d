# Reviews
## 2027-01-07, at 826b35f
**No bug found.**

### What was tried
All of it was on the running server and Postgres, except that 4 below took a test with a simulated clock.
- **Odd input:** the edges of days, months, prices and ids, NULs and half surrogates, odd time zones, and PATCHes that alter a kind, clear a cap or move an entry out of its contract's months.
- **Strangers:** no token, a wrong one, a revoked one, a client's, another freelancer's and the admin's.
- **Repeats and races:** keys reused for other bodies, routes and callers; 100 writers on one account; and two copies of the server racing an entry and a change against a contract's end, and for its 50 changes.
- **A restart:** the server was killed during 1,000 keyed writes, which were then all sent again. Each was stored once.
- **The arithmetic:** test/model.py on 40 new seeds, and the cases below by hand.
- **A nearly full account:** 1,000 clients, 999 contracts with 50 changes each, and 99,600 entries, nearly all with the longest note. No report took over 2.4 s, 24 at once all succeeded, and paging gave each entry once.

### For the owner to decide
Each follows README.md or NOTES.md, but could hurt a user. The worst is first.

1. **`next_month_minutes` can promise minutes that a client doesn't have.** This is NOTES.md's open question. A retainer from 2026-12 is 1,000 for 600 minutes, with overage at 120 and no rollover. A change cuts it to 300 minutes from 2027-01. Read on January 7, December's statement still shows 600, and a client who uses those in January is charged 1600.00. The ticket's "included minutes that the following month brings" gives 300, but rule 8 forbids that. Should rule 8 give way, at least once the change's month has begun?
2. **A client who paid well can be flagged after their contract has ended.** With a target of 100, an hourly contract at 500 has 1,200 minutes in 2026-09, its only month. Five unbilled minutes go on chasing the invoice in each of the next three. The ranking shows `true_rate` 493.83, `shortfall` 0.00 and `underpaying` true. Should a month that no contract covers count toward a flag?
3. **So can one who uses hours that they've paid for.** With a target of 100, a retainer from 2026-09 is 1,000 for 600 minutes, with `rollover_months` 3. It has no time in September, and 660 minutes in each of the next three months. The ranking shows `true_rate` 121.21, `shortfall` 0.00 and `underpaying` true, since the fee counts in September and its hours later. Is that wanted?
4. **A client can see a new price before its month, by the freelancer's clock.** Hers is America/Los_Angeles, and a change raises the fee to 1,500 from 2027-04. At 03:00 on March 31 there, the client's April statement shows 1500.00. Should it wait for her month?
5. **A late retry of a revocation can end a new token.** Revoke with a key when there's no token, issue one, and send the revocation again with that key. The new token gets 401. README.md warns of this.
6. **A client could guess at a great deal of unbilled time from how long a reply takes.** A statement took 1.6 ms with 500 unbilled entries on the contract, as it did with none, and about 7 ms with 50,000. That seems harmless.

These named gaps were also seen, and the owner has settled them already: a project whose time is all unbilled is flagged; older hours are used before newer ones that expire sooner; a switch is counted however long the break; the hour that the clocks repeat is refused; and ids count everyone's rows.

## 2027-01-07, at f22b1be
**No bug found.** This review looked where the one above didn't, and its six questions still stand.

### What was tried
All of it was on the running server and Postgres.
- **A failing database:** a proxy cut about 900 connections, before and after commits, during 1,600 writes that were retried until they succeeded. Each client and entry was stored once, and each revocation held. With the database away, requests got 503, and they worked again once it was back.
- **An upgrade and a restore:** data written by the build at 7dc37b4 gave the same ranking, entries and statements in this one, apart from `next_month_minutes`. A key from before the upgrade still got its first reply. After `pg_dump` and `pg_restore`, the ranking was the same, and the database still refused overlaps, and time or changes outside a contract's months.
- **Corrections that race,** 300 times each across two copies: pairs that are each allowed but together pass midnight, leave the contract's months or reverse them, and pairs that alter different terms. None broke a rule or lost an update. Of four tokens issued at once, just one worked, and 30 callers racing for the last five places for clients got five.
- **Many freelancers:** 48 at once logged 14,400 entries with no refusal, and each ranking had just its own minutes. A limit of 100 writes let through exactly 100 of 400 from 16 callers.
- **A full account, all sent through the API:** 100,000 entries took 16 minutes, one at a time and with other load beside them, and the ranking then took 0.2 s. While a client asked for 150 statements of 14 MB at once, another freelancer waited at most 0.6 s, and the server stayed under 1 GB.
- **A token replaced in mid-request:** a request whose body was held back still ran if that came within about 3 s, and did nothing after that.
- **Input:** all 598 time zones, partial PATCHes of terms and rounding, duplicate keys, numbers with exponents, damaged page cursors, and README.md's example.

### For the owner to decide
None breaks a rule in README.md or NOTES.md, but each could hurt a user. The worst is first.

1. **Work that passes midnight is rounded twice.** A contract is hourly at 120, in increments of 60 minutes. A 20-minute call from 23:50 is refused with "log the rest on the next day". Logged that way, it's charged 240.00, where the same call at noon is 120.00. Should the two parts be rounded as one?
2. **A change's partial `rounding` resets the rest of it.** A contract is hourly at 120, in increments of 30 minutes, with one entry of 50. A change at the same rate with `"rounding": {"direction": "nearest"}` also sets the increment to 1, so the month costs 100.00 and not 120.00. The same `rounding` in a PATCH keeps the increment. Should a change keep it too?
3. **An older build bills at the old price, with no warning.** With a change from 120 to 500 an hour saved, a statement was 3750.00 from this build and 1660.00 from the one at 7dc37b4, which still starts on the same database. Should builds from before changes be kept from starting, in case of a rollback?
4. **A retainer that has been charged can be deleted, if it has no entries.** One at 1,000 a month had earned 12000.00 with no time logged. After a DELETE, the client has earned 0.00, and a past statement is empty. Should past fees protect a contract, as entries do?
5. **Replacing a freelancer's leaked token leaves her clients' tokens working,** including any that were issued with it. `GET /clients` doesn't say who has one, so she has to revoke every client's. Should the replacement end them too, or README.md tell her to?
6. **Five minutes can flag a client for three months that had met the target.** With a target of 100, an open project is 3,000 for an estimated 1,800 minutes, and has 600 in each of 2026-09 to 2026-11. The ranking to 2026-11 shows 100.00 and no flag. After five more minutes in 2027-01, the same ranking shows 99.72 and `underpaying` true. Should there be a margin below the target?
7. **A write that was saved can get 429 on its retry.** With WRITES_PER_DAY at 3, the third write got 201, and its retry under the same key got 429. A caller who lost the first reply would think that it wasn't saved. Should a retry be let through at the limit?

Three smaller things were seen. A misspelled query name is ignored, so `GET /entries?contract=7` lists every contract's entries. `/healthz` says 200 while the database is away. After a move to a time zone that's a day behind, even the note of the entry just logged can't be corrected until its day comes again.
