# Notes
## Open questions
SPEC.md is silent on these. Each has the answer that the program gives today.
- **Do rolled-over hours go before the month's own?** Yes. All hours are used oldest first, so the client loses as few as possible.
- **Who bears a switch?** The client that she switches to, whenever the entry before it on the same day was another client's.
- **When is a fixed fee earned?** In step with the project's billable time. Until its last month, that's measured against the estimate, so that the first hour doesn't seem to earn the whole fee. If all of its time is logged as unbilled, it earns nothing before its last month, and even a client who pays well can be flagged. Sharing it by all the time worked would avoid that.
- **Is a project finished when its last month begins, or when that's over?** When it begins. So on that day, a project that's a tenth done seems to pay ten times as much in its earlier months, which can clear a flag, and its break-even fee leaves out the work to come. Waiting would avoid that, but understate one that really has finished under its estimate until the month is over.
- **Does a month without work continue a run of bad months?** No. It has no rate, so it ends the run, and clears the flag, even after eleven bad months. So a holiday clears every flag. Such months could be skipped instead.
- **Should a retainer's hours survive a change of price?** They don't. A new price takes a new contract, so the hours that had rolled over expire early, and the client can be charged overage that they'd have covered. Nor do two retainers that run together share their hours. Avoiding it takes prices with dates, or a contract that continues another.
- **Where does a client rank who paid a fee and took no time?** Last, below even the worst payer, since they have no rate. They could as well be first.
- **What happens when the clocks change?** Nothing. Overlaps go by the clock's face, so work in the hour that's repeated can be refused as logged already, and has to be given another start.
- **How many writes may a freelancer send?** 200,000 a day, unless WRITES_PER_DAY is set. There has to be some limit, since each one's reply may be kept for a day. With the longest notes, that many can still take about 2.5 GB.
- **May a freelancer learn how busy the service is?** Today she can. Clients, contracts and entries are each numbered across all freelancers, so the id of her new one tells how many others have been added, though not whose they are or what they hold. With only two freelancers, that falls short of rule 6. Mending it takes random ids, and another way to order lists and ties.

## Rules that must always hold
1. Rolled-over hours are used oldest first, and never after they expire.
2. A client never pays overage on a retainer while it has hours left, and no hour is used twice.
3. Billing increments change what is charged, but never the minutes recorded as worked.
4. Every minute that I spend and every cent that I earn is counted once in my true rate.
5. A client is flagged as underpaying only after enough consecutive months below my target rate.
6. A client sees only their own billable usage, and another freelancer sees nothing of mine.

## Other rules
- A minute is logged once, so entries can't overlap. An entry can't run past midnight, or be on a day that hasn't come in the freelancer's time zone.
- Billable time has to be within its contract's months. Unbilled time, such as a pitch or chasing an invoice, can be outside them.
- A contract with entries can't be deleted, and nor can a client with contracts.
- Each billable entry is rounded by itself, and a contract's charge for a month is rounded to the nearest cent.
- A retainer runs for whole calendar months, with no proration. Its unused hours expire when it ends, and don't pass to another contract.
- A fixed fee is charged in the project's last month.
- Nothing is locked. A correction to an entry, a contract or a setting applies to past months too, so to change a price from now on, end the contract and add another.
- A client's statement has their contracts' titles, so a title isn't private. An entry's note is, and so is a contract's id, which counts the contracts before it.
- Clients with the same true rate are ranked in the order that they were added. Those who took no time have no rate, and come last.
- A break-even rate or fee is rounded up to the cent. A retainer's is for the period asked about, and keeps its overage. A fixed fee's is for the whole project, with what's left of its estimate.
- A project counts as finished from the start of its last month.
- A month is below the target if a client's contracts together earned too little for the time they took, by at least a cent for each one that took any. That allows for their rounding, so a month can show a shortfall of a few cents without being below the target.
- A ranking's flags are as of its last month, and look back before its first. The present month never counts toward a flag or against one.
- There's no statement for a month until it has begun in some time zone.
