# Notes
## Rules that must always hold
1. A retainer's hours are used oldest first, even if newer ones expire sooner, so rolled-over ones go before the month's own. None is used after the expiry that it was granted with.
2. A client never pays overage on a retainer while it has hours left, and no hour is used twice.
3. Billing increments change what is charged, but never the minutes recorded as worked. Nor does a change of terms or a trial alter those. Within a month, work that's split at midnight is billed as the same minutes in one piece would be.
4. Every minute that I spend and every cent that I earn is counted once in my true rate.
5. A client is flagged as underpaying only after `months_to_flag` consecutive finished months below my target rate, with no idle month among them. Each has to be covered by one of their contracts, and be below the target even with the worth of their prepaid minutes.
6. A client sees only their own billable usage, and another freelancer sees nothing of mine. That covers what my records hold and whose they are, and not the count of rows in the whole service.
7. Once a project's last month is over, its months' earnings add up to its fee, and they never exceed it.
8. Adding, replacing or removing a change alters nothing in any earlier month's statement, so a client can't learn of a change before its month.
9. `next_month_minutes` never counts a minute that has been used, or that expires at the end of the statement's month. My client and I are shown the same figure.
10. Once my token has been replaced, no token issued before then can sign in as me or as one of my clients. A request that had already signed in may still finish, but it can't issue a token.

## Other rules
- An entry can't be on a day that hasn't come in my time zone.
- A contract with entries can't be deleted, and nor can a client with contracts.
- A retainer runs for whole calendar months, with no proration. Its unused hours expire when it ends, and never pass to another contract.
- A project that overruns its estimate shares its fee by the minutes billed, even before it's finished.
- A change that an earlier build saved with both fields of its `rounding` keeps both, even if it was sent only one.
- A trial isn't held to the rules on a change's month or to the limit of 50 changes.
- There's no statement for a month until it has begun in some time zone. That's when a client can first see a change for that month, even if it hasn't yet begun in mine.
- A client's statement has their contracts' titles, so a title isn't private. A contract's id is, since it counts the contracts before it.
- In each of a ranking's lists, lines that earned something and took no time come first, then those with a true rate, from the highest down, then those with neither time nor earnings. Lines within the first or last group are ties, whatever they earned. Clients or contracts that tie go in the order that they were added, and kinds in the order that their earliest listed contracts were.
- True and billed rates are rounded to the nearest cent, a shortfall down, and a break-even rate or fee up.
- A retainer's break-even fee is one fee for all of the period's months, whatever their own fees were, and keeps the overage as it was charged. A fixed fee's is for the whole project, with what's left of its estimate.
- To be below the target, a month has to be short by at least a cent for each of the client's contracts that took any time. That allows for their rounding.
- A ranking's flags are as of its last month, and look back before its first. The present month never counts toward a flag or against one.
- A revocation's Idempotency-Key is compared only with those of my other revocations.
