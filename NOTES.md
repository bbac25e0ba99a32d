# Notes
## Rules that must always hold
1. Rolled-over hours are used oldest first, and never after the expiry that they were granted with.
2. A client never pays overage on a retainer while it has hours left, and no hour is used twice.
3. Billing increments change what is charged, but never the minutes recorded as worked. Nor does a change of terms or a trial alter those. Within a month, work that's split at midnight is billed as the same minutes in one piece would be.
4. Every minute that I spend and every cent that I earn is counted once in my true rate.
5. A client is flagged as underpaying only after `months_to_flag` consecutive finished months below my target rate, with no idle month among them. Each has to be covered by one of their contracts, and fall short even with the worth of their prepaid minutes.
6. A client sees only their own billable usage, and another freelancer sees nothing of mine. That covers what my records hold and whose they are, and not the count of rows in the whole service.
7. Once a project's last month is over, its months' earnings add up to its fee, and they never exceed it.
8. Adding, replacing or removing a change alters nothing in any earlier month's statement, so a client can't learn of a change before its month.
9. `next_month_minutes` never counts a minute that has been used, or that expires at the end of the statement's month. My client and I are shown the same figure.
10. Once my token has been replaced, no token issued before then can sign in as me or as one of my clients.

## Other rules
- A minute is logged once, so entries can't overlap, going by the clock's face. An entry can't run past midnight, or be on a day that hasn't come in the freelancer's time zone.
- The client that I switch to bears the switch, whenever the entry before it on the same day was another client's.
- Billable time has to be within its contract's months. Unbilled time, such as a pitch or chasing an invoice, can be outside them.
- A contract with entries can't be deleted, and nor can a client with contracts.
- A contract's charge for a month is rounded to the nearest cent.
- A retainer runs for whole calendar months, with no proration. Its unused hours expire when it ends.
- All hours are used oldest first, so rolled-over ones go before the month's own, and older ones before newer ones that expire sooner.
- Hours survive a change of terms, and keep the `rollover_months` and the cap of the month that granted them.
- Hours never pass from one contract to another.
- A retainer's `next_month_minutes` is all that the statement's month carries forward, plus a month's included minutes on that same month's terms (rule 8). It's 0 in the retainer's last month.
- A fixed fee is charged in the project's last month, and earned in step with its billable time. Until the project is finished, that's measured against its estimate.
- Nothing is locked. A correction to an entry, a contract or a setting applies to past months too, so a new price goes in a change.
- Whatever a change leaves out of `rounding` follows the month before it, even if that month's rounding is corrected later. A change that was saved with both fields keeps both, even if it was sent only one.
- A trial isn't held to the rules on a change's month or to the limit of 50 changes.
- A client's statement has their contracts' titles, so a title isn't private. An entry's note is, and so is a contract's id, which counts the contracts before it.
- Among clients, their contracts and the kinds, lines that earned something and took no time come first, then those with a rate, then those with neither time nor earnings. Lines within the first or last group are ties, whatever they earned.
- Clients or contracts that tie go in the order that they were added, and kinds in the order that their earliest listed contracts were.
- A break-even rate or fee is rounded up to the cent. A retainer's is one fee for all of the period's months, whatever their own fees were, and keeps the overage as it was charged. A fixed fee's is for the whole project, with what's left of its estimate.
- A project counts as finished only once its last month is over, in my time zone.
- A month is below the target if a client's contracts together earned too little for the time they took, even with the worth of their prepaid minutes, by at least a cent for each one that took any. That allows for their rounding, so a month can show a shortfall of a few cents without being below the target.
- A client's month is *idle* if they took no time, earned me nothing, and have a contract that covers it. It isn't below the target. Once a run has reached `months_to_flag`, an idle month neither ends it nor adds to it, and later months below the target add to it. Before that, an idle month ends the run. Any other month that isn't below the target ends it too, including one with a fee and no time.
- A ranking's flags are as of its last month, and look back before its first. The present month never counts toward a flag or against one.
- There's no statement for a month until it has begun in some time zone. That's when a client can first see a change for that month, even if it hasn't yet begun in mine.
- I can send 200,000 writes a day, unless WRITES_PER_DAY is set. Revoking a client's token counts as one, but works at the limit too.
- A request that signed in just before my token was replaced may still finish, but it can't issue a token.
- A revocation's Idempotency-Key is compared only with those of my other revocations.
