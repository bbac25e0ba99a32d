# What Each Client Really Pays
An HTTP service, on Postgres, that ranks a freelancer's clients by what an hour spent on each really earns. She logs time against hourly jobs, fixed-price projects and retainers. The service applies each contract's rounding, rollover and overage, and divides the earnings by all the time spent, including unbilled time and an allowance for switching between clients. Clients can see their own billable usage, and nothing else.

## Running it
Postgres 14 or later has to be installed.

    export ADMIN_TOKEN=$(openssl rand -hex 16)
    stet run    # builds it, and serves http://127.0.0.1:8080 on a development database

For production, `stet release` builds it in out/. It reads ADMIN_TOKEN and DATABASE_URL, and optionally HOST, PORT, HOSTS (the names that it answers to) and WRITES_PER_DAY.

With the same ADMIN_TOKEN in another shell, on an empty database:

```sh
api() { curl -s "127.0.0.1:8080$2" -H "Authorization: Bearer $1" ${3:+--json} ${3:+"$3"} ${4:+-X$4}; echo; }
ANN=$(api $ADMIN_TOKEN /freelancers '{"name": "Ann", "target_rate": 100}' | jq -r .token)

api $ANN /clients '{"name": "Acme"}'
api $ANN /clients/1/contracts '{"title": "Support", "first_month": "2026-10", "terms": {"kind": "retainer",
  "monthly_fee": 1000, "included_minutes": 600, "overage_rate": 90, "rollover_months": 2}}'
api $ANN /clients '{"name": "Bolt"}'
api $ANN /clients/2/contracts '{"title": "Fixes", "first_month": "2026-10",
  "terms": {"kind": "hourly", "rate": 120}, "rounding": {"increment_minutes": 15}}'

api $ANN /entries '{"contract_id": 1, "day": "2026-10-05", "start": "08:00", "minutes": 540}'
api $ANN /entries '{"contract_id": 2, "day": "2026-10-06", "start": "09:00", "minutes": 50}'
api $ANN /entries '{"contract_id": 1, "day": "2026-10-06", "start": "10:00", "minutes": 195, "billable": false}'

# Bolt pays 144.00 an hour. Acme seems to pay 111.11, but really pays 80.00.
api $ANN '/ranking?from=2026-10&to=2026-10' | jq -c '.clients[] | {name, billed_rate, true_rate}'

# Acme sees 540 minutes used and 60 carried forward, so next month starts with 660.
ACME=$(api $ANN /clients/1/token '{}' | jq -r .token)
api $ACME /usage/2026-10

# A fee of 1,250 would have brought Acme from 80.00 an hour up to the target.
NEW='{"terms": {"kind": "retainer", "monthly_fee": 1250, "included_minutes": 600, "overage_rate": 110,
  "rollover_months": 2}}'
api $ANN '/contracts/1/trial?from=2026-10&to=2026-10' "$NEW" | jq -c '[.actual, .tried] | map(.true_rate)'

# Raise it from November. October still costs 1000.00, and Acme keeps its 60 minutes.
api $ANN /contracts/1/changes/2026-11 "$NEW" PUT
api $ACME /usage/2026-11
```

## Routes
Every caller sends a bearer token, which is shown only when it's issued.

| Caller | Route | What it does |
|-|-|-|
| Admin | `POST /freelancers` | Adds a freelancer from her settings, and returns her `id` and `token` |
| Admin | `POST /freelancers/:id/token` | Replaces her token, and ends all of her clients' |
| Freelancer | `GET`, `PATCH /me` | Her settings |
| Freelancer | `POST`, `GET /clients`; `PATCH`, `DELETE /clients/:id` | Her clients, each with a `name` |
| Freelancer | `POST`, `DELETE /clients/:id/token` | Issues or revokes a client's token |
| Freelancer | `POST`, `GET /clients/:id/contracts`; `GET`, `PATCH`, `DELETE /contracts/:id` | A client's contracts |
| Freelancer | `PUT`, `DELETE /contracts/:id/changes/:month` | Sets or removes the terms that apply from a month |
| Freelancer | `POST /contracts/:id/trial` | What other terms would have paid |
| Freelancer | `POST`, `GET /entries`; `PATCH`, `DELETE /entries/:id` | Her time. The list can take `contract_id`, `from` and `to` |
| Freelancer | `GET /ranking` | Clients, their contracts and the kinds of contract, best first, with flags |
| Freelancer | `GET /clients/:id/months` | One client's figures for each month |
| Freelancer | `GET /clients/:id/usage/:month` | What that client sees, with each line's `contract_id` |
| Client | `GET /usage/:month` | Each contract's billed minutes and charge, and a retainer's allowance, overage and `next_month_minutes` |
| Anyone | `GET /healthz` | Whether it's up |

The two reports and a trial take months as `from` and `to`, and by default cover the last twelve finished ones. Add `to=` the present month to include it. A list has `items`, and a `next` to pass as `after`. A PATCH changes just the fields that it sends. A write can be retried safely for a day with an `Idempotency-Key` header. A token is never sent twice, so a retry of a `POST` to a `/token` route issues another. Revoking when there's no token succeeds and stores nothing, not even its key, so a retry of that runs again. A retry of `POST /freelancers` gets 409 without the first one's id or token, so add her again under a new key.

If your token leaks, have the admin replace it. That ends all of your clients' tokens too, including any that a thief issued, so issue each client a new one.

Defaults are in brackets. Amounts are in the freelancer's one currency, with up to two decimal places.
- **Settings:** `name`, `target_rate`, `switch_minutes` (15), `months_to_flag` (3) and `time_zone` (UTC).
- **A contract:** `title`, `terms`, `first_month`, `last_month` (none), and `rounding`, which has `increment_minutes` (1) and a `direction` of `up`, `nearest` or `down` (up).
- **Its terms** have a `kind`, which can't be changed later:
  - `hourly` has a `rate`.
  - `fixed` has a `fee` and `estimated_minutes`. The fee is charged in `last_month`. The project counts as finished once that month is over in your time zone, and until then its earnings and break-even fee go by the estimate. If you finish early, lower the estimate to the minutes billed to see the final figures at once. A project with no billed minutes has to wait.
  - `retainer` has a `monthly_fee`, `included_minutes`, an `overage_rate`, `rollover_months` (0), for how long unused minutes last, and `rollover_cap_minutes` (none), for how many of a month's can roll over.
- **A change or a trial:** whole `terms`, and an optional `rounding`, either of whose fields can be left out.
- **An entry:** `contract_id`, `day`, `start`, `minutes`, `billable` (true) and a private `note`.

Log a project's own work as billable, though its fee is fixed. The fee is earned in step with billable time, so a project whose time is all unbilled earns nothing until it's finished, and even a client who pays well can be flagged.

An entry can't run past midnight, so log the rest from 00:00 the next day. Billable parts that meet at midnight on one contract are rounded once, as their total, however many there are. Parts in different months are still rounded separately, as is every other billable entry.

Entries can't overlap, and that goes by the clock's face. So when the clocks go back, work in the repeated hour can be refused as logged already, and has to be given another start.

An account holds up to 1,000 clients, 1,000 contracts with 50 changes each, and 100,000 entries, in the years 2000 to 2099. No price can be over 100,000,000. A freelancer can send WRITES_PER_DAY writes (200,000) in any 24 hours, and then gets 429, except that she can always revoke a client's token. Each copy of the server keeps its own count, from when it started.

Some other limits:
- Deleting a contract with no entries erases its past fees, so set `last_month` to end one.
- A build from before changes of terms ignores them, so don't go back to one. Nor go back to one from before a change could set just part of its `rounding`, which would reset the rest.
- At the limit of writes, even a retry of a saved write gets 429.
- `/healthz` doesn't check the database, and an unknown name in a query is ignored.

## Next month's minutes
Each retainer's line in a statement has `next_month_minutes`: the minutes that it starts the following month with, before any work then. That's all that the statement's month carries forward, plus a month's included minutes. It's 0 in the retainer's last month. In the present month it goes by the time logged so far, so it can fall. Hourly and fixed-fee lines don't have it, and there's no total.

The included minutes are those of the statement's own month, because a change never alters an earlier statement. So if you change them from November, October's figure still counts the old number, even once November has begun. November's allowance has the new one.

## Changing a price
A change applies from its month, past or future, until the next one. Whatever it leaves out of `rounding` goes on from the month before. A contract lists its `changes`, earliest first and with just the fields of `rounding` that each sets, and a PUT replaces any for that month. A PATCH corrects the contract's own terms and rounding, which apply until its first change, and can't set `changes`.

Only hourly contracts and retainers take changes or trials, and only with terms of their own kind (400). A change has to stay after `first_month`, and no later than any `last_month` (409). Rolled-over hours survive it, with the expiry and the cap that they were granted with.

A trial's `actual` and `tried` have the figures below, for that contract alone, but no `break_even_fee` or flag. `tried` has the new terms in all of the period's months, in place of any changes there. Each month keeps its own value for any field of `rounding` that the trial leaves out. Earlier months, and the hours that they rolled over, stay as they were. A trial saves nothing, and doesn't count as a write.

## The figures
| Field | Meaning |
|-|-|
| `spent_minutes` | `worked_minutes`, which include `unbilled_minutes`, plus `switching_minutes` |
| `true_rate` | `earned` for each hour spent |
| `billed_rate` | `earned` for each hour billed, which is what the work seems to pay |
| `break_even_rate` | What each billed hour has to earn for the true rate to reach the target |
| `break_even_fee` | The monthly or fixed fee at which that contract would reach it |
| `shortfall` | How much more the time spent would have earned at the target rate |
| `underpaying` | Whether `months_below_target`, the latest run of finished months, has reached `months_to_flag` |

A client isn't flagged for using hours that they've already paid for. A retainer's *prepaid* minutes in a month are any billed ones beyond that month's included minutes and its overage. They're worth that month's fee times their number, divided by its included minutes and rounded up to the cent, or nothing if it includes none. That's added to the earnings in judging `below_target`, and to no other figure, so a month can show a `shortfall` without being below the target.

A month that none of a client's contracts covers is never below the target, so it ends a run. Its time still counts in every figure.

Once a client is flagged, an idle month neither ends their run nor adds to it, so a holiday clears no flag. A month is idle if they took no time, earned you nothing, and have a contract that covers it.

A rate is null if there was no time to divide by. NOTES.md has the finer rules.

## What's proved, and what's tested
The proofs begin with the rows that a request has read, and end with the statement or report that's made from them. They say that an answer is right, and not that every request gets one. The numbers in brackets are NOTES.md's rules.

**Proved of a statement**
- It has one line for each of the client's contracts that covers the month, and its charge is their sum. A line's billed minutes are that contract's billable entries in the month, rounded as the contract says for that month. Entries that meet at midnight are rounded once, as their total, and no others are rounded together [3]. That takes it that they were read in order of time.
- A month has the terms of the latest change that has begun, or else the contract's own. Each field of its rounding is its own change's, or else the month before's.
- An hourly month costs its billed minutes at the rate, to the nearest cent. A retainer's costs its fee, plus its overage at the overage rate. A fixed fee is charged once, in the last month.
- A retainer's hours are used oldest first, never after they expire, and never twice. Unused ones roll over as the terms of the month that granted them say, and there's overage only when none are left [1, 2].
- Only a retainer's line has `next_month_minutes`. It's 0 in the last month. Otherwise it's the minutes carried forward, none of them used or expiring [9], plus the included minutes of the statement's own month. If a change alters those from the next month, that month starts with a different number.
- Adding, replacing or removing a change leaves the contract's other changes alone, and makes no difference to any earlier month's statement [8].
- A month's charge and hours are the same in its statement as in the bills that a report is made from.
- Unbilled time, switches and work for other clients make no difference to a statement. A client is sent it with nothing added and no contract's id [6].

**Proved of the reports**
- A contract's month has each minute logged in it once, whatever the rounding and the changes, and an allowance for each switch. It earns what it's charged, unless its fee is fixed [3, 4].
- A fixed fee is shared among the project's months by their billed minutes, to within a cent. Those are measured against the estimate until the project overruns it or is finished. The shares never exceed the fee, and add up to it once the project is finished [7].
- A switch is counted exactly when an entry follows another client's on the same day, and goes to the later entry's contract.
- Each line for a contract, a client, a kind or a client's month has the earnings and the time of just its own contracts and months. A client's contracts add up to the client, and the kinds add up to `overall` [4].
- The clients add up to `overall` too, and its minutes worked and switching are those of the period's entries [4]. This takes it that each entry has one contract, and each contract one client, which the database's keys enforce.
- On every line, the true and billed rates are right to the nearest cent, the break-even rate is the least that reaches the target, and the shortfall is the whole cents that are missing. A break-even fee is the least that pays for the time at the target rate, as NOTES.md defines it.
- A ranking has each client once. Its clients, their contracts and its kinds are in order of true rate, after any that earned something and took no time. Clients with neither time nor earnings are last.
- A client's month is below the target exactly when one of their contracts covers it, and their contracts together fall short by at least a cent for each one that took time, even with the worth of their prepaid minutes, as that's defined above [5]. So rounding a charge to the cent never puts them below it. Apart from those minutes, each month is judged by itself, however well the others paid.
- A client is flagged once `months_to_flag` finished months in a row are below the target, with no idle month among them [5]. The flag lasts until a finished month is neither idle nor below the target. `months_below_target` counts the latest run, without its idle months.
- A trial's `actual` agrees with the ranking's line for that contract. Its `tried` has the figures of the same work, with the new terms in each of the period's months and the earlier months left alone. Both have the same minutes worked and spent [3].

**Checked as it runs.** The database checks on every write that entries don't overlap, and that billable time and changes are within their contract's months. Arithmetic is checked for overflow.

**Only tested**
- The SQL: what's saved, which rows a caller's request reads, and that entries are read in order of time. So too are signing in, that replacing a freelancer's token ends her clients' even as more are being issued [10], the quotas, the limit on writes and revoking a token at it, reading a request, and writing its JSON.
- That a freelancer's routes send the report, trial or statement that she asked for, unchanged, and save just the change that she sent.
- That she and her client are sent the same `next_month_minutes` [9], and that it's what the following month's statement has available, unless the included minutes change then.
- Which month is the present one, which period a report covers, the order of ties, and the names and titles in a ranking.
- That a ranking leaves out the contracts and kinds with neither time nor earnings in its period.
- The rest of rule 6: that a client sees only their own usage, and another freelancer sees nothing of yours. One test tries a freelancer's and a client's tokens on another's data, on every route but the admin's two. Two more play a scene with different secrets, call every route as an outsider, and compare each reply and refusal. A client can't tell that there's any unbilled time, note, change of settings, change for a later month or other client. Another freelancer can't tell what the rows hold, but her ids do tell her how many have been added, since clients, contracts and entries are each numbered across the whole service. Nothing checks how long a reply takes.

The tests run the server on a real Postgres, with races, lost replies and generated requests. test/compare.py compares the whole of each report, trial and statement from the built server with a plain model, before and after changes and corrections. test/largest.py runs it on a full account, where a report takes up to a few seconds. test/revoking.py checks that a flood of revocations takes no disk.
