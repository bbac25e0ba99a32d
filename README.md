# What Each Client Really Pays
This is an HTTP service that ranks a freelancer's clients by what an hour spent on each really earns. You log time against hourly jobs, fixed-price projects and retainers, which are monthly fees that cover a set number of hours. The service applies each contract's rounding, rollover and overage, and keeps its data in Postgres.

It gives you two rates for each client. The **billed rate** is what they seem to pay: what you earn from them for each hour that you bill. The **true rate** divides the same earnings by all the time that they take, including unbilled time and an allowance for switching between clients. A client who stays below your **target rate** for months is flagged as underpaying. Clients can see their own billable usage, and nothing else.

## Trying it
You need Stet, and Postgres 14 or later. The example also uses bash, jq, and curl 7.82 or later.

This builds the service, and serves it at http://127.0.0.1:8080 on a development database:

```sh
ADMIN_TOKEN=only-for-trying-it-out stet run
```

Run the rest in another shell. Its ids assume that the database starts empty.

```sh
# api TOKEN PATH [BODY [METHOD]]
api() { curl -s "127.0.0.1:8080$2" -H "Authorization: Bearer $1" ${3:+--json} ${3:+"$3"} ${4:+-X$4}; echo; }
ANN=$(api only-for-trying-it-out /freelancers '{"name": "Ann", "target_rate": 100}' | jq -r .token)

api $ANN /clients '{"name": "Acme"}'
api $ANN /clients/1/contracts '{"title": "Support", "first_month": "2026-10", "terms": {"kind": "retainer",
  "monthly_fee": 1000, "included_minutes": 600, "overage_rate": 90, "rollover_months": 2}}'
api $ANN /clients '{"name": "Bolt"}'
api $ANN /clients/2/contracts '{"title": "Fixes", "first_month": "2026-10",
  "terms": {"kind": "hourly", "rate": 120}, "rounding": {"increment_minutes": 15}}'

api $ANN /entries '{"contract_id": 1, "day": "2026-10-05", "start": "08:00", "minutes": 540}'
api $ANN /entries '{"contract_id": 2, "day": "2026-10-06", "start": "09:00", "minutes": 50}'
api $ANN /entries '{"contract_id": 1, "day": "2026-10-06", "start": "10:00", "minutes": 195, "billable": false}'

# Bolt pays 144.00 an hour. Acme seems to pay 111.11, but really pays 80.00.
api $ANN '/ranking?from=2026-10&to=2026-10' | jq -c '.clients[] | {name, billed_rate, true_rate}'

# Acme sees 540 minutes used and 60 carried forward, so next month starts with 660.
ACME=$(api $ANN /clients/1/token '{}' | jq -r .token)
api $ACME /usage/2026-10

# A fee of 1,250 would have brought Acme from 80.00 an hour up to the target.
NEW='{"terms": {"kind": "retainer", "monthly_fee": 1250, "included_minutes": 600, "overage_rate": 110,
  "rollover_months": 2}}'
api $ANN '/contracts/1/trial?from=2026-10&to=2026-10' "$NEW" | jq -c '[.actual, .tried] | map(.true_rate)'

# Raise it from November. October still costs 1000.00, and Acme keeps its 60 minutes.
api $ANN /contracts/1/changes/2026-11 "$NEW" PUT
api $ACME /usage/2026-11
```

## The figures
There are two reports: the ranking, and one client's months. Amounts are in your one currency, with up to two decimal places. A rate is null if there was no time to divide by.

| Field | Meaning |
|-|-|
| `spent_minutes` | `worked_minutes`, which include `unbilled_minutes`, plus `switching_minutes` |
| `switching_minutes` | Your `switch_minutes` for each of the client's entries that follows another client's on the same day |
| `billed_minutes` | The billable minutes, after rounding |
| `true_rate` | `earned` for each hour spent |
| `billed_rate` | `earned` for each hour billed |
| `shortfall` | How much more the time spent would have earned at the target rate |
| `break_even_rate` | What each billed hour has to earn for the true rate to reach the target |
| `break_even_fee` | The monthly or fixed fee at which a contract would reach it |
| `below_target` | Whether a client's contracts together earned too little in a month for the time that they took |
| `underpaying` | Whether `months_below_target`, the latest run of finished months, has reached your `months_to_flag` |

### When a client is flagged
A month that isn't below the target ends a run, with one exception. Once a client is flagged, an *idle* month neither ends their run nor adds to it, so a holiday clears no flag. A month is idle if they took no time, earned you nothing, and have a contract that covers it.

A month that none of a client's contracts covers is never below the target. Its time still counts in every figure.

A client isn't flagged for using hours that they've already paid for. A retainer's *prepaid* minutes in a month are any billed ones beyond that month's included minutes and its overage. They're worth that month's fee times their number, divided by its included minutes and rounded up to the cent, or nothing if it includes none. That's added to the earnings in judging `below_target`, and to no other figure, so a month can show a `shortfall` without being below the target.

## Routes
Every route but `/healthz` needs a bearer token, which is shown only when it's issued.

| Caller | Route | What it does |
|-|-|-|
| Admin | `POST /freelancers` | Adds a freelancer from her settings, and returns her `id` and `token` |
| Admin | `POST /freelancers/:id/token` | Replaces her token, and ends all of her clients' |
| Freelancer | `GET`, `PATCH /me` | Her settings |
| Freelancer | `POST`, `GET /clients`; `PATCH`, `DELETE /clients/:id` | Her clients, each with a `name` |
| Freelancer | `POST`, `DELETE /clients/:id/token` | Issues or revokes a client's token |
| Freelancer | `POST`, `GET /clients/:id/contracts`; `GET`, `PATCH`, `DELETE /contracts/:id` | A client's contracts |
| Freelancer | `PUT`, `DELETE /contracts/:id/changes/:month` | Sets or removes the terms that apply from a month |
| Freelancer | `POST /contracts/:id/trial` | What other terms would have paid |
| Freelancer | `POST`, `GET /entries`; `PATCH`, `DELETE /entries/:id` | Her time. The list can take `contract_id`, `from` and `to` |
| Freelancer | `GET /ranking` | Clients, their contracts and the kinds of contract, best first, with flags |
| Freelancer | `GET /clients/:id/months` | One client's figures for each month |
| Freelancer | `GET /clients/:id/usage/:month` | That client's statement, with each line's `contract_id` |
| Client | `GET /usage/:month` | Their statement for the month |
| Anyone | `GET /healthz` | Whether the server is up. It doesn't check the database |

The reports and a trial take months as `from` and `to`, and by default cover the last twelve finished ones. Add `to=` the present month to include it. An unknown name in a query is ignored. A list has `items`, and a `next` to pass as `after`. A PATCH corrects just the fields that it sends.

## Using it
Defaults are in brackets. Your settings are `name`, `target_rate`, `switch_minutes` (15), `months_to_flag` (3) and `time_zone` (UTC).

### Contracts
A contract has a `title`, `terms`, a `first_month`, a `last_month` (none) and a `rounding`, which has `increment_minutes` (1) and a `direction` of `up`, `nearest` or `down` (up). Its charge for a month is rounded to the nearest cent. Its terms have a `kind`, which can't be altered later:
- `hourly` has a `rate`.
- `fixed` has a `fee` and `estimated_minutes`.
- `retainer` has a `monthly_fee`, `included_minutes`, an `overage_rate`, `rollover_months` (0), for how long unused minutes last, and `rollover_cap_minutes` (none), for how many of a month's can roll over.

To end a contract, set its `last_month`. Deleting one erases its past fees.

A fixed fee is charged in `last_month`, but earned in step with billable time. So log a project's own work as billable, or it earns nothing until it's finished, and even a client who pays well can be flagged. It counts as finished once its last month is over in your time zone, and until then its earnings and break-even fee go by the estimate. If you finish early, lower the estimate to the minutes billed to see the final figures at once. A project with no billed minutes has to wait.

### Logging time
An entry has a `contract_id`, a `day`, a `start`, `minutes`, `billable` (true) and a private `note`. Billable time has to be within its contract's months. Unbilled time, such as a pitch or chasing an invoice, can be outside them.

An entry can't run past midnight, so log the rest from 00:00 the next day. Billable parts that meet at midnight on one contract are rounded once, as their total, however many there are. Parts in different months are rounded separately, as is every other billable entry.

Entries can't overlap, and that goes by the clock's face. So when the clocks go back, work in the repeated hour can be refused as logged already, and has to be given another start.

### Statements
A statement has a line for each contract that covers the month, with its billed minutes and its charge. A retainer's line also has its allowance, its overage and `next_month_minutes`, which is what it starts the following month with. That's all that the statement's month carries forward, plus a month's included minutes, or 0 in the retainer's last month. In the present month it goes by the time logged so far, so it can fall. It isn't totaled across retainers.

The included minutes are those of the statement's own month, because a change never alters an earlier statement. So if you change them from November, October's figure still counts the old number, even once November has begun. November's allowance has the new one.

### Changing a price
A *correction*, which is a PATCH to an entry, a contract or a setting, applies to past months too. So a new price goes in a *change*, which applies from its month, past or future, until the next one. The contract's own terms and rounding apply until its first change.

A change has whole `terms` and an optional `rounding`. Whatever it leaves out of `rounding` goes on from the month before, even if that's corrected later. Rolled-over hours survive it, with the expiry and the cap that they were granted with. A contract lists its `changes`, earliest first and with just the fields of `rounding` that each sets. A PUT replaces any for that month, and a PATCH can't set them.

Only hourly contracts and retainers take changes or trials, and only with terms of their own kind (400). A change has to stay after `first_month`, and no later than any `last_month` (409).

### Trying a price
A *trial* takes the same body as a change, but saves nothing and doesn't count as a write. Its `actual` and `tried` have the figures for that contract alone, with no `break_even_fee` or flag. `tried` has the new terms in all of the period's months, in place of any changes there. Each month keeps its own value for any field of `rounding` that the trial leaves out. Earlier months, and the hours that they rolled over, stay as they were.

### If your token leaks
Have the admin replace it. That ends all of your clients' tokens too, including any that a thief issued, so issue each client a new one.

### Retrying a write
A write can be retried safely for a day with an `Idempotency-Key` header. There are three exceptions:
- A token is never sent twice, so a retry of a `POST` to a `/token` route issues another.
- A retry of `POST /freelancers` gets 409 without the first one's id or token, so add her again under a new key.
- Revoking when there's no token succeeds and stores nothing, not even its key, so a retry of that runs again.

### Limits
An account holds up to 1,000 clients, 1,000 contracts with 50 changes each, and 100,000 entries, in the years 2000 to 2099. On a full one, a report takes up to a few seconds. No price can be over 100,000,000.

You can send WRITES_PER_DAY writes (200,000) in any 24 hours. After that you get 429, even for a retry of a saved write. Revoking a client's token counts as a write, but works at the limit too. Each copy of the server keeps its own count, from when it started.

## Running it in production
`stet release` builds it in out/. It reads DATABASE_URL and ADMIN_TOKEN, which should be random and has to have at least 16 bytes. It also takes HOST, PORT, HOSTS (the names that it answers to) and WRITES_PER_DAY.

Don't go back to a build from before changes of terms, which would ignore them. Nor go back to one from before a change could set just part of its `rounding`, which would reset the rest.

## What's proved, and what's tested
The arithmetic is proved, from the rows that a request has read to the statement or report that's made from them. The proofs say that an answer is right, and not that every request gets one. The numbers in brackets are the rules in NOTES.md, which also has the finer points.

### Proved
| Subject | What's proved |
|-|-|
| Charges | A statement has each contract that covers the month once, and totals them. Each is rounded and charged by that month's terms, and work that's split at midnight is rounded once [3]. Reports use the same charges and hours. |
| Retainers | Hours are used oldest first, never twice and never after they expire. They roll over as they were granted, and there's overage only when none are left [1, 2]. `next_month_minutes` is as described above [9]. |
| Changes | A change applies until the next. Adding, replacing or removing one alters no other change, and no earlier statement [8]. |
| Privacy | Unbilled time, switches and other clients' work make no difference to a statement. A client is sent it with nothing added and no contract's id [6]. |
| Earnings | A month earns what it's charged, unless its fee is fixed. That's shared by billed minutes, to within a cent. The shares never exceed the fee, and add up to it once the project is finished [7]. |
| Totals | Each minute, switch and cent is counted once, for its own contract and month. Contracts add up to their client, and clients and kinds each add up to `overall` [3, 4]. |
| Figures | Rates, shortfalls and break-even prices are right to the cent. A ranking has each client once, and its lists are best first. |
| Flags | `below_target`, `months_below_target` and `underpaying` follow their rules exactly [5]. Rounding a charge to the cent never puts a month below the target. |
| Trials | `actual` agrees with the ranking. `tried` is the same work on the new terms, with the same time spent [3]. |

### What the proofs assume or leave out
- They assume that entries were read in order of time, which is tested.
- The clients' total and `overall`'s minutes assume that each entry has one contract, and each contract one client. The database's keys enforce that.
- If a change alters a retainer's included minutes, its month doesn't start with the `next_month_minutes` of the month before.
- Apart from prepaid minutes, each month is judged by itself, however well the others paid.

### Checked as it runs
The database checks on every write that entries don't overlap, and that billable time and changes are within their contract's months. Arithmetic is checked for overflow.

### Only tested
- **Storage and requests.** Tests cover what's saved, which rows a request reads, the quotas, the limit on writes, reading a request and writing its JSON.
- **Tokens.** They cover signing in, revoking at the limit of writes, and that replacing your token ends your clients', even as more are being issued [10].
- **Your routes.** They check that you're sent the report, trial or statement that you asked for, unchanged, and that just the change that you sent is saved.
- **Next month's minutes.** They check that you and your client see the same figure [9], and that the following month has that many available, unless its included minutes change.
- **A report's details.** They cover the present month, the period, names, titles, the order of ties, and leaving out contracts and kinds with neither time nor earnings.
- **Who sees what [6].** They call every route as an outsider, and try tokens on another's data on all but the admin's two. A client can't detect unbilled time, notes, your settings, later changes or other clients. Another freelancer can't tell what your rows hold, but her ids do tell her how many the whole service has added. Nothing checks how long a reply takes.

### Running the checks
Run `stet prove`, and then `stet test --scripts`. The tests run the server on a real Postgres, with races, lost replies and generated requests. The scripts also need psql, and Python 3.10 or later:
- test/compare.py compares the whole of each report, trial and statement with the plain model in test/model.py, before and after changes and corrections.
- test/largest.py runs a full account.
- test/revoking.py checks that a flood of revocations takes no disk.
