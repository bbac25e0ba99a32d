# What Each Client Really Pays
An HTTP service, on Postgres, that ranks a freelancer's clients by what an hour spent on each really earns. She logs time against hourly jobs, fixed-price projects and retainers. The service applies each contract's rounding, rollover and overage, and divides the earnings by all the time spent, including unbilled time and an allowance for switching between clients. Clients can see their own billable usage, and nothing else.

## Running it
Postgres 14 or later has to be installed.

    export ADMIN_TOKEN=$(openssl rand -hex 16)
    stet run    # builds it, and serves http://127.0.0.1:8080 on a development database

For production, `stet release` builds it in out/. It reads ADMIN_TOKEN and DATABASE_URL, and optionally HOST, PORT and HOSTS (the names that it answers to).

With the same ADMIN_TOKEN in another shell, on an empty database:

```sh
api() { curl -s "127.0.0.1:8080$2" -H "Authorization: Bearer $1" ${3:+--json} ${3:+"$3"}; echo; }
ANN=$(api $ADMIN_TOKEN /freelancers '{"name": "Ann", "target_rate": 100}' | jq -r .token)

api $ANN /clients '{"name": "Acme"}'
api $ANN /clients/1/contracts '{"title": "Support", "first_month": "2026-10", "terms": {"kind": "retainer",
  "monthly_fee": 1000, "included_minutes": 600, "overage_rate": 90, "rollover_months": 2}}'
api $ANN /clients '{"name": "Bolt"}'
api $ANN /clients/2/contracts '{"title": "Fixes", "first_month": "2026-10",
  "terms": {"kind": "hourly", "rate": 120}, "rounding": {"increment_minutes": 15}}'

api $ANN /entries '{"contract_id": 1, "day": "2026-10-05", "start": "08:00", "minutes": 540}'
api $ANN /entries '{"contract_id": 2, "day": "2026-10-06", "start": "09:00", "minutes": 50}'
api $ANN /entries '{"contract_id": 1, "day": "2026-10-06", "start": "10:00", "minutes": 195, "billable": false}'

# Bolt pays 144.00 an hour. Acme seems to pay 111.11, but really pays 80.00.
api $ANN '/ranking?from=2026-10&to=2026-10' | jq -c '.clients[] | {name, billed_rate, true_rate}'

# Acme sees 540 minutes used, and 60 carried forward.
ACME=$(api $ANN /clients/1/token '{}' | jq -r .token)
api $ACME /usage/2026-10
```

## Routes
Every caller sends a bearer token, which is shown only when it's issued.

| Caller | Route | What it does |
|-|-|-|
| Admin | `POST /freelancers` | Adds a freelancer from her settings, and returns her `id` and `token` |
| Admin | `POST /freelancers/:id/token` | Replaces her token |
| Freelancer | `GET`, `PATCH /me` | Her settings |
| Freelancer | `POST`, `GET /clients`; `PATCH`, `DELETE /clients/:id` | Her clients, each with a `name` |
| Freelancer | `POST`, `DELETE /clients/:id/token` | Issues or revokes a client's token |
| Freelancer | `POST`, `GET /clients/:id/contracts`; `PATCH`, `DELETE /contracts/:id` | A client's contracts |
| Freelancer | `POST`, `GET /entries`; `PATCH`, `DELETE /entries/:id` | Her time. The list can take `contract_id`, `from` and `to` |
| Freelancer | `GET /ranking` | Clients, their contracts and the kinds of contract, best first, with flags |
| Freelancer | `GET /clients/:id/months` | One client's figures for each month |
| Freelancer | `GET /clients/:id/usage/:month` | What that client sees, with each line's `contract_id` |
| Client | `GET /usage/:month` | Each contract's billed minutes and charge, and a retainer's allowance and overage |
| Anyone | `GET /healthz` | Whether it's up |

The two reports take months as `from` and `to`, and by default cover the last twelve finished ones. Add `to=` the present month to include it. A list has `items`, and a `next` to pass as `after`. A PATCH changes just the fields that it sends. A write can be retried safely with an `Idempotency-Key` header.

Defaults are in brackets. Amounts are in the freelancer's one currency, with up to two decimal places.
- **Settings:** `name`, `target_rate`, `switch_minutes` (15), `months_to_flag` (3) and `time_zone` (UTC).
- **A contract:** `title`, `terms`, `first_month`, `last_month` (none), and `rounding`, which has `increment_minutes` (1) and a `direction` of `up`, `nearest` or `down` (up).
- **Its terms** have a `kind`, which can't be changed later:
  - `hourly` has a `rate`.
  - `fixed` has a `fee` and `estimated_minutes`. Set `last_month` when the project is finished.
  - `retainer` has a `monthly_fee`, `included_minutes`, an `overage_rate`, `rollover_months` (0), for how long unused minutes last, and `rollover_cap_minutes` (none), for how many of a month's can roll over.
- **An entry:** `contract_id`, `day`, `start`, `minutes`, `billable` (true) and a private `note`.

An account holds up to 1,000 clients, 1,000 contracts and 100,000 entries, in the years 2000 to 2099. No price can be over 100,000,000.

## The figures
| Field | Meaning |
|-|-|
| `spent_minutes` | `worked_minutes`, which include `unbilled_minutes`, plus `switching_minutes` |
| `true_rate` | `earned` for each hour spent |
| `billed_rate` | `earned` for each hour billed, which is what the work seems to pay |
| `break_even_rate` | What each billed hour has to earn for the true rate to reach the target |
| `break_even_fee` | The monthly or fixed fee at which that contract would reach it |
| `shortfall` | How much more the time spent would have earned at the target rate |
| `underpaying` | Whether `months_below_target`, the latest run of finished months, has reached `months_to_flag` |

A rate is null if there was no time to divide by. NOTES.md has the finer rules.

## What's proved, and what's tested
These are proved of the functions in src/rules/, for every call that returns:
- A retainer's hours are used oldest first, never after they expire, and never twice. Unused ones roll over as the terms say, and there's overage only when none are left.
- Each entry is rounded to its increment as the contract says. A month's minutes worked are the sum of those logged in it, whatever the rounding.
- A switch is counted exactly when an entry follows another client's on the same day. Putting the entries in order is only tested.
- A fixed fee's monthly shares are each within a cent of their part, and add up to the fee once the project is finished.
- Given some totals, the true rate is right to the nearest cent, and the break-even rate is the least that reaches the target. A ranking of totals loses none, and is in order of true rate.
- Given a client's monthly totals, they're flagged exactly when enough of the latest finished months in a row were below the target.

The rest is only tested. That includes turning minutes into each month's charge, gathering totals by client and period, break-even fees, the SQL, the replies, and who may see what. The tests run the server on a real Postgres, with races, lost replies and generated requests, and try one freelancer's and client's tokens on another's data. Scripts compare the built server with a plain model, and run it on a full account, where a report takes about two seconds.

The database checks on every write that entries don't overlap, and that billable time is within its contract's months. Arithmetic is checked for overflow as it runs.
