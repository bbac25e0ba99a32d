#!/usr/bin/env python3
"""Logs random work through the built server, several requests at a time, and compares the whole of
each report, trial and statement with the plain model in model.py. It compares again after
changing some terms, and after correcting some records."""
import calendar
import datetime
import random
import sys
from collections import Counter, namedtuple
from concurrent.futures import ProcessPoolExecutor, ThreadPoolExecutor

sys.dont_write_bytecode = True
import rare_cases
from model import Books, Contract, Entry, name_of
from service import ADMIN, call, running

MONTHS = 14  # The last of them is the present one.
ROUNDING = {"increment": "increment_minutes", "direction": "direction"}  # Each field's name in JSON

# What the server answered: a list of rankings, and each month's line and statement by (client, month).
Replies = namedtuple("Replies", "rankings months statements")


def present():
    """A time zone whose month won't end during the run, and that month."""
    for zone, hours in [("UTC", 0), ("Pacific/Honolulu", -10)]:
        now = datetime.datetime.now(datetime.timezone.utc) + datetime.timedelta(hours=hours)
        if (now + datetime.timedelta(hours=1)).month == now.month:
            return zone, now.year * 12 + now.month - 1


def random_contract(rng, client, now, kind=None):
    first = now - rng.randrange(-1, MONTHS - 1)
    kind = kind or rng.choice(["hourly", "fixed", "retainer"])
    most = {"hourly": 200_00, "fixed": 4000_00, "retainer": 900_00}[kind]
    return Contract(
        id=0,
        client=client,
        title=f"Job {rng.randrange(1000)}",
        kind=kind,
        price=rng.randrange(most) if rng.random() < 0.9 else 0,
        first=first,
        last=rng.choice([None, max(first, now), rng.randrange(first, now + 3)]),
        increment=rng.choice([1, 6, 15, 60]),
        direction=rng.choice(["up", "nearest", "down"]),
        estimate=rng.choice([0, 300, 3000]),
        included=rng.choice([0, 100, rng.randrange(400)]),
        overage_rate=rng.randrange(200_00),
        rollover=rng.choice([0, 1, 2, 3, 6]),
        cap=rng.choice([None, 0, 90]),
    )


def contract_body(contract):
    terms = {
        "hourly": {"rate": contract.price / 100},
        "fixed": {"fee": contract.price / 100, "estimated_minutes": contract.estimate},
        "retainer": {
            "monthly_fee": contract.price / 100,
            "included_minutes": contract.included,
            "overage_rate": contract.overage_rate / 100,
            "rollover_months": contract.rollover,
            "rollover_cap_minutes": contract.cap,
        },
    }
    return {
        "title": contract.title,
        "terms": {"kind": contract.kind, **terms[contract.kind]},
        "rounding": {"increment_minutes": contract.increment, "direction": contract.direction},
        "first_month": name_of(contract.first),
        "last_month": contract.last and name_of(contract.last),
    }


def random_change(rng, contract, now):
    """The fields that a change sets, and its body."""
    other = random_contract(rng, contract.client, now, contract.kind)
    sent = [name for name in ROUNDING if rng.random() < 0.5]
    new = {name: getattr(other, name) for name in ["price", "included", "overage_rate", "rollover", "cap", *sent]}
    body = {"terms": contract_body(other)["terms"]}
    if sent or rng.random() < 0.2:
        body["rounding"] = {ROUNDING[name]: new[name] for name in sent}
    return new, body


def change_terms(rng, me, books):
    """Adds, replaces and removes changes, some of them for months that are still to come."""
    for contract in books.contracts:
        months = range(contract.first + 1, (contract.last or books.now + 2) + 1)
        if contract.kind == "fixed" or not months:
            continue
        for month in rng.choices(months, k=rng.randrange(5)):
            path = f"/contracts/{contract.id}/changes/{name_of(month)}"
            if month in contract.changes and rng.random() < 0.5:
                del contract.changes[month]
                call(me, "DELETE", path)
            else:
                contract.changes[month], body = random_change(rng, contract, books.now)
                call(me, "PUT", path, body)
                listed = {each["month"]: each for each in call(me, "GET", f"/contracts/{contract.id}")["changes"]}
                assert listed[name_of(month)].get("rounding") == body.get("rounding"), (body, listed)


def random_entry(rng, contracts, month, day, start):
    """It stays within one of the day's six blocks of four hours."""
    current = [contract for contract in contracts if contract.covers(month)]
    contract = rng.choice(current if current and rng.random() < 0.8 else contracts)
    billable = contract.covers(month) and rng.random() < 0.8
    return Entry(contract, month, day, start, rng.randrange(1, 241 - start % 240), billable)


def random_night(rng, contracts, month):
    """Work on both sides of a midnight or two. Often a gap, another contract, unbilled time or the
    month's end comes between the parts."""
    days = [(month, day) for day in range(1, calendar.monthrange(month // 12, month % 12 + 1)[1] + 1)]
    days = rng.choice([days[4:6], days[4:7], days[4:7:2], days[-2:] + [(month + 1, 1)]])
    usual = rng.choice([c for c in contracts if c.covers(month)] or contracts)
    for at, (month, day) in enumerate(days):
        start = rng.randrange(1200, 1439) if at == 0 else int(rng.random() < 0.1)
        end = rng.randrange(2, 241) if at == len(days) - 1 else 1440 - (rng.random() < 0.1)
        contract = usual if rng.random() < 0.85 else rng.choice(contracts)
        yield Entry(contract, month, day, start, end - start, contract.covers(month) and rng.random() < 0.9)


def entry_body(entry):
    return {
        "contract_id": entry.contract.id,
        "day": f"{name_of(entry.month)}-{entry.day:02}",
        "start": f"{entry.start // 60:02}:{entry.start % 60:02}",
        "minutes": entry.minutes,
        "billable": entry.billable,
    }


def fill(rng, me, books):
    for name in "ABCDEF":
        books.clients[call(me, "POST", "/clients", {"name": name})["id"]] = name
    for client in rng.choices(list(books.clients), k=9):
        contract = random_contract(rng, client, books.now)
        contract.id = call(me, "POST", f"/clients/{client}/contracts", contract_body(contract))["id"]
        books.contracts.append(contract)

    for month in range(books.now - MONTHS + 1, books.now + 1):
        for day in (1,) if month == books.now else (1, 15, 28):
            for hour in rng.sample(range(0, 24, 4), rng.randrange(6)):
                books.entries.append(random_entry(rng, books.contracts, month, day, hour * 60))

    for month in rng.sample(range(books.now - MONTHS + 1, books.now), 8):
        night = list(random_night(rng, books.contracts, month))
        days = [(e.month, e.day) for e in night]
        books.entries = [e for e in books.entries if (e.month, e.day) not in days] + night

    def log(entry):
        entry.id = call(me, "POST", "/entries", entry_body(entry))["id"]

    with ThreadPoolExecutor(3) as pool:
        list(pool.map(log, rng.sample(books.entries, len(books.entries))))


def correct(rng, me, books):
    """Nothing is locked, so each of these applies to past months too."""
    for old in rng.sample(books.entries, 20):
        books.entries.remove(old)
        if rng.random() < 0.5:
            call(me, "DELETE", f"/entries/{old.id}")
        else:
            books.entries.append(random_entry(rng, books.contracts, old.month, old.day, old.start))
            call(me, "PATCH", f"/entries/{old.id}", entry_body(books.entries[-1]))

    for contract in rng.sample(books.contracts, 4):
        contract.price += rng.randrange(50_00)
        contract.increment, contract.cap, contract.last = 10, rng.choice([None, 30]), None
        call(me, "PATCH", f"/contracts/{contract.id}", contract_body(contract))

    books.target, books.switch_minutes = rng.randrange(60_00, 140_00), rng.randrange(30)
    call(me, "PATCH", "/me", {"target_rate": books.target / 100, "switch_minutes": books.switch_minutes})


def report_months(books):
    return range(books.now - MONTHS, books.now + 1)


def random_periods(rng, books):
    """One that ends with each month."""
    everything = report_months(books)
    return [range(max(to - rng.randrange(6), everything[0]), to + 1) for to in everything]


def random_trials(rng, books):
    """Three for each contract that takes them, as (contract, period, the fields that it sets, body)."""
    trials = []
    for contract in [c for c in books.contracts if c.kind != "fixed"] * 3:
        first, last = sorted(rng.choices(report_months(books), k=2))
        trials.append((contract, range(first, last + 1), *random_change(rng, contract, books.now)))
    return trials


def query(period):
    return f"from={name_of(period[0])}&to={name_of(period[-1])}"


def compare(seed, me, books, periods, trials):
    def check(token, path, expected, body=None):
        found = call(token, "POST" if body else "GET", path, body)
        assert found == expected, (seed, path, body, found, expected)
        return found

    check(me, "/ranking", books.ranking(range(books.now - 12, books.now)))
    rankings = [check(me, f"/ranking?{query(period)}", books.ranking(period)) for period in periods]

    for contract, period, new, body in trials:
        check(me, f"/contracts/{contract.id}/trial?{query(period)}", books.trial(contract, new, period), body)

    everything, months, statements = report_months(books), {}, {}
    for client in books.clients:
        report = check(me, f"/clients/{client}/months?{query(everything)}", books.months(client, everything))
        token = call(me, "POST", f"/clients/{client}/token")["token"]
        for month, line in zip(everything, report["months"]):
            path = f"/usage/{name_of(month)}"
            check(me, f"/clients/{client}{path}", books.statement(client, month, with_ids=True))
            statements[client, month] = check(token, path, books.statement(client, month, with_ids=False))
            months[client, month] = line

    return Replies(rankings, months, statements)


def run(seed):
    """Compares one account at three stages. Returns how often it met each rare case."""
    met = Counter()
    rng = random.Random(seed)
    zone, now = present()
    books = Books(now, rng.randrange(60_00, 140_00), rng.randrange(30), rng.randrange(1, 4))
    me = call(ADMIN, "POST", "/freelancers", {
        "name": "Ann",
        "target_rate": books.target / 100,
        "switch_minutes": books.switch_minutes,
        "months_to_flag": books.months_to_flag,
        "time_zone": zone,
    })["token"]
    for stage in [[fill], [change_terms], [correct, change_terms]]:
        for step in stage:
            step(rng, me, books)
        periods, trials = random_periods(rng, books), random_trials(rng, books)
        replies = compare(seed, me, books, periods, trials)
        for case, is_met in rare_cases.among(books, trials, replies):
            met[case] += is_met
    return met


if __name__ == "__main__":
    total = Counter()
    with running(), ProcessPoolExecutor(2) as pool:  # The model takes most of the time.
        for met in pool.map(run, range(16)):
            total.update(met)

    print(dict(total))
    assert all(total.values()), "the seeds no longer reach every case"
