#!/usr/bin/env python3
"""Logs random work through the built server, several requests at a time, and compares its answers
with a plain model of README.md's rules. The model counts in cents, and numbers months from 2024-01.
"""
import math
import random
import sys
from concurrent.futures import ThreadPoolExecutor
from fractions import Fraction

sys.dont_write_bytecode = True
from service import ADMIN, call, running

MONTHS = 10


def name_of(month):
    return f"2024-{month + 1:02}"


def nearest(amount):
    return math.floor(amount + Fraction(1, 2))


def billed(contract, entry):
    if not entry["billable"]:
        return 0
    step, direction = contract["rounding"]["increment_minutes"], contract["rounding"]["direction"]
    to_whole = {"up": math.ceil, "nearest": nearest, "down": math.floor}[direction]
    return to_whole(Fraction(entry["minutes"], step)) * step


def earnings(contract, minutes):
    """Maps each of the contract's months to what it earned, given the minutes billed in each."""
    terms, months = contract["terms"], contract["months"]
    if terms["kind"] == "hourly":
        return {m: nearest(Fraction(terms["rate"] * 100 * minutes[m], 60)) for m in months}

    if terms["kind"] == "fixed":
        if sum(minutes) == 0:
            return {months[-1]: terms["fee"] * 100}
        by_end_of = lambda m: terms["fee"] * 100 * sum(minutes[: m + 1]) // sum(minutes)
        return {m: by_end_of(m) - by_end_of(m - 1) for m in months}

    earned, tokens = {}, []  # There's a token for each minute, marked with its month.
    for m in months:
        tokens += [m] * terms["included_minutes"]
        overage, tokens = max(minutes[m] - len(tokens), 0), tokens[minutes[m] :]
        older = [t for t in tokens if t < m]
        tokens = older + tokens[len(older) :][: terms["rollover_cap_minutes"]]
        tokens = [t for t in tokens if t + terms["rollover_months"] > m]
        earned[m] = terms["monthly_fee"] * 100 + nearest(Fraction(terms["overage_rate"] * 100 * overage, 60))
    return earned


def random_contract(rng):
    first = rng.randrange(4)
    months = range(first, rng.randrange(first, MONTHS) + 1)
    retainer = {
        "kind": "retainer",
        "monthly_fee": rng.randrange(900),
        "included_minutes": rng.randrange(400),
        "overage_rate": rng.randrange(200),
        "rollover_months": rng.randrange(4),
        "rollover_cap_minutes": rng.choice([None, 0, 90]),
    }
    hourly = {"kind": "hourly", "rate": rng.randrange(200)}
    fixed = {"kind": "fixed", "fee": rng.randrange(4000), "estimated_minutes": 900}
    return months, {
        "title": "Work",
        "terms": rng.choice([hourly, fixed, retainer]),
        "rounding": {
            "increment_minutes": rng.choice([1, 6, 15, 60]),
            "direction": rng.choice(["up", "nearest", "down"]),
        },
        "first_month": name_of(months[0]),
        "last_month": name_of(months[-1]),
    }


def check(seed):
    rng = random.Random(seed)
    target, switch, to_flag = rng.randrange(60, 140), rng.randrange(30), rng.randrange(1, 4)
    profile = {"name": "Ann", "target_rate": target, "switch_minutes": switch, "months_to_flag": to_flag}
    me = call(ADMIN, "POST", "/freelancers", profile)["token"]
    clients = [call(me, "POST", "/clients", {"name": f"Client {n}"})["id"] for n in range(6)]
    contracts = {}
    for client in rng.choices(clients, k=9):
        months, body = random_contract(rng)
        saved = call(me, "POST", f"/clients/{client}/contracts", body)
        contracts[saved["id"]] = {**body, "client": client, "months": months}

    timeline = []
    for month in range(MONTHS):
        for day in (1, 15, 28):
            for hour in sorted(rng.sample(range(0, 24, 4), rng.randrange(6))):
                id = rng.choice(list(contracts))
                timeline.append((month, {
                    "contract_id": id,
                    "day": f"{name_of(month)}-{day:02}",
                    "start": f"{hour:02}:00",
                    "minutes": rng.randrange(1, 241),
                    "billable": month in contracts[id]["months"] and rng.random() < 0.8,
                }))
    with ThreadPoolExecutor(3) as pool:
        shuffled = rng.sample(timeline, len(timeline))
        list(pool.map(lambda each: call(me, "POST", "/entries", each[1]), shuffled))

    earned, spent, charged = ({client: [0] * MONTHS for client in clients} for _ in range(3))
    minutes, last = {id: [0] * MONTHS for id in contracts}, (None, None)
    for month, entry in timeline:
        contract = contracts[entry["contract_id"]]
        is_switch = last[0] == entry["day"] and last[1] != contract["client"]
        spent[contract["client"]][month] += entry["minutes"] + switch * is_switch
        minutes[entry["contract_id"]][month] += billed(contract, entry)
        last = (entry["day"], contract["client"])
    for id, contract in contracts.items():
        for month, cents in earnings(contract, minutes[id]).items():
            earned[contract["client"]][month] += cents
            due = contract["months"][-1] if contract["terms"]["kind"] == "fixed" else month
            charged[contract["client"]][due] += cents

    for to in range(MONTHS):
        start = rng.randrange(to + 1)
        expected = []
        for client in clients:
            cents, time = sum(earned[client][start : to + 1]), sum(spent[client][start : to + 1])
            bad = [Fraction(target * 100 * t, 60) - e >= 1 for e, t in zip(earned[client], spent[client])]
            is_flagged = to + 1 >= to_flag and all(bad[to + 1 - to_flag : to + 1])
            rate = nearest(Fraction(cents * 60, time)) if time else None
            expected.append((client, rate, cents, time, is_flagged))
            usage = call(me, "GET", f"/clients/{client}/usage/{name_of(to)}")
            assert usage["charge"] * 100 == charged[client][to], (seed, client, usage)

        expected.sort(key=lambda line: 1 if line[1] is None else -line[1])
        found = [
            (c["id"], c["true_rate"] and c["true_rate"] * 100, c["earned"] * 100, c["spent_minutes"], c["underpaying"])
            for c in call(me, "GET", f"/ranking?from={name_of(start)}&to={name_of(to)}")["clients"]
        ]
        assert found == expected, (seed, start, to, found, expected)


with running():
    for seed in range(12):
        check(seed)
