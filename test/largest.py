#!/usr/bin/env python3
"""Fills an account to its quotas with the costliest terms and the largest amounts, and calls each
route that reads all of it."""
import datetime
import os
import subprocess
import sys
import time

sys.dont_write_bytecode = True
from service import ADMIN, call, running

MOST = 100_000_000


def psql(statements):
    command = ["psql", "-qX", "-v", "ON_ERROR_STOP=1", os.environ["DATABASE_URL"], "-c", statements]
    return subprocess.run(command, capture_output=True, text=True)


def timed(token, method, path, body=None, status=None):
    began = time.monotonic()
    reply = call(token, method, path, body, status)
    print(f"{time.monotonic() - began:.2f} s  {method} {path}")
    return reply


with running():
    profile = {"name": "Ann", "target_rate": MOST, "switch_minutes": 240}
    me = call(ADMIN, "POST", "/freelancers", profile)["token"]
    call(me, "POST", "/clients", {"name": "Acme"})
    contract = {
        "title": "\N{GRINNING FACE}" * 200,
        "first_month": "2000-01",
        "rounding": {"increment_minutes": 1440},
        "terms": {
            "kind": "retainer",
            "monthly_fee": MOST,
            "included_minutes": 10_000_000,
            "overage_rate": MOST,
            "rollover_months": 120,
        },
    }
    call(me, "POST", "/clients/1/contracts", contract)
    change = {"terms": {**contract["terms"], "rollover_cap_minutes": 10_000_000}, "rounding": contract["rounding"]}
    for year in range(2020, 2070):
        call(me, "PUT", f"/contracts/1/changes/{year}-01", change)

    filled = psql("""
        insert into client (freelancer_id, name) select 1, 'Client' from generate_series(2, 1000);
        insert into contract
            (freelancer_id, client_id, title, terms, increment_minutes, direction, first_month, changes)
          select 1, 1, title, terms, increment_minutes, direction, first_month, changes
          from contract, generate_series(2, 1000);
        insert into entry (freelancer_id, contract_id, day, start, minutes, billable, note)
          select 1, case when n % 10 = 0 then n / 10 % 1000 + 1 else 1 end, date '2000-01-01' + n / 12,
            time '00:00' + n % 12 * interval '2 hours', 120, true, ''
          from generate_series(1, 99999) n;
        analyze""")
    assert filled.returncode == 0, filled.stderr

    # The database refuses an overlap by itself, whoever writes it.
    assert "entries_never_overlap" in psql("update entry set minutes = 121 where id = 1").stderr

    # The proofs of the ranking rest on these: each entry has one contract, and that has one client.
    for statement, refusal in [
        ("update entry set contract_id = 1001 where id = 1", "violates foreign key"),
        ("update contract set client_id = 1001 where id = 1", "violates foreign key"),
        ("update contract set id = 1 where id = 2", "duplicate key"),
        ("update client set id = 1 where id = 2", "duplicate key"),
    ]:
        assert refusal in psql(statement).stderr, statement

    entry = {"contract_id": 1, "day": "2024-01-01", "start": "00:00", "minutes": 120, "note": "x" * 2000}
    last = timed(me, "POST", "/entries", entry)["id"]
    for path, body in [
        ("/entries", {**entry, "day": "2024-01-02"}),
        ("/clients", {"name": "One more"}),
        ("/clients/1/contracts", contract),
    ]:
        assert timed(me, "POST", path, body, status=409)["code"] == "over_quota"

    timed(me, "PATCH", f"/entries/{last}", {"start": "01:00"})
    timed(me, "PATCH", "/contracts/1", {"terms": {"included_minutes": 0}})
    timed(me, "GET", "/entries?contract_id=1&from=2020-01-01")
    timed(me, "GET", "/clients/1/contracts?limit=200")
    assert timed(me, "PUT", "/contracts/1/changes/2070-01", change, status=409)["code"] == "over_quota"
    timed(me, "DELETE", "/contracts/1/changes/2020-01")
    timed(me, "PUT", "/contracts/1/changes/2070-01", change)
    assert len(timed(me, "GET", "/contracts/1")["changes"]) == 50

    this_month = f"{datetime.datetime.now(datetime.timezone.utc):%Y-%m}"
    period = f"from=2000-01&to={this_month}"
    ranking = timed(me, "GET", f"/ranking?{period}")
    assert len(ranking["clients"]) == 1000 and len(ranking["clients"][0]["contracts"]) == 1000
    assert ranking["overall"]["worked_minutes"] == 100_000 * 120
    months = timed(me, "GET", f"/clients/1/months?{period}")["months"]
    assert sum(month["earned"] for month in months) == ranking["overall"]["earned"]

    trial = timed(me, "POST", f"/contracts/1/trial?{period}", change)
    line = next(line for line in ranking["clients"][0]["contracts"] if line["id"] == 1)
    assert trial["actual"].items() <= line.items() and trial["tried"]["earned"] == MOST * len(months)

    acme = call(me, "POST", "/clients/1/token")["token"]
    theirs = timed(acme, "GET", f"/usage/{this_month}")["contracts"]
    mine = timed(me, "GET", f"/clients/1/usage/{this_month}")["contracts"]
    assert len(theirs) == 1000
    assert [line["next_month_minutes"] for line in theirs] == [line["next_month_minutes"] for line in mine]
