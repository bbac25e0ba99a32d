#!/usr/bin/env python3
"""Floods the built server with revocations past the limit of writes, and checks that its tables take
no more disk. A count of rows would miss a write that's rolled back, or one that changes nothing."""
import os
import subprocess
import sys
from concurrent.futures import ThreadPoolExecutor

sys.dont_write_bytecode = True
from service import ADMIN, call, running


def table_bytes():
    query = "select sum(pg_relation_size(relid)) from pg_stat_user_tables"
    return int(subprocess.check_output(["psql", "-XAt", os.environ["DATABASE_URL"], "-c", query]))


os.environ["WRITES_PER_DAY"] = "4"
with running():
    me = call(ADMIN, "POST", "/freelancers", {"name": "Ann", "target_rate": 100})["token"]
    revoke = lambda key: call(me, "DELETE", "/clients/1/token", status=204, headers={"idempotency-key": key})
    call(me, "POST", "/clients", {"name": "Acme"})
    call(me, "POST", "/clients/1/token")
    revoke("first")
    acme = call(me, "POST", "/clients/1/token")["token"]
    call(me, "POST", "/clients/1/token", status=429)

    before = table_bytes()
    with ThreadPoolExecutor(4) as pool:
        list(pool.map(revoke, ["first"] * 500))
        call(acme, "GET", "/usage/2026-10", status=200)
        list(pool.map(revoke, [os.urandom(8000).hex() for _ in range(500)]))
        call(acme, "GET", "/usage/2026-10", status=401)

    assert table_bytes() == before, (before, table_bytes())
