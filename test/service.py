"""Starts the built server for a script, and calls it."""
import contextlib
import json
import os
import subprocess
import time
import urllib.error
import urllib.request
from decimal import Decimal

ADMIN = "the-admin-token-for-scripts"


def call(token, method, path, body=None, status=None, headers={}):
    request = urllib.request.Request(
        os.environ["URL"] + path,
        method=method,
        data=None if body is None else json.dumps(body).encode(),
        headers={"authorization": f"Bearer {token}", "content-type": "application/json", **headers},
    )
    try:
        reply = urllib.request.urlopen(request, timeout=60)
    except urllib.error.HTTPError as refusal:
        reply = refusal
    text = reply.read()
    is_expected = reply.status == status if status else reply.status < 300
    assert is_expected, (method, path, body, reply.status, text[:300])
    return json.loads(text, parse_float=Decimal) if text else None


@contextlib.contextmanager
def running():
    with open("server.log", "w") as log:
        server = subprocess.Popen(
            [os.environ["PROGRAM"]], env={**os.environ, "ADMIN_TOKEN": ADMIN}, stderr=log
        )
    try:
        deadline = time.monotonic() + 60
        while True:
            try:
                urllib.request.urlopen(os.environ["URL"] + "/healthz", timeout=5)
                break
            except OSError:
                assert server.poll() is None and time.monotonic() < deadline, open("server.log").read()
                time.sleep(0.1)
        yield server
    finally:
        server.terminate()
        server.wait(60)
