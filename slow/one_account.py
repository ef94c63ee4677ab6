#!/usr/bin/env python3
"""Floods the built server with one account's new devices and their failures, while others sign in.

It takes a few minutes:  stet build && PROGRAM=$PWD/tmp/main PORT=8090 slow/one_account.py
"""
import os
import sys
import tempfile
from collections import deque
from concurrent.futures import ProcessPoolExecutor
from functools import partial
from pathlib import Path

sys.path.insert(0, str(Path(__file__).resolve().parent.parent / "test"))
from service import STAFF, ask, call, report, start

NAME = "m" * 256
CLIENTS = 4  # An account can't have many more of its unknown devices' attempts in flight.


def allowed(account, client, cookie):
    answer = ask(account, f"192.0.2.{client}", f"{cookie:020}")
    assert answer["allowed"], answer
    return answer


def succeed_under_many_spellings(client):
    for i in range(client, 200_000, CLIENTS):
        spelling = f"{i % 2000:0256b}"[::-1].replace("0", "m").replace("1", "M")
        report(allowed(spelling, client, i), "success")


def succeed_and_fail(delay, client):
    """Reports a device's failures once this many of its client's newer devices have succeeded."""
    unreported = deque()
    for i in range(client, 40_000, CLIENTS):
        report(allowed(NAME, client, i), "success")
        unreported.extend(allowed(NAME, client, i) for _ in range(4))
        while len(unreported) > 4 * delay:
            report(unreported.popleft(), "failure")


def run(name, flood):
    server = start(STET_MEMORY="90M", DATA=name)
    try:
        with ProcessPoolExecutor(CLIENTS) as pool:
            list(pool.map(flood, range(CLIENTS)))
        assert ask("bo", "198.51.100.1")["allowed"]
        assert len(call(STAFF, "GET", f"/devices?account={NAME}")["devices"]) == 100
    finally:
        server.kill()
        server.wait()


if __name__ == "__main__":
    with tempfile.TemporaryDirectory() as folder:
        os.chdir(folder)
        run("spellings", succeed_under_many_spellings)
        run("reported_before", partial(succeed_and_fail, 0))
        run("reported_after", partial(succeed_and_fail, 100))
