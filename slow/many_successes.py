#!/usr/bin/env python3
"""Floods the built server with successes, on one account and then on many, while others sign in.

It takes a few minutes:  stet build && PROGRAM=$PWD/tmp/main PORT=8090 slow/many_successes.py
"""
import os
import sys
import tempfile
from concurrent.futures import ProcessPoolExecutor
from pathlib import Path

sys.path.insert(0, str(Path(__file__).resolve().parent.parent / "test"))
from service import ask, report, start

HOME, LAPTOP = "192.0.2.1", "laptop-secret-0123456789"
SUCCESSES = 200_000
CLIENTS = 5  # A device can't have more attempts in flight.


def succeed(account, device, is_recognized):
    answer = ask(account, HOME, device)
    assert answer["allowed"] and answer["recognized"] == is_recognized, answer
    report(answer, "success")
    return answer


def flood(client, accounts):
    for i in range(client, SUCCESSES, CLIENTS):
        if i % 1000 == 0:
            succeed("ann", LAPTOP, True)
            succeed("bo", None, False)
        answer = succeed(accounts[i % len(accounts)], LAPTOP, True)
    report(answer, "success")


def run(count):
    accounts = [f"{i:04}".ljust(256, "a") for i in range(count)]
    server = start(STET_MEMORY="90M", DATA=f"data{count}")
    try:
        for account in ["ann", *accounts]:
            succeed(account, LAPTOP, False)
        with ProcessPoolExecutor(CLIENTS) as pool:
            list(pool.map(flood, range(CLIENTS), [accounts] * CLIENTS))
    finally:
        server.kill()
        server.wait()


if __name__ == "__main__":
    with tempfile.TemporaryDirectory() as folder:
        os.chdir(folder)
        run(1)
        run(2000)
