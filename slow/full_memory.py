#!/usr/bin/env python3
"""Signs in from recognized devices while strangers fill the built server's memory, and after, and
then with a pass.

It takes a minute or two:  stet build && PROGRAM=$PWD/tmp/main PORT=8090 slow/full_memory.py
"""
import os
import sys
import tempfile
import time
from concurrent.futures import ThreadPoolExecutor
from pathlib import Path

sys.path.insert(0, str(Path(__file__).resolve().parent.parent / "test"))
from service import STAFF, StoreFull, ask, call, is_on_disk, issue, report, start

# This is the least that the server asks for. With less, it warns at startup that it may stop any
# request once it's full, and it does.
MEMORY = f"{8 * os.path.getsize(os.environ['PROGRAM']) // 1_000_000 + 1}M"

HOME, LAPTOP, PHONE = "192.0.2.1", "laptop-secret-0123456789", "phone-secret-0123456789"
CLIENTS, BATCH = 16, 500
OWNERS = [f"{i}".ljust(256, "o") for i in range(CLIENTS)]


def sign_in(account, result):
    answer = ask(account, HOME, LAPTOP)
    assert answer["allowed"] and answer["recognized"], answer
    report(answer, result)


def guess(i):
    """Fails once on a new account from a new source, and returns whether it could be stored."""
    if i % BATCH == BATCH // 2:
        sign_in("ann", "success")
    try:
        answer = ask(f"{i:0256}", f"10.{i >> 16}.{i >> 8 & 255}.{i & 255}", f"{i:020}")
    except StoreFull:
        return False
    report(answer, "failure")
    return True


def fill_memory(pool, first):
    """Guesses until a whole batch is turned away."""
    for at in range(first, first + 500_000, BATCH):
        if not any(list(pool.map(guess, range(at, at + BATCH)))):
            return
    raise SystemExit("the memory never filled")


def keep_signing_in(account):
    for _ in range(600):
        sign_in(account, "success")


def let_in_with_a_pass(account):
    revoked = issue(account)
    call(STAFF, "DELETE", f"/passes/{revoked['pass']['id']}")
    code = issue(account)["code"]
    answer = ask(account, HOME, PHONE, code)
    assert answer["allowed"] and answer["pass"] == "accepted", answer
    report(answer, "success")
    answer = ask(account, HOME, PHONE)
    assert answer["allowed"] and answer["recognized"], answer
    assert not is_on_disk(revoked["code"]) and not is_on_disk(code)


folder = tempfile.TemporaryDirectory()
os.chdir(folder.name)
server = start(STET_MEMORY=MEMORY)
try:
    for account in ["ann", *OWNERS]:
        report(ask(account, HOME, LAPTOP), "success")
    for _ in range(5):
        report(ask("ann", HOME), "failure")

    with ThreadPoolExecutor(CLIENTS) as pool:
        fill_memory(pool, 0)
        time.sleep(30)
        call(STAFF, "GET", "/healthz")  # This fails unless it gets 200.
        list(pool.map(keep_signing_in, OWNERS))  # This is more than the store's own reserve holds.
        for _ in range(3):
            sign_in("ann", "failure")

        server.kill()
        server.wait()
        server = start(STET_MEMORY=MEMORY)
        fill_memory(pool, 500_000)

    # Nothing was dropped to make room, so nobody has gained a try.
    for _ in range(2):
        sign_in("ann", "failure")
    assert not ask("ann", HOME, LAPTOP)["allowed"]
    assert not ask("ann", HOME)["allowed"]
    let_in_with_a_pass("ann")
    report(ask("ann", HOME, LAPTOP, issue("ann")["code"]), "success")
    sign_in("ann", "success")
finally:
    server.kill()
    server.wait()
    folder.cleanup()
