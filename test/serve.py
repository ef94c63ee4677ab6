#!/usr/bin/env python3
"""Runs the built server: a race on real cores, the largest inputs, a kill and a bad start."""
from concurrent.futures import ThreadPoolExecutor
from pathlib import Path
from urllib.parse import quote

from service import APP, STAFF, ask, call, is_on_disk, issue, launch, report, start


def race(count, attempt, clients=32):
    """Makes the attempts together, and returns those that were allowed."""
    with ThreadPoolExecutor(clients) as pool:
        return [answer for answer in pool.map(attempt, range(count)) if answer["allowed"]]


def steal(i):
    """Has a device recognized under one of 100 spellings, and starts another attempt from it."""
    sign_in = ("Z" * (i % 100)).ljust(256, "z"), f"10.0.{i >> 8}.{i & 255}", f"{i:020}"
    report(ask(*sign_in), "success")
    return ask(*sign_in)


def stored():
    files = [path for path in Path("data").rglob("*") if path.is_file()]
    return {path: (path.stat().st_mtime_ns, path.read_bytes()) for path in files}


server = start()
try:
    laptop = "L" * 256
    report(ask("ann", "192.0.2.1", laptop), "success")
    assert len(race(200, lambda _: ask("bo", "192.0.2.1"))) == 5
    assert len(race(200, lambda i: ask("ann", f"198.51.100.{i}"))) == 20
    assert len(race(200, lambda _: ask("ann", "192.0.2.1", laptop))) == 5

    # A source's score is the largest, and here each of its accounts has the longest name.
    sprayed = race(200, lambda i: ask(f"{i:04}" + "İ" * 126, f"2001:db8:0:{i:x}::1"))
    assert len(sprayed) == 50
    for answer in sprayed:
        report(answer, "failure")
    longest = "\x01" * 256
    for i in range(101):
        report(ask(longest, "192.0.2.9", f"{i:0256}"), "success")
    assert len(call(STAFF, "GET", f"/devices?account={quote(longest)}")["devices"]) == 100

    # Ann's account is closed, and strangers guess at her code while she uses it.
    code = issue("Ann")["code"]
    codes = [code if i % 4 == 3 else f"{i:012}" for i in range(200)]
    assert len(race(200, lambda i: ask("ann", f"198.51.100.{i}", None, codes[i]))) == 5

    before = ask("cy", "2001:db8::1")
    server.kill()
    server.wait()
    server = start()
    assert ask("cy", "2001:db8::1")["retry_at"] == before["retry_at"]
    assert len(call(STAFF, "GET", "/restrictions?limit=200")["restrictions"]) == 4
    sixth = ask("ann", "192.0.2.1", None, code)
    assert not sixth["allowed"] and sixth["pass"] == "spent"
    assert is_on_disk("Ann called") and not is_on_disk(code)

    path = f"/restrictions/{before['restrictions'][0]['id']}"
    shown = call(STAFF, "GET", path)
    assert len(shown["why"]["attempts"]) == len(shown["lifting"]["reopens"]) == 50
    order = {"reason": "r" * 1000, "preview": shown["lifting"]["preview"]}
    assert call(STAFF, "POST", f"{path}/lift", order)["effect"] == shown["lifting"]
    assert ask("cy", "2001:db8::1")["allowed"]
    assert len(call(STAFF, "GET", "/lifts")["lifts"]) == 1

    # This fills the largest page with the largest passes.
    for _ in range(201):
        issued = issue(longest, "\x01" * 1000)
        typed = issued["code"].ljust(64, "-")
        assert len(race(5, lambda i: ask(longest, f"2001:db8:{i}::", laptop, typed))) == 5
        call(STAFF, "DELETE", f"/passes/{issued['pass']['id']}")
    page = call(STAFF, "GET", f"/passes?account={quote(longest)}&limit=200")
    assert [len(record["attempts"]) for record in page["passes"]] == [5] * 200 and page["next"]

    # The last of its 100 devices is restricted, and a pass gives it just its five tries again.
    last = longest, "192.0.2.9", f"{100:0256}"
    for _ in range(2):
        tries = race(200, lambda _: ask(*last))
        assert len(tries) == 5 and all(answer["recognized"] for answer in tries)
        for answer in tries:
            report(answer, "failure")
        report(ask(*last, issue(longest)["code"]), "success")

    call(APP, "DELETE", f"/devices?account={quote(longest)}")
    assert call(STAFF, "GET", f"/devices?account={quote(longest)}")["devices"] == []

    # A thief's devices come and go, and leave far more attempts in flight than one change could forget.
    in_flight = race(8000, steal, clients=16)
    assert len(in_flight) == 8000
    assert len(call(STAFF, "GET", f"/devices?account={'z' * 256}")["devices"]) == 100
    call(APP, "DELETE", f"/devices?account={'z' * 256}")
    for answer in in_flight[-200:]:
        report(answer, "success")
    assert call(STAFF, "GET", f"/devices?account={'z' * 256}")["devices"] == []

    server.terminate()
    assert server.wait(30) == 0

    saved = stored()
    server = launch(STAFF_TOKENS=f"sam:{APP}")
    assert server.wait(30) == 2 and stored() == saved
finally:
    server.kill()
