#!/usr/bin/env python3
"""Spoils the built server's disk and mends it, while watching /healthz."""
import http.client
import os
import resource
import time

from service import StoreFull, ask, start


def health():
    connection = http.client.HTTPConnection("127.0.0.1", int(os.environ["PORT"]), timeout=30)
    connection.request("GET", "/healthz")
    status = connection.getresponse().status
    connection.close()
    return status


def wait_for(status):
    deadline = time.monotonic() + 30
    while health() != status:
        assert time.monotonic() < deadline, f"/healthz didn't get {status}"
        time.sleep(0.5)


def limit_files(size):
    resource.prlimit(server.pid, resource.RLIMIT_FSIZE, (size, resource.RLIM_INFINITY))


def ask_until_full():
    for i in range(1000):
        try:
            ask(f"{i:0256}", f"10.0.{i >> 8}.{i & 255}")
        except StoreFull:
            return
    raise SystemExit("the disk never filled")


server = start()
try:
    assert ask("ann", "192.0.2.1")["allowed"] and health() == 200
    os.rename("data", "elsewhere")
    wait_for(503)
    os.rename("elsewhere", "data")
    wait_for(200)

    # This leaves the journal some room, but too little for another of these questions.
    limit_files(max(os.path.getsize(f"data/state.{i}") for i in range(2)) + 20_000)
    ask_until_full()
    wait_for(503)
    limit_files(resource.RLIM_INFINITY)
    wait_for(200)
    assert ask("ann", "192.0.2.1")["allowed"]
finally:
    server.kill()
