"""Starts and calls the built server, for the scripts beside this file."""
import http.client
import json
import os
import subprocess
import time
from pathlib import Path

APP, STAFF = "app-token-0123456789", "staff-token-0123456789"


class StoreFull(Exception):
    """The server answered 507."""


def call(token, method, path, body=None):
    connection = http.client.HTTPConnection("127.0.0.1", int(os.environ["PORT"]), timeout=30)
    headers = {"authorization": f"Bearer {token}", "content-type": "application/json"}
    connection.request(method, path, body and json.dumps(body), headers)
    response = connection.getresponse()
    text = response.read()
    connection.close()
    if response.status == 507:
        raise StoreFull(method, path, text)
    assert response.status in (200, 201 if path == "/passes" else 204), (method, path, response.status, text)
    return json.loads(text) if response.getheader("content-type", "").endswith("json") else None


def ask(account, source, device=None, code=None):
    question = {"account": account, "source": source, "device": device, "pass": code}
    return call(APP, "POST", "/attempts", question)


def report(answer, result):
    call(APP, "PUT", f"/attempts/{answer['attempt']}/result", {"result": result})


def issue(account, reason="Ann called, ticket 12"):
    return call(STAFF, "POST", "/passes", {"account": account, "reason": reason})


def is_on_disk(text):
    """Returns whether the text is in the data or the log."""
    files = [Path("server.log"), *(path for path in Path("data").rglob("*") if path.is_file())]
    return any(text.encode() in path.read_bytes() for path in files)


def launch(**more_settings):
    settings = {"APP_TOKENS": f"shop:{APP}", "STAFF_TOKENS": f"sam:{STAFF}", "DATA": "data"}
    settings |= more_settings
    with open("server.log", "a") as log:
        return subprocess.Popen([os.environ["PROGRAM"]], env=os.environ | settings, stderr=log)


def start(**more_settings):
    server = launch(**more_settings)
    for _ in range(300):
        try:
            call(APP, "GET", "/healthz")
            return server
        except OSError:
            time.sleep(0.1)
    server.kill()
    raise SystemExit("the server didn't start:\n" + open("server.log").read())
