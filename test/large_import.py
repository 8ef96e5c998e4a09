#!/usr/bin/env python3
# Runs the built command against a list of 100,000 that gets 20,000 new entries, together, in the
# part that's been read. PROGRAM is the command, and PORT is a free port.
import json
import os
import subprocess
import threading

from old_server import make_server


def elm_rows(letter, count):
    return [(f"Elm {letter}{n}", f"{letter}{n}", 1) for n in range(count)]


class ImportingRegister:
    churn = 1  # So `change` is called before each request.

    def __init__(self):
        self.rows = elm_rows("S", 100_000)
        self.requests = 0
        self.lookups = 0

    def change(self):
        self.requests += 1
        if self.requests == 500:
            self.rows[30_000:30_000] = elm_rows("N", 20_000)

    @property
    def by_id(self):
        self.lookups += 1
        return {}


register = ImportingRegister()
server = make_server(int(os.environ["PORT"]), register)
threading.Thread(target=server.serve_forever, daemon=True).start()

url = f"http://127.0.0.1:{server.server_port}/addresses"
run = subprocess.run([os.environ["PROGRAM"], url, "--out", "report.json"], capture_output=True)
assert register.lookups == 0 and register.requests <= 1400, (register.lookups, register.requests)
assert run.returncode == 0 and not run.stderr, run

with open("report.json", encoding="utf-8") as file:
    report = json.load(file)
assert report["unverified"] == []
assert {row["id"] for row in report["addresses"]} >= {id for _, id, _ in elm_rows("S", 100_000)}
