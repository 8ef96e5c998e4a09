#!/usr/bin/env python3
# Runs the built command twice against a large, busy server that has its own names, keeps its closed
# accounts and wants a token. It uses the description in README.md. PROGRAM is the command, and PORT
# is a free port.
import bisect
import http.server
import json
import os
import pathlib
import random
import subprocess
import textwrap
import threading
import urllib.parse

TOKEN = "s3cret"
rng = random.Random(1)


def new_account(number):
    status = rng.choice(["A", "A", "9", "C", 9])
    return {"ACCT": number, "REV": "1", "FLAT": number % 7 or None, "STREET": "Elm Row", "STATUS": status}


def is_open(account):
    return account["STATUS"] not in ("C", 9)


accounts = {number: new_account(number) for number in range(10**20, 10**20 + 200_000, 2)}
order = sorted(accounts)
first_answers = []  # These are sent as they are, in place of real ones.


def change():
    """Adds an account, or closes one, which doesn't always raise its version."""
    number = rng.randrange(order[0], order[-1])
    if number in accounts:
        version = int(accounts[number]["REV"]) + rng.randrange(2)
        accounts[number] = accounts[number] | {"STATUS": "C", "REV": str(version)}
    else:
        accounts[number] = new_account(number)
        bisect.insort(order, number)


class Handler(http.server.BaseHTTPRequestHandler):
    def do_GET(self):
        if first_answers:
            return self.wfile.write(first_answers.pop(0).encode())
        if self.headers["Authorization"] != f"Bearer {TOKEN}":
            return self.reply(401, {})
        url = urllib.parse.urlsplit(self.path)
        if url.path != "/accounts":
            return self.reply(200, {"data": accounts[int(url.path.removeprefix("/accounts/"))]})
        for _ in range(4):
            change()
        query = {name: int(n) for name, n in urllib.parse.parse_qsl(url.query)}
        start = query["start"] - 1
        items = [accounts[number] for number in order[start : start + query["page[size]"]]]
        self.reply(200, {"meta": {"count": str(len(order))}, "data": {"items": items}})

    def reply(self, status, value):
        self.send_response(status)
        self.end_headers()
        self.wfile.write(json.dumps(value).encode())

    def log_message(self, *_):
        pass


server = http.server.HTTPServer(("127.0.0.1", int(os.environ["PORT"])), Handler)
threading.Thread(target=server.serve_forever, daemon=True).start()

readme = (pathlib.Path(__file__).parent.parent / "README.md").read_text(encoding="utf-8")
description = next(part for part in readme.split("\n\n") if part.startswith('    {"position"'))
pathlib.Path("ours.json").write_text(textwrap.dedent(description), encoding="utf-8")


def run(*options):
    url = f"http://127.0.0.1:{server.server_port}/accounts"
    command = [os.environ["PROGRAM"], url, "--server", "ours.json", *options]
    environment = os.environ | {"ROLLCALL_TOKEN": TOKEN}
    done = subprocess.run(command, env=environment, capture_output=True, text=True)
    assert TOKEN not in done.stdout + done.stderr, done
    return done


def bill(out, *options):
    """Returns the numbers on the list, and those reported as removed."""
    open_at_start = {number for number in order if is_open(accounts[number])}
    closed_at_start = accounts.keys() - open_at_start
    done = run("--out", out, *options)
    assert done.returncode == 0, done
    report = json.loads(pathlib.Path(out).read_text(encoding="utf-8"))
    assert all(row.keys() == {"id", "version", "address"} for row in report["addresses"])
    listed = {int(row["id"]) for row in report["addresses"]}
    assert {number for number in open_at_start if is_open(accounts[number])} <= listed
    assert not listed & closed_at_start
    return listed, {int(row["id"]) for row in report["changes"]["removed"]}


billed, _ = bill("january.json")
listed, removed = bill("february.json", "--previous", "january.json")
assert removed and removed == billed - listed
assert not any(is_open(accounts[number]) for number in removed)

# Wherever an answer that can't be used repeats the token, no message does.
for answer in [
    f"HTTP/1.0 401 {TOKEN}\r\nWWW-Authenticate: Bearer {TOKEN}\r\n\r\n{TOKEN}",
    f"HTTP/1.0 302 Found\r\nLocation: http://{TOKEN}.invalid/{TOKEN}\r\n\r\n",
    f'HTTP/1.0 400 Bad\r\nContent-Type: application/problem+json\r\n\r\n{{"code": "{TOKEN}"}}',
    f'HTTP/1.0 200 OK\r\n\r\n{{"data": {{"items": "{TOKEN}"}}}}',
]:
    first_answers.append(answer)
    assert run("--out", "march.json").returncode == 3
