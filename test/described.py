#!/usr/bin/env python3
# Runs the built command twice against a large, busy server that has its own names, keeps its closed
# accounts and wants a token. It uses the description in README.md.
import bisect
import pathlib
import random
import textwrap

from harness import read_report, rollcall, start
from old_server import OldServer

TOKEN = "s3cret"
rng = random.Random(1)


def new_account(number):
    status = rng.choice(["A", "A", "9", "C", 9])
    return {"ACCT": number, "REV": "1", "FLAT": number % 7 or None, "STREET": "Elm Row", "STATUS": status}


def is_open(account):
    return account["STATUS"] not in ("C", 9)


accounts = {number: new_account(number) for number in range(10**20, 10**20 + 200_000, 2)}
order = sorted(accounts)


def change():
    """Adds an account, or closes one, which doesn't always raise its version."""
    number = rng.randrange(order[0], order[-1])
    if number in accounts:
        version = int(accounts[number]["REV"]) + rng.randrange(2)
        accounts[number] = accounts[number] | {"STATUS": "C", "REV": str(version)}
    else:
        accounts[number] = new_account(number)
        bisect.insort(order, number)


class DescribedServer(OldServer):
    def answer(self, id, query, headers):
        if headers["Authorization"] != f"Bearer {TOKEN}":
            return 401, {}
        if id is not None:
            return 200, {"data": accounts[int(id)]}
        for _ in range(4):
            change()
        offset = query["start"] - 1
        items = [accounts[number] for number in order[offset : offset + query["page[size]"]]]
        return 200, {"meta": {"count": str(len(order))}, "data": {"items": items}}


server = start(DescribedServer())

readme = (pathlib.Path(__file__).parent.parent / "README.md").read_text(encoding="utf-8")
description = next(part for part in readme.split("\n\n") if part.startswith('    {"position"'))
pathlib.Path("ours.json").write_text(textwrap.dedent(description), encoding="utf-8")


def run(*options):
    done = rollcall("--server", "ours.json", *options, token=TOKEN)
    assert TOKEN not in done.stdout + done.stderr, done
    return done


def bill(out, *options):
    """Returns the numbers on the list, and those reported as removed."""
    open_at_start = {number for number in order if is_open(accounts[number])}
    closed_at_start = accounts.keys() - open_at_start
    done = run("--out", out, *options)
    assert done.returncode == 0, done
    report = read_report(out)
    assert all(row.keys() == {"id", "version", "address"} for row in report["addresses"])
    listed = {int(row["id"]) for row in report["addresses"]}
    assert {number for number in open_at_start if is_open(accounts[number])} <= listed
    assert not listed & closed_at_start
    return listed, {int(row["id"]) for row in report["changes"]["removed"]}


billed, _ = bill("january.json")
listed, removed = bill("february.json", "--previous", "january.json")
assert removed and removed == billed - listed
assert not any(is_open(accounts[number]) for number in removed)

# Wherever an answer that can't be used repeats the token, no message does.
for answer in [
    f"HTTP/1.0 401 {TOKEN}\r\nWWW-Authenticate: Bearer {TOKEN}\r\n\r\n{TOKEN}",
    f"HTTP/1.0 302 Found\r\nLocation: http://{TOKEN}.invalid/{TOKEN}\r\n\r\n",
    f'HTTP/1.0 400 Bad\r\nContent-Type: application/problem+json\r\n\r\n{{"code": "{TOKEN}"}}',
    f'HTTP/1.0 200 OK\r\n\r\n{{"data": {{"items": "{TOKEN}"}}}}',
]:
    server.first_answers.append(answer)
    assert run("--out", "march.json").returncode == 3
