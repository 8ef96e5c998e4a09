#!/usr/bin/env python3
# Runs the built command twice against a large, busy list over a real socket, and checks each report
# against the server's own records.
import csv
import os

from harness import read_report, rollcall, start
from old_server import BusyServer, Row

server = start(BusyServer(size=100_000, churn=5))

# The first two answers are cut off.
server.first_answers += [
    "HTTP/1.0 503 Busy\r\nContent-Length: 500\r\n\r\nbusy",
    'HTTP/1.0 200 OK\r\n\r\n{"rows": [{"id',
]


def bill(out, *options):
    """Returns the report, and its list as a dictionary."""
    at_start = set(server.rows)
    done = rollcall("--out", out, *options)
    assert done.returncode == 0, done
    report = read_report(out)

    listed = {row["id"]: Row(**row) for row in report["addresses"]}
    assert len(listed) == len(report["addresses"]), "an id appears twice"
    assert report["unverified"] == [] and report["unconfirmed"] == []
    missed = (at_start & set(server.rows)) - set(listed.values())
    assert not missed, missed
    return report, listed


_, billed = bill("january.json")
closed_between_runs = billed.keys() - server.by_id.keys()
options = ["--previous", "january.json", "--paging", "numbered", "--csv", "list.csv"]
report, listed = bill("february.json", *options)

changes = report["changes"]
removed = {row["id"] for row in changes["removed"]}
assert removed == billed.keys() - listed.keys()
assert closed_between_runs and closed_between_runs <= removed
assert not removed & server.by_id.keys(), "an open entry was reported as removed"
assert {row["id"] for row in changes["added"]} == listed.keys() - billed.keys()
assert {change["now"]["id"] for change in changes["changed"]} == {
    id for id in billed.keys() & listed.keys() if billed[id] != listed[id]
}


def status(id):
    return "added" if id not in billed else "changed" if billed[id] != listed[id] else "same"


with open("list.csv", encoding="utf-8", newline="") as file:
    assert list(csv.reader(file, strict=True)) == [["id", "version", "address", "status"]] + [
        [id, str(version), address, status(id)] for address, id, version in listed.values()
    ]

# A link to a report that doesn't exist yet only shows as the same file once that's saved.
os.symlink("march.json", "march.csv")
done = rollcall("--out", "march.json", "--csv", "march.csv")
assert done.returncode == 4 and done.stdout == "" and "--csv" in done.stderr, done
assert read_report("march.json")["addresses"]
