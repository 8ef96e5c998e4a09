#!/usr/bin/env python3
# Runs the built command twice against a large, busy list over a real socket, and checks each report
# against the server's own records. PROGRAM is the command, and PORT is a free port.
import csv
import json
import os
import subprocess
import threading

from old_server import Register, make_server

register = Register(size=100_000, churn=5)
cut_off_answers = [
    b"HTTP/1.0 503 Busy\r\nContent-Length: 500\r\n\r\nbusy",
    b'HTTP/1.0 200 OK\r\n\r\n{"rows": [{"id',
]
server = make_server(int(os.environ["PORT"]), register, cut_off_answers)
threading.Thread(target=server.serve_forever, daemon=True).start()
url = f"http://127.0.0.1:{server.server_port}/addresses"


def run(out, *options):
    """Returns the report, and its list as a dictionary."""
    at_start = set(register.rows)
    subprocess.run([os.environ["PROGRAM"], url, "--out", out, *options], check=True)
    with open(out, encoding="utf-8") as file:
        report = json.load(file)

    listed = {row["id"]: (row["address"], row["id"], row["version"]) for row in report["addresses"]}
    assert len(listed) == len(report["addresses"]), "an id appears twice"
    assert report["unverified"] == [] and report["unconfirmed"] == []
    missed = (at_start & set(register.rows)) - set(listed.values())
    assert not missed, missed
    return report, listed


_, billed = run("january.json")
closed_between_runs = billed.keys() - register.by_id.keys()
options = ["--previous", "january.json", "--paging", "numbered", "--csv", "list.csv"]
report, listed = run("february.json", *options)

changes = report["changes"]
removed = {row["id"] for row in changes["removed"]}
assert removed == billed.keys() - listed.keys()
assert closed_between_runs and closed_between_runs <= removed
assert not removed & register.by_id.keys(), "an open entry was reported as removed"
assert {row["id"] for row in changes["added"]} == listed.keys() - billed.keys()
assert {change["now"]["id"] for change in changes["changed"]} == {
    id for id in billed.keys() & listed.keys() if billed[id] != listed[id]
}


def status(id):
    return "added" if id not in billed else "changed" if billed[id] != listed[id] else "same"


with open("list.csv", encoding="utf-8", newline="") as file:
    assert list(csv.reader(file, strict=True)) == [["id", "version", "address", "status"]] + [
        [id, str(version), address, status(id)] for address, id, version in listed.values()
    ]

# A link to a report that doesn't exist yet only shows as the same file once that's saved.
os.symlink("march.json", "march.csv")
command = [os.environ["PROGRAM"], url, "--out", "march.json", "--csv", "march.csv"]
done = subprocess.run(command, capture_output=True, text=True)
assert done.returncode == 4 and done.stdout == "" and "--csv" in done.stderr, done
with open("march.json", encoding="utf-8") as file:
    assert json.load(file)["addresses"]
