#!/usr/bin/env python3
# Runs the built command against a server that never stops sending rows, with --max-entries as it is
# by default. PROGRAM is the command, and PORT is a free port.
import json
import os
import subprocess
import threading

from old_server import make_server


class EndlessRows:
    """A different row at every position. The total is two million at first, and then a trillion."""

    def __init__(self):
        self.pages = 0

    def __getitem__(self, window):
        self.pages += 1
        return [(f"Elm Row {n}", f"S{n}", 1) for n in range(window.start, window.stop)]

    def __len__(self):
        return 2_000_000 if self.pages == 1 else 10**12


class EndlessRegister:
    churn = 0
    rows = EndlessRows()


server = make_server(int(os.environ["PORT"]), EndlessRegister())
threading.Thread(target=server.serve_forever, daemon=True).start()

url = f"http://127.0.0.1:{server.server_port}/addresses"
command = [os.environ["PROGRAM"], url, "--out", "report.json", "--page-size", "10000"]
command += ["--csv", "list.csv"]
run = subprocess.run(command, capture_output=True, text=True)
assert run.returncode == 1 and "--max-entries" in run.stderr, run

with open("report.json", encoding="utf-8") as file:
    report = json.load(file)
assert 2_000_000 < len(report["addresses"]) <= 2_010_000
assert [gap["before"] for gap in report["unverified"]] == [None]

lines = (f"{row['id']},1,{row['address']},added\r\n" for row in report["addresses"])
with open("list.csv", encoding="utf-8", newline="") as file:
    assert file.read() == "id,version,address,status\r\n" + "".join(lines)
