#!/usr/bin/env python3
# Runs the built command against a list of 100,000 that gets 20,000 new entries, together, in the
# part that's been read.
from harness import read_report, rollcall, start
from old_server import OldServer, plain_row

IDS = [f"S{n}" for n in range(100_000)]


class ImportingServer(OldServer):
    def __init__(self):
        super().__init__()
        self.rows = [plain_row(id) for id in IDS]

    def page(self, offset, limit):
        if self.pages == 500:
            self.rows[30_000:30_000] = [plain_row(f"N{n}") for n in range(20_000)]
        return self.rows[offset : offset + limit], len(self.rows)


server = start(ImportingServer())
done = rollcall("--out", "report.json")
assert server.lookups == 0 and server.pages <= 1400, (server.lookups, server.pages)
assert done.returncode == 0 and not done.stderr, done

report = read_report("report.json")
assert report["unverified"] == []
assert {row["id"] for row in report["addresses"]} >= set(IDS)
