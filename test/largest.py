#!/usr/bin/env python3
# Runs the built command against a server that never stops sending rows, with --max-entries as it is
# by default.
from harness import read_report, rollcall, start
from old_server import OldServer, plain_row


class EndlessServer(OldServer):
    """A different row at every position. The total is two million at first, and then a trillion."""

    def page(self, offset, limit):
        rows = [plain_row(f"S{n}") for n in range(offset, offset + limit)]
        return rows, 2_000_000 if self.pages == 1 else 10**12


start(EndlessServer())
done = rollcall("--out", "report.json", "--page-size", "10000", "--csv", "list.csv")
assert done.returncode == 1 and "--max-entries" in done.stderr, done

report = read_report("report.json")
assert 2_000_000 < len(report["addresses"]) <= 2_010_000
assert [gap["before"] for gap in report["unverified"]] == [None]

lines = (f"{row['id']},1,{row['address']},added\r\n" for row in report["addresses"])
with open("list.csv", encoding="utf-8", newline="") as file:
    assert file.read() == "id,version,address,status\r\n" + "".join(lines)
