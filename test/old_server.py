"""Stand-ins for the old server.

To try the command against a busy one: python3 test/old_server.py PORT ENTRIES CHANGES_PER_REQUEST
"""
import bisect
import collections
import http.server
import json
import random
import sys
import urllib.parse

Row = collections.namedtuple("Row", "address id version")  # The list is sorted by these.


def plain_row(id):
    return Row(f"Elm {id}", id, 1)


class OldServer:
    """Speaks as README.md gives by default. A subclass says what's on the list."""

    def __init__(self):
        self.first_answers = []  # These texts are sent as they are, in place of real answers.
        self.pages = 0
        self.lookups = 0

    def page(self, offset, limit):
        """Returns those rows, and the total."""
        raise NotImplementedError

    def find(self, id):
        """Returns the entry's row, or None."""
        return None

    def answer(self, id, query, headers):
        """Returns the status and the JSON for a lookup, or for a page if `id` is None."""
        if id is not None:
            self.lookups += 1
            row = self.find(id)
            return (200, row._asdict()) if row else (404, {})
        self.pages += 1
        if "page" in query:
            rows, total = self.page((query["page"] - 1) * query["size"], query["size"])
        else:
            rows, total = self.page(query["offset"], query["limit"])
        return 200, {"rows": [row._asdict() for row in rows], "total": total}

    def listen(self, port):
        listener = http.server.HTTPServer(("127.0.0.1", port), Handler)
        listener.old_server = self
        return listener


class Handler(http.server.BaseHTTPRequestHandler):
    def do_GET(self):
        server = self.server.old_server
        if server.first_answers:
            return self.wfile.write(server.first_answers.pop(0).encode())
        url = urllib.parse.urlsplit(self.path)
        is_page = url.path == "/addresses"
        id = None if is_page else urllib.parse.unquote(url.path.removeprefix("/addresses/"))
        query = {name: int(n) for name, n in urllib.parse.parse_qsl(url.query)}
        status, value = server.answer(id, query, self.headers)

        # Like many old servers, this gives no length and just closes the connection.
        self.send_response(status)
        self.end_headers()
        self.wfile.write(json.dumps(value).encode())

    def log_message(self, *_):
        pass


STREETS = ["Alder Road", "Birch Lane", "Château Way", "Dock Street", "Elm Row", "O'Hara Close"]


class BusyServer(OldServer):
    """Its clerks change `churn` entries before every request."""

    def __init__(self, size, churn):
        super().__init__()
        self.random = random.Random(1)
        self.churn = churn
        self.by_id = {f"S/{n}": Row(self.new_address(), f"S/{n}", 1) for n in range(size)}
        self.rows = sorted(self.by_id.values())
        self.next_number = size

    def answer(self, id, query, headers):
        for _ in range(self.churn):
            self.change()
        return super().answer(id, query, headers)

    def page(self, offset, limit):
        return self.rows[offset : offset + limit], len(self.rows)

    def find(self, id):
        return self.by_id.get(id)

    def new_address(self):
        return f"{self.random.choice(STREETS)} {self.random.randrange(1, 100_000)}"

    def insert(self, id, version):
        self.by_id[id] = Row(self.new_address(), id, version)
        bisect.insort(self.rows, self.by_id[id])

    def change(self):
        kind = self.random.choice(["add", "close", "rename"])
        if kind == "add" or not self.rows:
            self.insert(f"S/{self.next_number}", 1)
            self.next_number += 1
            return
        row = self.rows.pop(self.random.randrange(len(self.rows)))
        del self.by_id[row.id]
        if kind == "rename":
            self.insert(row.id, row.version + 1)


if __name__ == "__main__":
    port, size, churn = map(int, sys.argv[1:])
    BusyServer(size, churn).listen(port).serve_forever()
