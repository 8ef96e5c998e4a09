"""A stand-in for the old server, whose clerks change the list before every request.

To try the command against it: python3 test/old_server.py PORT ENTRIES CHANGES_PER_REQUEST
"""
import bisect
import http.server
import json
import random
import sys
import urllib.parse

STREETS = ["Alder Road", "Birch Lane", "Château Way", "Dock Street", "Elm Row", "O'Hara Close"]


class Register:
    def __init__(self, size, churn):
        self.random = random.Random(1)
        self.churn = churn
        self.by_id = {f"S/{n}": (self.new_address(), f"S/{n}", 1) for n in range(size)}
        self.rows = sorted(self.by_id.values())
        self.next_number = size

    def new_address(self):
        return f"{self.random.choice(STREETS)} {self.random.randrange(1, 100_000)}"

    def insert(self, id, version):
        self.by_id[id] = (self.new_address(), id, version)
        bisect.insort(self.rows, self.by_id[id])

    def change(self):
        kind = self.random.choice(["add", "close", "rename"])
        if kind == "add" or not self.rows:
            self.insert(f"S/{self.next_number}", 1)
            self.next_number += 1
            return
        _, id, version = self.rows.pop(self.random.randrange(len(self.rows)))
        del self.by_id[id]
        if kind == "rename":
            self.insert(id, version + 1)


def as_json(row):
    return dict(zip(["address", "id", "version"], row))


def make_server(port, register, first_answers=()):
    """`first_answers` are sent as they are, in place of the first real ones."""
    first_answers = list(first_answers)

    class Handler(http.server.BaseHTTPRequestHandler):
        def do_GET(self):
            if first_answers:
                return self.wfile.write(first_answers.pop(0))
            for _ in range(register.churn):
                register.change()
            url = urllib.parse.urlsplit(self.path)
            if url.path == "/addresses":
                return self.list({name: int(n) for name, n in urllib.parse.parse_qsl(url.query)})
            row = register.by_id.get(urllib.parse.unquote(url.path.removeprefix("/addresses/")))
            self.reply(200, as_json(row)) if row else self.reply(404, {})

        def list(self, query):
            if "page" in query:
                offset, limit = (query["page"] - 1) * query["size"], query["size"]
            else:
                offset, limit = query["offset"], query["limit"]
            rows = [as_json(row) for row in register.rows[offset : offset + limit]]
            self.reply(200, {"rows": rows, "total": len(register.rows)})

        # Like many old servers, this gives no length and just closes the connection.
        def reply(self, status, value):
            self.send_response(status)
            self.end_headers()
            self.wfile.write(json.dumps(value).encode())

        def log_message(self, *_):
            pass

    return http.server.HTTPServer(("127.0.0.1", port), Handler)


if __name__ == "__main__":
    port, size, churn = map(int, sys.argv[1:])
    make_server(port, Register(size, churn)).serve_forever()
