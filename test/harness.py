"""Starts the built program, and calls it. PROGRAM is its path, and PORT is a free port."""
import hashlib
import json
import os
import socket
import subprocess
import tempfile
from concurrent.futures import ThreadPoolExecutor

PORT = int(os.environ["PORT"])
LIMIT_REACHED = (409, {"error": "limit_reached"})


def token(name):
    return f"{name}-0123456789abcdef"


def long_name(start):
    """A name of 64 bytes, the longest that 1 GB is promised for. Its filling doesn't compress."""
    return f"{start}-{hashlib.sha256(start.encode()).hexdigest()}"[:64]


def long_ticket(number):
    """A ticket of 40 characters, the longest that's allowed."""
    return f"{number:040}"


class Server:
    """Runs the program on a new data folder, for the length of a `with` block.

    `memory` is its STET_MEMORY, such as "1G".
    """

    def __init__(self, names, memory=None):
        self.folder = tempfile.TemporaryDirectory()
        tokens = ",".join(f"{name}:{token(name)}" for name in names)
        self.settings = {"PORT": str(PORT), "DATA": self.folder.name + "/data", "TOKENS": tokens}
        if memory:
            self.settings["STET_MEMORY"] = memory

    def start(self):
        with open(self.folder.name + "/log", "ab") as log:
            self.process = subprocess.Popen(
                [os.environ["PROGRAM"]], env=self.settings, stdout=subprocess.PIPE, stderr=log
            )
        assert self.process.stdout.readline().startswith(b"ready"), self.log()

    def kill(self):
        self.process.kill()
        self.process.wait()

    def log(self):
        with open(self.folder.name + "/log") as log:
            return log.read()[-2000:]

    def __enter__(self):
        self.start()
        return self

    def __exit__(self, *_):
        self.kill()
        self.folder.cleanup()


class Client:
    """One caller's connection. It's much faster than http.client, which a million calls need."""

    def __init__(self, name):
        self.name = name
        self.socket = socket.create_connection(("127.0.0.1", PORT), timeout=60)
        self.replies = self.socket.makefile("rb")

    def call(self, method, path, body=b""):
        """Returns the reply's status and its JSON."""
        head = (
            f"{method} {path} HTTP/1.1\r\nhost: 127.0.0.1\r\n"
            f"authorization: Bearer {token(self.name)}\r\ncontent-length: {len(body)}\r\n\r\n"
        )
        self.socket.sendall(head.encode() + body)
        status, size = int(self.line().split()[1]), 0
        while (line := self.line()) != b"\r\n":
            if line.lower().startswith(b"content-length:"):
                size = int(line.split(b":")[1])
        reply = self.replies.read(size)
        if len(reply) < size:
            raise ConnectionError("the reply was cut short")
        return status, json.loads(reply)

    def line(self):
        line = self.replies.readline()
        if not line.endswith(b"\n"):
            raise ConnectionError("the server closed the connection")
        return line

    def get(self, path):
        status, reply = self.call("GET", path)
        assert status == 200, (path, status, reply)
        return reply

    def post(self, path, **fields):
        return self.call("POST", path, json.dumps(fields).encode())

    def load(self, ticket, holder, kg):
        return self.post(
            "/loads", ticket=ticket, holder=holder, grain="corn", grade=2,
            gross_kg=kg, tare_kg=0, moisture=0,
        )

    def receipts(self):
        return self.paged("receipts")

    def entries(self, filters=""):
        return self.paged("entries", filters)

    def paged(self, name, filters=""):
        """Yields all of a list that this caller may see, from pages of the largest size."""
        after = 0
        while after is not None:
            page = self.get(f"/{name}?after={after}&limit=500{filters}")
            yield from page[name]
            after = page["next"]


def pass_to_self(holder, receipt, count, until_limit=False):
    """Transfers a receipt of 1 kg to its own holder `count` times, or with `until_limit` until a
    limit refuses that. Returns how many transfers were made, and the receipt that they end with."""
    for made in range(count):
        status, reply = holder.post(f"/receipts/{receipt}/transfer", version=1, to=holder.name, kg=1)
        if until_limit and (status, reply) == LIMIT_REACHED:
            return made, receipt
        assert status == 200, (status, reply)
        receipt = reply["new_receipt"]
    return count, receipt


def load_and_pledge(operator, holder, lender, numbers):
    """Weighs in the largest load under each number's ticket, and has its holder pledge 5 kg of it
    to the name `lender`. Returns the last receipt's id."""
    for number in numbers:
        status, record = operator.load(long_ticket(number), holder.name, 200_000)
        assert status == 201, (number, status, record)
        status, reply = holder.post(f"/receipts/{record['receipt']}/pledge", version=1, lender=lender, kg=5)
        assert status == 200, (number, status, reply)
    return record["receipt"]


def at_once(count, work):
    """Runs work(0) to work(count - 1) side by side, and returns their results."""
    with ThreadPoolExecutor(count) as pool:
        return list(pool.map(work, range(count)))
