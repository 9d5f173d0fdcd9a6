#!/usr/bin/env python3
"""Runs the built program: its largest body, a holder's limit, a race, a kill under load, and its
files' modes."""
import json
import os
import pathlib
import threading

from harness import Client, Server, at_once

NAMES = ["op-ann", "bob", "cy"]


def largest_body():
    fields = dict(ticket="A1", grain="wheat", from_grade=None, to_grade=1, kg=100_000_000)
    body = json.dumps(fields).encode().ljust(16_384)
    assert Client("op-ann").call("POST", "/adjustments", body + b" ") == (413, {"error": "too_large"})
    assert Client("op-ann").call("POST", "/adjustments", body)[0] == 201


def holder_limit():
    def send_loads(worker):
        ann = Client("op-ann")
        return [ann.load(f"T{worker}-{at}", "bob", 200_000)[1] for at in range(201)]

    replies = [reply for batch in at_once(50, send_loads) for reply in batch]
    assert [reply for reply in replies if "error" in reply] == [{"error": "limit_reached"}] * 50
    bob = Client("bob")
    assert [receipt["id"] for receipt in bob.receipts()] == list(range(1, 10_001))
    assert bob.get("/stock/corn")["outstanding"] == [0, 2_000_000_000, 0, 0, 0]


def race():
    assert Client("op-ann").load("T1", "bob", 1000)[0] == 201
    bobs = [Client("bob") for _ in range(16)]
    for version in range(1, 51):
        statuses = at_once(16, lambda at: bobs[at].post("/receipts/1/withdraw", version=version, kg=1)[0])
        assert sorted(statuses) == [200] + [409] * 15, statuses
    assert bobs[0].get("/stock/corn")["shipped_kg"] == 50


def kill_under_load(server):
    answered, enough = [], threading.Event()

    def work(worker):
        if worker == 0:
            enough.wait(60)
            return server.kill()
        try:
            ann = Client("op-ann")
            for at in range(500):
                status, record = ann.load(f"T{worker}-{at}", "cy", 10)
                assert status == 201, record
                answered.append(record)
                if len(answered) >= 1000:
                    enough.set()
        except ConnectionError:
            assert enough.is_set()

    at_once(17, work)
    server.start()
    ann = Client("op-ann")
    assert len(answered) >= 1000
    assert all(ann.get(f"/tickets/{record['ticket']}") == record for record in answered)
    ids = [receipt["id"] for receipt in ann.receipts()]
    assert ids == list(range(1, len(ids) + 1)) and len(answered) <= len(ids) <= len(answered) + 16
    books = ann.get("/stock/corn")
    assert books["stock"] == books["outstanding"] == [0, 10 * len(ids), 0, 0, 0]


def private_files(server):
    assert Client("op-ann").load("T1", "bob", 1000)[0] == 201
    data = pathlib.Path(server.settings["DATA"])
    modes = {path.name: path.stat().st_mode & 0o777 for path in [data, *data.rglob("*")]}
    assert len(modes) > 1 and all(mode & 0o077 == 0 for mode in modes.values()), modes


# The program inherits this, so it has to keep its files private by itself.
os.umask(0)

for check in [largest_body, holder_limit, race]:
    with Server(NAMES):
        check()

for check in [kill_under_load, private_files]:
    with Server(NAMES) as running:
        check(running)
