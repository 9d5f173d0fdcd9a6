#!/usr/bin/env python3
"""Runs the built program: its largest body, a holder's limit, a caller's limit, two races, a kill
under load, its files' modes, and a name that's listed twice."""
import json
import os
import pathlib
import subprocess
import threading

from harness import LIMIT_REACHED, Client, Server, at_once, pass_to_self

NAMES = ["op-ann", "bob", "cy"]


def largest_body():
    fields = dict(ticket="A1", grain="wheat", from_grade=None, to_grade=1, kg=100_000_000)
    body = json.dumps(fields).encode().ljust(16_384)
    assert Client("op-ann").call("POST", "/adjustments", body + b" ") == (413, {"error": "too_large"})
    assert Client("op-ann").call("POST", "/adjustments", body)[0] == 201


def holder_limit():
    def send_loads(worker):
        ann = Client("op-ann")
        assert all(ann.load(f"T{worker}-{at}", "bob", 200_000)[0] == 201 for at in range(201))

    def send_to_cy(worker):
        bob, version, refusals = Client("bob"), 1, []
        for _ in range(201):
            status, reply = bob.post(f"/receipts/{worker + 1}/transfer", version=version, to="cy", kg=1)
            if status == 200:
                version += 1
            else:
                refusals.append((status, reply))
        return refusals

    at_once(50, send_loads)
    bob, cy = Client("bob"), Client("cy")
    assert [receipt["id"] for receipt in bob.receipts()] == list(range(1, 10_051))
    assert bob.get("/stock/corn")["outstanding"] == [0, 2_010_000_000, 0, 0, 0]

    assert sum(at_once(50, send_to_cy), []) == [LIMIT_REACHED] * 50
    status, record = Client("op-ann").load("T-cy", "cy", 20_000)
    assert (status, record["receipt"]) == (201, 20_051)

    # Cy now has 10,001.
    assert bob.post("/receipts/51/transfer", version=1, to="cy", kg=1) == LIMIT_REACHED
    assert cy.post("/receipts/20051/transfer", version=1, to="cy", kg=1) == LIMIT_REACHED
    assert cy.post("/receipts/20051/transfer", version=1, to="op-ann", kg=1)[0] == 200
    assert cy.post("/receipts/20051/transfer", version=2, to="cy", kg=19_999)[0] == 200


def transfer_limit(server):
    ann = Client("op-ann")
    assert all(ann.load(f"T{at}", "bob", 1)[0] == 201 for at in range(48))

    def use_up_transfers(worker):
        return pass_to_self(Client("bob"), worker + 1, 2_500, until_limit=True)

    made, receipts = zip(*at_once(48, use_up_transfers))
    assert sum(made) == 100_000, f"Bob made {sum(made)} transfers"
    server.kill()
    server.start()
    assert Client("bob").post(f"/receipts/{receipts[0]}/transfer", version=1, to="cy", kg=1) == LIMIT_REACHED
    status, record = Client("op-ann").load("T48", "cy", 20_000)
    assert (status, record["receipt"]) == (201, 100_049)
    assert Client("cy").post("/receipts/100049/transfer", version=1, to="bob", kg=1)[0] == 200
    assert [entry["id"] for entry in Client("op-ann").entries()] == list(range(1, 100_051))
    assert [entry["id"] for entry in Client("cy").entries()] == [100_049, 100_050]


def race():
    assert Client("op-ann").load("T1", "bob", 1000)[0] == 201
    bobs = [Client("bob") for _ in range(16)]
    for version in range(1, 51):
        statuses = at_once(16, lambda at: bobs[at].post("/receipts/1/withdraw", version=version, kg=1)[0])
        assert sorted(statuses) == [200] + [409] * 15, statuses
    assert bobs[0].get("/stock/corn")["shipped_kg"] == 50
    assert [entry["version"] for entry in bobs[0].entries()] == list(range(1, 52))


def void_race(server):
    anns = [Client("op-ann") for _ in range(16)]
    assert all(anns[0].load(f"T{at}", "bob", 1000 + at)[0] == 201 for at in range(51))
    for ticket in range(1, 51):
        statuses = at_once(16, lambda at: anns[at].post(f"/tickets/T{ticket}/void", version=1)[0])
        assert sorted(statuses) == [200] + [409] * 15, statuses
    server.kill()
    server.start()
    bob, left = Client("bob"), [0, 1000, 0, 0, 0]
    assert bob.get("/stock/corn") == dict(grain="corn", stock=left, outstanding=left, received_kg=1000, shipped_kg=0)
    assert [entry["kg"] for entry in bob.entries("&kind=void")] == list(range(1001, 1051))


def kill_under_load(server):
    answered, enough = [], threading.Event()

    def work(worker):
        if worker == 0:
            enough.wait(60)
            return server.kill()
        try:
            ann = Client("op-ann")
            for at in range(500):
                status, record = ann.load(f"T{worker}-{at}", "cy", 10)
                assert status == 201, record
                answered.append(record)
                if len(answered) >= 1000:
                    enough.set()
        except ConnectionError:
            assert enough.is_set()

    at_once(17, work)
    server.start()
    ann = Client("op-ann")
    assert len(answered) >= 1000
    assert all(ann.get(f"/tickets/{record['ticket']}") == record for record in answered)
    ids = [receipt["id"] for receipt in ann.receipts()]
    assert ids == list(range(1, len(ids) + 1)) and len(answered) <= len(ids) <= len(answered) + 16
    books = ann.get("/stock/corn")
    assert books["stock"] == books["outstanding"] == [0, 10 * len(ids), 0, 0, 0]
    entries = list(Client("cy").entries())
    assert [entry["id"] for entry in entries] == [entry["receipt"] for entry in entries] == ids
    assert all(entries[record["receipt"] - 1]["ticket"] == record["ticket"] for record in answered)


def private_files(server):
    assert Client("op-ann").load("T1", "bob", 1000)[0] == 201
    data = pathlib.Path(server.settings["DATA"])
    modes = {path.name: path.stat().st_mode & 0o777 for path in [data, *data.rglob("*")]}
    assert len(modes) > 1 and all(mode & 0o077 == 0 for mode in modes.values()), modes


def name_listed_twice(server):
    """It refuses to start, and leaves DATA as it was, whether or not that exists."""
    data = pathlib.Path(server.settings["DATA"])

    def files():
        return {path: (path.stat().st_mtime_ns, path.stat().st_size) for path in [data, *data.rglob("*")]}

    assert Client("op-ann").load("T1", "bob", 19_999)[0] == 201
    server.kill()
    before = files()
    tokens = server.settings["TOKENS"] + ",bob:second-0123456789abcdef"
    for folder in [data, data / "new"]:
        settings = dict(server.settings, DATA=str(folder), TOKENS=tokens)
        ended = subprocess.run([os.environ["PROGRAM"]], env=settings, capture_output=True, timeout=20)
        said = ended.stdout + ended.stderr
        assert ended.returncode == 2 and b"bob" in said and b"0123456789abcdef" not in said, ended
        assert files() == before


# The program inherits this, so it has to keep its files private by itself.
os.umask(0)

for check in [largest_body, holder_limit, race]:
    with Server(NAMES):
        check()

for check in [transfer_limit, void_race, kill_under_load, private_files, name_listed_twice]:
    with Server(NAMES) as running:
        check(running)
