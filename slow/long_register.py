#!/usr/bin/env python3
"""Gives a full office with 64-byte names 3,000,000 entries in 1 GB of memory, and times its pages.
It takes minutes.

Run it as `PROGRAM=tmp/main PORT=8123 slow/long_register.py`.
"""
import itertools
import multiprocessing
import os
import pathlib
import sys
import time

sys.path.insert(0, os.path.join(os.path.dirname(os.path.abspath(__file__)), "..", "test"))
from harness import Client, Server, at_once, load_and_pledge, long_name

MILLION = 1_000_000
WORKERS = 100
NAMES = ANN, BOB, CY, BANK, OUTSIDER = [long_name(name) for name in ["op-ann", "bob", "cy", "bank", "outsider"]]
KINDS = ["load", "pledge", "release", "transfer", "withdraw", "opening", "void"]


def write_share(worker):
    """Bob pledges each of his loads, and then his last is pledged and released over and over."""
    bob = Client(BOB)
    last = load_and_pledge(Client(ANN), bob, BANK, range(worker, MILLION - 1, WORKERS))
    path = f"/receipts/{last}"

    bank = Client(BANK)  # only now, since the server closes a connection that stays idle
    for version in range(2, 2 + MILLION // WORKERS, 2):
        assert bank.post(path + "/release", version=version, kg=5)[0] == 200
        assert bob.post(path + "/pledge", version=version + 1, lender=BANK, kg=5)[0] == 200
    return bob.get(path)["id"]


def write_shares(process):
    return at_once(WORKERS // 4, lambda thread: write_share(thread * 4 + process))[0]


def check_pages(busy_receipt):
    """Tries every kind of page. Cy's, and those of transfers, have to skip all but the last entry."""
    slowest = 0
    for name, receipt, kind, after in itertools.product(
        NAMES, [None, 1, busy_receipt, MILLION], [None] + KINDS, [0, 2 * MILLION, 3 * MILLION - 600]
    ):
        query = dict(after=after, limit=500, receipt=receipt, kind=kind)
        path = "/entries?" + "&".join(f"{key}={value}" for key, value in query.items() if value)
        caller, began = Client(name), time.monotonic()
        caller.get(path)
        slowest = max(slowest, time.monotonic() - began)
    print(f"the slowest page: {slowest * 1000:.0f} ms", flush=True)
    assert slowest < 1

    def ids(name, filters):
        return [entry["id"] for entry in Client(name).entries(filters)]

    assert ids(CY, "") == ids(ANN, "&kind=transfer") == [3 * MILLION]
    assert ids(BOB, "&kind=withdraw") == [3 * MILLION - 1]
    assert ids(BANK, "&kind=withdraw") == ids(OUTSIDER, "") == []
    versions = [entry["version"] for entry in Client(BOB).entries(f"&receipt={busy_receipt}")]
    assert versions == list(range(1, 10_005))


def check_memory(server):
    status = pathlib.Path(f"/proc/{server.process.pid}/status").read_text()
    peak = int(status.split("VmHWM:")[1].split()[0]) * 1024
    print(f"the most memory: {peak / 1e6:.0f} MB", flush=True)
    assert peak < 10**9


def megabytes(server, pattern):
    return sum(path.stat().st_size for path in pathlib.Path(server.settings["DATA"]).rglob(pattern)) / 1e6


with Server(NAMES, memory="1G") as server:
    with multiprocessing.get_context("fork").Pool(4) as pool:
        busy = pool.map(write_shares, range(4))[0]
    assert Client(BOB).post(f"/receipts/{busy}/withdraw", version=10_002, kg=1)[0] == 200
    assert Client(BOB).post(f"/receipts/{busy}/transfer", version=10_003, to=CY, kg=1)[1]["new_receipt"] == MILLION
    check_pages(busy)
    check_memory(server)

    server.kill()
    print(f"the tables: {megabytes(server, '*.table'):.0f} MB, of {megabytes(server, '*'):.0f} MB in all")
    killed = time.monotonic()
    server.start()
    print(f"a start after a kill: {time.monotonic() - killed:.1f} s", flush=True)
    check_pages(busy)
    every_id = (entry["id"] for entry in Client(ANN).entries())
    assert all(found == wanted for found, wanted in itertools.zip_longest(every_id, range(1, 3 * MILLION + 1)))
    check_memory(server)
