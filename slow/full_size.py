#!/usr/bin/env python3
"""Fills the built program to the spec's limits, and tries each route there. It takes minutes.

Run it as `PROGRAM=tmp/main PORT=8123 slow/full_size.py`.
"""
import multiprocessing
import os
import statistics
import sys
import time

sys.path.insert(0, os.path.join(os.path.dirname(os.path.abspath(__file__)), "..", "test"))
from harness import LIMIT_REACHED, Client, Server, at_once, long_ticket, pass_to_self

MILLION = 1_000_000
HOLDERS = [f"holder-{at}" for at in range(100)]


def timed(name, work):
    began = time.monotonic()
    result = work()
    print(f"{name}: {time.monotonic() - began:.3f} s", flush=True)
    return result


def send_load(ann, number):
    return ann.load(long_ticket(number), HOLDERS[number % 100], 200_000)


def send_adjustment(ann, number):
    return ann.post(
        "/adjustments", ticket=long_ticket(number), grain="corn", from_grade=None, to_grade=1, kg=100_000_000
    )


def send_share(send, process):
    def work(thread):
        ann = Client("op-ann")
        for number in range(process * 32 + thread, MILLION, 4 * 32):
            status, reply = send(ann, number)
            assert status == 201, (status, reply)

    at_once(32, work)


def fill(server, send):
    with multiprocessing.get_context("fork").Pool(4) as pool:
        timed(f"a million of {send.__name__}", lambda: pool.starmap(send_share, [(send, at) for at in range(4)]))
    server.kill()
    timed("a start after a kill", server.start)


def full_of_loads(server):
    fill(server, send_load)
    ann = Client("op-ann")
    assert ann.load("one-more", "bank", 1) == send_adjustment(ann, MILLION) == LIMIT_REACHED
    assert ann.get("/stock/corn")["outstanding"] == [0, 200_000 * MILLION, 0, 0, 0]
    assert ann.get(f"/tickets/{long_ticket(MILLION - 1)}")["kg"] == 200_000
    assert timed("every page", lambda: [receipt["id"] for receipt in ann.receipts()]) == list(range(1, MILLION + 1))

    last = f"/receipts/{MILLION}"
    holder, bank = Client(ann.get(last)["holder"]), Client("bank")
    assert timed("a holder's pages", lambda: sum(1 for _ in holder.receipts())) == 10_000
    assert holder.post(last + "/transfer", version=1, to="bank", kg=1) == LIMIT_REACHED
    assert timed("a pledge", lambda: holder.post(last + "/pledge", version=1, lender="bank", kg=5))[0] == 200
    assert timed("a lender's page", lambda: [receipt["id"] for receipt in bank.receipts()]) == [MILLION]
    assert bank.post(last + "/release", version=2, kg=5)[0] == 200
    assert holder.post(last + "/withdraw", version=3, kg=200_000)[1]["status"] == "closed"

    assert timed("a void", lambda: ann.post(f"/tickets/{long_ticket(0)}/void", version=1))[1]["status"] == "closed"
    assert ann.get("/stock/corn")["received_kg"] == 200_000 * (MILLION - 1)
    assert [entry["ticket"] for entry in ann.entries("&kind=void")] == [long_ticket(0)]


def full_of_adjustments(server):
    fill(server, send_adjustment)
    ann = Client("op-ann")
    assert send_adjustment(ann, MILLION) == LIMIT_REACHED
    books = ann.get("/stock/corn")
    assert books["stock"] == [10**14, 0, 0, 0, 0] and books["received_kg"] == 10**14


def use_up_transfers(name, count):
    """Has this caller make `count` transfers, from 20 loads. Returns one of their open receipts."""
    def work(thread):
        receipt = Client("op-ann").load(f"{name}-{thread}", name, 1)[1]["receipt"]
        return pass_to_self(Client(name), receipt, count // 20)[1]

    return at_once(20, work)[0]


def full_of_transfers(server):
    """Nine callers use all of their transfers, and it takes a tenth to fill the office."""
    with multiprocessing.get_context("fork").Pool(4) as pool:
        receipts = timed("900,000 transfers", lambda: pool.starmap(use_up_transfers, [(name, 100_000) for name in HOLDERS[:9]]))
    server.kill()
    timed("a start after a kill", server.start)
    for name, receipt in zip(HOLDERS, receipts):
        assert Client(name).post(f"/receipts/{receipt}/transfer", version=1, to="bank", kg=1) == LIMIT_REACHED

    use_up_transfers(HOLDERS[9], 99_780)
    ann = Client("op-ann")
    assert [ann.load(f"T{at}", "bank", 1)[0] for at in range(21)] == [201] * 20 + [409]


def busy_and_new(server):
    """A caller with 500,000 open receipts and 99,000 transfers is served as fast as one with none."""
    busy, new = HOLDERS[:2]
    use_up_transfers(busy, 99_000)

    def send_loads(thread):
        ann = Client("op-ann")
        assert all(ann.load(f"T{thread}-{at}", busy, 1)[0] == 201 for at in range(10_000))

    at_once(50, send_loads)
    ann, times = Client("op-ann"), {}
    holders = [Client(busy), Client(new)]
    for at in range(500):
        for holder in holders:
            began = time.monotonic()
            receipt = ann.load(f"last-{holder.name}-{at}", holder.name, 1)[1]["receipt"]
            loaded = time.monotonic()
            pass_to_self(holder, receipt, 1)
            passed = time.monotonic()
            times.setdefault(("load", holder.name), []).append(loaded - began)
            times.setdefault(("transfer", holder.name), []).append(passed - loaded)

    for call in ["load", "transfer"]:
        slow, fast = (statistics.median(times[call, name]) * 1e6 for name in [busy, new])
        print(f"a {call}: {slow:.0f} µs for the busy caller, and {fast:.0f} µs for the new one", flush=True)
        assert slow < 1.25 * fast


for check in [full_of_loads, full_of_adjustments, full_of_transfers, busy_and_new]:
    with Server(["op-ann", "bank"] + HOLDERS) as running:
        check(running)
