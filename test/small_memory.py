#!/usr/bin/env python3
"""Runs a fourteenth of a full office, with 64-byte names, in a sixteenth of its 1 GB.

slow/long_register.py does so at full size.
"""
from harness import Client, Server, at_once, load_and_pledge, long_name

WORKERS = 25
ANN, BANK = long_name("op-ann"), long_name("bank")
HOLDERS = [long_name(f"holder-{at}") for at in range(WORKERS)]


def pledge_loads(worker):
    load_and_pledge(Client(ANN), Client(HOLDERS[worker]), BANK, range(worker, 71_500, WORKERS))


with Server([ANN, BANK] + HOLDERS, memory="64M") as server:
    at_once(WORKERS, pledge_loads)
    server.kill()
    server.start()
    assert [receipt["id"] for receipt in Client(BANK).receipts()] == list(range(1, 71_501))
    assert Client(BANK).post("/receipts/1/release", version=2, kg=5)[0] == 200
