#!/usr/bin/env python3
"""Runs a fourteenth of a full office, with 64-byte names, in a sixteenth of its 1 GB.

slow/long_register.py does so at full size.
"""
from harness import Client, Server, at_once, long_name

WORKERS = 25
ANN, BANK = long_name("op-ann"), long_name("bank")
HOLDERS = [long_name(f"holder-{at}") for at in range(WORKERS)]


def pledge_loads(worker):
    ann, holder = Client(ANN), Client(HOLDERS[worker])
    for number in range(worker, 71_500, WORKERS):
        status, record = ann.load(f"{number:040}", holder.name, 200_000)
        assert status == 201, (number, status, record)
        status, reply = holder.post(f"/receipts/{record['receipt']}/pledge", version=1, lender=BANK, kg=5)
        assert status == 200, (number, status, reply)


server = Server([ANN, BANK] + HOLDERS)
server.settings["STET_MEMORY"] = "64M"
with server:
    at_once(WORKERS, pledge_loads)
    server.kill()
    server.start()
    assert [receipt["id"] for receipt in Client(BANK).receipts()] == list(range(1, 71_501))
    assert Client(BANK).post("/receipts/1/release", version=2, kg=5)[0] == 200
