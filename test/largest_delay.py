#!/usr/bin/env python3
"""Fills the built server's plan, and delays all of it in one operation."""
import sys

sys.dont_write_bytecode = True
from largest import MAX_ACTIVITIES, call, edit, in_batches, name, start


def check_delayed():
    plan = call("power", "/plan")
    assert plan["revision"] == 201
    starts = [(it["name"], it["start"]) for it in plan["activities"]]
    assert starts == [(name(i), 10 * i + 7) for i in range(MAX_ACTIVITIES)]

    changes = call("power", "/edits/201")["changes"]
    assert len(changes) == MAX_ACTIVITIES
    assert all(it["after"] == {**it["before"], "start": it["before"]["start"] + 7} for it in changes)


server = start()
try:
    in_batches([{"op": "add", "name": name(i), "start": 10 * i, "duration": 1}
                for i in range(MAX_ACTIVITIES)])
    reply = edit([{"op": "delay", "name": name(0), "by": 7}], label="a delay of the whole plan")
    assert len(reply["changes"]) == MAX_ACTIVITIES
    check_delayed()

    server.kill()
    server.wait()
    server = start()
    check_delayed()
finally:
    server.kill()
