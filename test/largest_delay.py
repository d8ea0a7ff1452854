#!/usr/bin/env -S python3 -B
"""Fills the built server's plan, and delays all of it in one operation."""
from support.full_plan import MAX_ACTIVITIES, name
from support.server import Server


def check_delayed(server):
    plan = server.call("power", "/plan")
    assert plan["revision"] == 201
    starts = [(it["name"], it["start"]) for it in plan["activities"]]
    assert starts == [(name(i), 10 * i + 7) for i in range(MAX_ACTIVITIES)]

    changes = server.call("power", "/edits/201")["changes"]
    assert len(changes) == MAX_ACTIVITIES
    assert all(it["after"] == {**it["before"], "start": it["before"]["start"] + 7} for it in changes)


with Server() as server:
    server.edit_in_batches([{"op": "add", "name": name(i), "start": 10 * i, "duration": 1}
                            for i in range(MAX_ACTIVITIES)])
    delay = {"op": "delay", "name": name(0), "by": 7}
    reply = server.edit([delay], label="a delay of the whole plan")
    assert len(reply["changes"]) == MAX_ACTIVITIES
    check_delayed(server)

    server.crash_and_restart()
    check_delayed(server)
