#!/usr/bin/env -S python3 -B
"""Fills the built server's plan to its limit, and sends each route its hardest request."""
from support.full_plan import MAX_ACTIVITIES, fill, flatten_battery, name
from support.server import Server


def strain(server, last):
    moves = [{"op": "move", "name": name(last), "start": 10 * last + 2 + i} for i in range(100)]
    carried = server.edit(moves, label="100 moves that each carry the whole plan")
    assert len(carried["changes"]) == MAX_ACTIVITIES

    delays = [{"op": "delay", "name": name(200 * i), "by": 1} for i in range(100)]
    delayed = server.edit(delays, label="100 delays that each move or carry the whole plan")
    shifts = [it["after"]["start"] - it["before"]["start"] for it in delayed["changes"]]
    assert shifts == [100] * MAX_ACTIVITIES
    assert server.edit(delays, 409, label="a delay's conflict", base=0)["error"] == "conflict"

    needy = {"op": "revise", "name": name(last), "duration": 5, "requires": {"heater": "on"}}
    refused = server.edit([needy], 409, label="a failure at the very end")
    assert refused["failure"]["switched_by"] == [name(last - 1)]
    assert refused["edits"][0]["revision"] == server.revision
    flatten_battery(server, last, base=server.revision - 1)

    assert server.edit(moves, 409, label="a conflict", base=0)["error"] == "conflict"
    server.call("power", f"/edits/{server.revision}", label="the largest edit")
    assert len(server.call("power", "/edits?limit=1000")["edits"]) == server.revision
    status = server.call("power", f"/status?at={10 * last}", label="the status")
    assert 100_000 <= status["battery"]["level"] <= 500_000
    server.call("director", "/freeze", {"base": 0, "until": 10**10}, 409, label="a stale freeze")
    server.call("director", "/freeze", {"base": server.revision, "until": 201})
    assert server.edit([{**moves[0], "start": 10**10}], 409)["error"] == "frozen_preparation"
    assert server.edit(delays[-1:], 409)["error"] == "frozen_preparation"


with Server() as server:
    fill(server, MAX_ACTIVITIES - 1)
    strain(server, MAX_ACTIVITIES - 1)
    plan = server.call("power", "/plan", label="the plan")
    assert len(plan["activities"]) == MAX_ACTIVITIES

    # It's really on the disk.
    server.crash_and_restart()
    assert server.call("power", "/plan") == plan
