#!/usr/bin/env -S python3 -B
"""Fills the built server's plan with the longest activities, so that both levels keep tapering."""
from support.full_plan import MAX_ACTIVITIES, name
from support.server import Server

LONGEST = 100_000_000
LAST_SECOND = 10**10


def activity(index):
    # A use of both resources starts 7 s before the tapering activity that slightly outweighs it.
    tapers = index % 2 == 1
    rate = 5001 if tapers else -5000
    return {"op": "add", "name": name(index), "start": 999_983 * (index // 2) + 7 * tapers,
            "duration": LONGEST, "battery_rate": rate, "storage_rate": -rate, "tapers": tapers}


def strain(server, activities):
    written = sum(it["battery_rate"] * min(LAST_SECOND - it["start"], LONGEST) for it in activities)
    status = server.call("power", f"/status?at={LAST_SECOND}", label="the status")
    assert (status["battery"]["level"], status["battery"]["unused"]) == (500_000, written - 100_000)
    assert (status["storage"]["level"], status["storage"]["unused"]) == (0, written)

    use, charge = activities[-2:]
    move = {"op": "move", "name": charge["name"], "start": charge["start"] + 1}
    server.edit([move], label="one move")
    removal = {"op": "remove", "name": charge["name"]}
    refused = server.edit([removal], 409, "full storage at the very end")
    failure = refused["failure"]
    assert (failure["kind"], failure["resource"]) == ("too_high", "storage")
    assert (failure["since"], failure["at"]) == (use["start"], use["start"] + 14)
    assert refused["in_this_edit"] == [charge["name"]]

    # Only three edits added uses that ran in those 14 s. The move took one second of sending away.
    listed = [(each["revision"], each["amount"]) for each in refused["edits"]]
    assert listed == [(200, 50 * 70_000), (199, 50 * 70_000), (198, 70_000), (201, 5001)]


with Server() as server:
    activities = [activity(index) for index in range(MAX_ACTIVITIES)]
    server.edit_in_batches(activities)
    strain(server, activities)
