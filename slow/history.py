#!/usr/bin/env -S python3 -B
"""Gives the built server a history of over a million changes, and asks for refusals that read it."""
import json
import os
import sys
import tempfile

sys.path.append(os.path.join(os.path.dirname(__file__), "..", "test"))
from support.full_plan import MAX_ACTIVITIES, fill, flatten_battery, name
from support.server import Server


def strain(server, last):
    sent = server.call("director", "/plan")["revision"]
    for i in range(60):
        move = {"op": "move", "name": name(last), "start": 10 * last + 2 + i}
        latest = server.edit([move])["revision"]

    freeze = {"base": sent, "until": 10**10}
    stale_move = {"op": "move", "name": name(last - 1), "start": 10 * last}
    needy = {"op": "revise", "name": name(last), "duration": 5, "requires": {"heater": "on"}}
    refusals = [
        server.call("director", "/freeze", freeze, 409, label="a stale freeze"),
        server.edit([stale_move], 409, "a conflict", sent),
        server.edit([needy], 409, "a failure", sent),
    ]
    assert [each["error"] for each in refusals] == ["conflict", "conflict", "replay_failed"]
    for each in refusals:
        assert each["edits"][0]["revision"] == latest and each["has_more_edits"]
        assert len(json.dumps(each)) < 1_000_000

    flatten_battery(server, last, base=sent)
    overcharge(server, last, base=sent)


def overcharge(server, last, base):
    charge = {"op": "revise", "name": name(last), "duration": 50, "battery_rate": 10_000}
    refused = server.edit([charge], 409, "an overcharge, which looks for tapering too", base)
    assert refused["failure"]["kind"] == "too_high"


def miss_a_link(server, last):
    # The last three activities go far away, and become a photo, a downlink and a rest. The downlink
    # sends the 50,000 MB that the others leave, and the photo's 1.
    photo, downlink, rest = name(last - 2), name(last - 1), name(last)
    base = server.edit([{"op": "remove", "name": each} for each in [photo, downlink, rest]] + [
        {"op": "add", "name": photo, "start": 10**6, "duration": 1, "storage_rate": 1},
        {"op": "add", "name": downlink, "start": 10**6 + 10, "duration": 7, "storage_rate": -7143},
        {"op": "add", "name": rest, "start": 10**7, "duration": 1},
    ])["revision"]
    linked = server.edit([{"op": "link", "name": downlink, "prepares": rest}])["revision"]

    delays = [{"op": "delay", "name": name(0), "by": 1}] * 99
    put_back = {"op": "move", "name": rest, "start": 10**7}
    refused = server.edit(delays + [put_back], 409, "a delay that an unseen link spoils", base)
    assert (refused["failure"]["resource"], refused["failure"]["level"]) == ("storage", -1)
    assert refused["edits"][-1]["revision"] == linked


with tempfile.TemporaryDirectory() as folder, Server(DATA=os.path.join(folder, "data")) as server:
    fill(server, MAX_ACTIVITIES - 1)
    strain(server, MAX_ACTIVITIES - 1)
    miss_a_link(server, MAX_ACTIVITIES - 1)
