#!/usr/bin/env python3
"""Gives the built server a history of over a million changes, and asks for refusals that read it."""
import json
import os
import sys
import tempfile

sys.dont_write_bytecode = True
sys.path.append(os.path.join(os.path.dirname(__file__), "..", "test"))
from largest import MAX_ACTIVITIES, call, edit, fill, flatten_battery, name, start


def strain(last):
    sent = call("director", "/plan")["revision"]
    for i in range(60):
        latest = edit([{"op": "move", "name": name(last), "start": 10 * last + 2 + i}])["revision"]

    refusals = [
        call("director", "/freeze", {"base": sent, "until": 10**10}, 409, label="a stale freeze"),
        edit([{"op": "move", "name": name(last - 1), "start": 10 * last}], 409, "a conflict", sent),
        edit([{"op": "revise", "name": name(last), "duration": 5, "requires": {"heater": "on"}}],
             409, "a failure", sent),
    ]
    assert [each["error"] for each in refusals] == ["conflict", "conflict", "replay_failed"]
    for each in refusals:
        assert each["edits"][0]["revision"] == latest and each["has_more_edits"]
        assert len(json.dumps(each)) < 1_000_000

    flatten_battery(last, base=sent)
    overcharge(last, base=sent)


def overcharge(last, base):
    charge = {"op": "revise", "name": name(last), "duration": 50, "battery_rate": 10_000}
    refused = edit([charge], 409, "an overcharge, which looks for tapering too", base)
    assert refused["failure"]["kind"] == "too_high"


def miss_a_link(last):
    # The last three activities go far away, and become a photo, a downlink and a rest. The downlink
    # sends the 50,000 MB that the others leave, and the photo's 1.
    photo, downlink, rest = name(last - 2), name(last - 1), name(last)
    base = edit([{"op": "remove", "name": each} for each in [photo, downlink, rest]] + [
        {"op": "add", "name": photo, "start": 10**6, "duration": 1, "storage_rate": 1},
        {"op": "add", "name": downlink, "start": 10**6 + 10, "duration": 7, "storage_rate": -7143},
        {"op": "add", "name": rest, "start": 10**7, "duration": 1},
    ])["revision"]
    linked = edit([{"op": "link", "name": downlink, "prepares": rest}])["revision"]

    delays = [{"op": "delay", "name": name(0), "by": 1}] * 99
    put_back = {"op": "move", "name": rest, "start": 10**7}
    refused = edit(delays + [put_back], 409, "a delay that an unseen link spoils", base)
    assert (refused["failure"]["resource"], refused["failure"]["level"]) == ("storage", -1)
    assert refused["edits"][-1]["revision"] == linked


with tempfile.TemporaryDirectory() as folder:
    os.environ["DATA"] = os.path.join(folder, "data")
    server = start()
    try:
        fill(MAX_ACTIVITIES - 1)
        strain(MAX_ACTIVITIES - 1)
        miss_a_link(MAX_ACTIVITIES - 1)
    finally:
        server.kill()
        server.wait()
