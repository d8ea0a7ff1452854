#!/usr/bin/env python3
"""Gives the built server a history of over a million changes, and asks for refusals that read it."""
import json
import os
import sys
import tempfile

sys.dont_write_bytecode = True
sys.path.append(os.path.join(os.path.dirname(__file__), "..", "test"))
from largest import MAX_ACTIVITIES, call, edit, fill, flatten_battery, name, start


def strain(last):
    sent = call("director", "/plan")["revision"]
    for i in range(60):
        latest = edit([{"op": "move", "name": name(last), "start": 10 * last + 2 + i}])["revision"]

    refusals = [
        call("director", "/freeze", {"base": sent, "until": 10**10}, 409, label="a stale freeze"),
        edit([{"op": "move", "name": name(last - 1), "start": 10 * last}], 409, "a conflict", sent),
        edit([{"op": "revise", "name": name(last), "duration": 5, "requires": {"heater": "on"}}],
             409, "a failure", sent),
    ]
    assert [each["error"] for each in refusals] == ["conflict", "conflict", "replay_failed"]
    for each in refusals:
        assert each["edits"][0]["revision"] == latest and each["has_more_edits"]
        assert len(json.dumps(each)) < 1_000_000

    flatten_battery(last, base=sent)


with tempfile.TemporaryDirectory() as folder:
    os.environ["DATA"] = os.path.join(folder, "data")
    server = start()
    try:
        fill(MAX_ACTIVITIES - 1)
        strain(MAX_ACTIVITIES - 1)
    finally:
        server.kill()
        server.wait()
