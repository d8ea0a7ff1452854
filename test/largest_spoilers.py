#!/usr/bin/env -S python3 -B
"""Fills the built server's plan with switch-offs that are all in the way of one photo."""
from support.full_plan import MAX_ACTIVITIES, name
from support.server import Server

with Server() as server:
    warm = {"op": "add", "name": "warm", "start": 0, "duration": 1, "on_end": {"heater": "on"}}
    server.edit([warm])
    names = [name(i) for i in range(MAX_ACTIVITIES - 2)]
    adds = [{"op": "add", "name": each, "start": 10 + i, "duration": 1, "on_start": {"heater": "off"}}
            for i, each in enumerate(names)]
    server.edit_in_batches(adds)
    server.edit([{"op": "delay", "name": names[0], "by": 1}])

    # The delay answers for just the last switch. Revisions 2 to 201 each added up to 100 others.
    photo = {"op": "add", "name": "photo", "start": 10**6, "duration": 1, "requires": {"heater": "on"}}
    refused = server.edit([photo], 409, "a whole plan that's in the way")
    listed = [(each["revision"], each["activities"]) for each in refused["edits"]]
    batches = [(2 + i, sorted(names[100 * i:100 * (i + 1)])) for i in range(199, 150, -1)]
    assert listed == [(202, names[-1:])] + batches and refused["has_more_edits"]

    server.edit([{"op": "remove", "name": each} for each in names[:100]])
    stale = server.edit(adds[:100], 409, "100 adds that would undo a removal", base=0)
    assert stale["error"] == "conflict" and [each["revision"] for each in stale["edits"]] == [203]
