#!/usr/bin/env python3
"""Fills the built server's plan to its limit, and sends each route its hardest request."""
import http.client
import json
import os
import subprocess
import time

MAX_ACTIVITIES = 20_000
MAX_OPERATIONS = 100
TOKENS = {name: f"token-of-{name}-for-tests" for name in ["imaging", "power", "director"]}


def start():
    tokens = ",".join(f"{name}:{token}" for name, token in TOKENS.items())
    server = subprocess.Popen(
        [os.environ["PROGRAM"]], env={**os.environ, "TOKENS": tokens}, stdout=subprocess.PIPE
    )
    assert server.stdout.readline().startswith(b"ready")
    return server


def call(who, path, body=None, status=200, label=None):
    began = time.monotonic()
    connection = http.client.HTTPConnection("127.0.0.1", int(os.environ["PORT"]), timeout=60)
    headers = {"authorization": f"Bearer {TOKENS[who]}", "content-type": "application/json"}
    connection.request("POST" if body else "GET", path, body and json.dumps(body), headers)
    response = connection.getresponse()
    text = response.read()
    connection.close()
    if label:
        print(f"{label}: {time.monotonic() - began:.2f} s", flush=True)
    assert response.status == status, (label, response.status, text[:300])
    return json.loads(text)


revision = 0


def edit(operations, status=201, label=None, base=None):
    global revision
    body = {"base": revision if base is None else base, "operations": operations}
    reply = call("imaging", "/edits", body, status, label)
    revision = reply.get("revision", revision)
    return reply


def name(index):
    # The longest names, in an order that isn't that of their times.
    return f"{index * 7919 % MAX_ACTIVITIES:05}".rjust(64, "a")


def work(index):
    # Every activity uses all of the equipment and both resources.
    modes = {"heater": "on", "camera": "on", "radio": "on", "pointing": "target"}
    idle = {"heater": "off", "camera": "off", "radio": "off", "pointing": "sun"}
    sign = 1 if index % 2 == 0 else -1
    return {"duration": 5, "requires": modes, "on_start": modes, "on_end": idle,
            "battery_rate": -10_000 * sign, "storage_rate": 10_000 * sign}


def in_batches(operations):
    for at in range(0, len(operations), MAX_OPERATIONS):
        edit(operations[at:at + MAX_OPERATIONS])


def fill(last):
    in_batches([{"op": "add", "name": name(i), "start": 10 * i, **work(i)} for i in range(last + 1)])
    refused = edit([{"op": "add", "name": "extra", "start": 0, "duration": 1}], 409)
    assert refused["error"] == "plan_full"
    edit([{"op": "move", "name": name(last), "start": 10 * last + 1}], label="one move")
    in_batches([{"op": "link", "name": name(i), "prepares": name(i + 1)} for i in range(last)])


def flatten_battery(last, base):
    hungry = {"op": "revise", "name": name(last), "duration": 50, "battery_rate": -10_000}
    refused = edit([hungry], 409, "a flat battery at the very end", base)
    assert refused["failure"]["kind"] == "too_low" and refused["has_more_edits"]

    # Each of the first 200 edits added 50 drains of 50,000 J. The rest have only linked and moved.
    listed = [(each["revision"], each["amount"]) for each in refused["edits"]]
    assert listed[:50] == [(200 - i, 2_500_000) for i in range(50)]
    assert listed[50:] == [(unseen, 0) for unseen in range(revision, base, -1)][:50]


def strain(last):
    moves = [{"op": "move", "name": name(last), "start": 10 * last + 2 + i} for i in range(100)]
    carried = edit(moves, label="100 moves that each carry the whole plan")
    assert len(carried["changes"]) == MAX_ACTIVITIES

    delays = [{"op": "delay", "name": name(200 * i), "by": 1} for i in range(100)]
    delayed = edit(delays, label="100 delays that each move or carry the whole plan")["changes"]
    assert [it["after"]["start"] - it["before"]["start"] for it in delayed] == [100] * MAX_ACTIVITIES
    assert edit(delays, 409, label="a delay's conflict", base=0)["error"] == "conflict"

    needy = {"op": "revise", "name": name(last), "duration": 5, "requires": {"heater": "on"}}
    refused = edit([needy], 409, label="a failure at the very end")
    assert refused["failure"]["switched_by"] == [name(last - 1)]
    assert refused["edits"][0]["revision"] == revision
    flatten_battery(last, base=revision - 1)

    assert edit(moves, 409, label="a conflict", base=0)["error"] == "conflict"
    call("power", f"/edits/{revision}", label="the largest edit")
    assert len(call("power", "/edits?limit=1000")["edits"]) == revision
    status = call("power", f"/status?at={10 * last}", label="the status")
    assert 100_000 <= status["battery"]["level"] <= 500_000
    call("director", "/freeze", {"base": 0, "until": 10**10}, 409, label="a stale freeze")
    call("director", "/freeze", {"base": revision, "until": 201})
    assert edit([{**moves[0], "start": 10**10}], 409)["error"] == "frozen_preparation"
    assert edit(delays[-1:], 409)["error"] == "frozen_preparation"


if __name__ == "__main__":
    server = start()
    try:
        fill(MAX_ACTIVITIES - 1)
        strain(MAX_ACTIVITIES - 1)
        plan = call("power", "/plan", label="the plan")
        assert len(plan["activities"]) == MAX_ACTIVITIES

        # It's really on the disk.
        server.kill()
        server.wait()
        server = start()
        assert call("power", "/plan") == plan
    finally:
        server.kill()
