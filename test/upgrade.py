#!/usr/bin/env -S python3 -B
"""Opens data that was saved before activities could taper, and expects the same answers.

before-tapering/ has a data folder that the program wrote back then, and its answers about it.
"""
import json
import os
import tarfile

from support.server import Server

FOLDER = os.path.join(os.path.dirname(__file__), "before-tapering")


def with_new_fields(old):
    if "duration" in old:
        return {**old, "tapers": False}
    if "level" in old:
        return {**old, "unused": 0}
    return old


with open(os.path.join(FOLDER, "answers.json")) as file:
    answers = json.load(file, object_hook=with_new_fields)
with tarfile.open(os.path.join(FOLDER, "data.tar.gz")) as archive:
    archive.extractall()

with Server() as server:
    for path, answer in answers.items():
        assert server.call("power", path) == answer, path

    longer = {"op": "revise", "name": "sun", "duration": 2000, "battery_rate": 100, "tapers": True}
    [change] = server.call("power", "/edits", {"base": 3, "operations": [longer]}, 201)["changes"]
    assert (change["before"]["tapers"], change["after"]["tapers"]) == (False, True)
    assert server.call("power", "/status?at=2500")["battery"]["unused"] == 97_600
