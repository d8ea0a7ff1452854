"""A plan of the most activities, which is one chain of links, for the scripts that strain it."""

MAX_ACTIVITIES = 20_000


def name(index):
    # The longest names, in an order that isn't that of their times.
    return f"{index * 7919 % MAX_ACTIVITIES:05}".rjust(64, "a")


def work(index):
    # Every activity uses all of the equipment and both resources.
    modes = {"heater": "on", "camera": "on", "radio": "on", "pointing": "target"}
    idle = {"heater": "off", "camera": "off", "radio": "off", "pointing": "sun"}
    sign = 1 if index % 2 == 0 else -1
    return {"duration": 5, "requires": modes, "on_start": modes, "on_end": idle,
            "battery_rate": -10_000 * sign, "storage_rate": 10_000 * sign}


def fill(server, last):
    server.edit_in_batches([{"op": "add", "name": name(i), "start": 10 * i, **work(i)}
                            for i in range(last + 1)])
    refused = server.edit([{"op": "add", "name": "extra", "start": 0, "duration": 1}], 409)
    assert refused["error"] == "plan_full"
    server.edit([{"op": "move", "name": name(last), "start": 10 * last + 1}], label="one move")
    server.edit_in_batches([{"op": "link", "name": name(i), "prepares": name(i + 1)}
                            for i in range(last)])


def flatten_battery(server, last, base):
    hungry = {"op": "revise", "name": name(last), "duration": 50, "battery_rate": -10_000}
    refused = server.edit([hungry], 409, "a flat battery at the very end", base)
    assert refused["failure"]["kind"] == "too_low" and refused["has_more_edits"]

    # Each of the first 200 edits added 50 drains of 50,000 J. The rest have only linked and moved.
    listed = [(each["revision"], each["amount"]) for each in refused["edits"]]
    assert listed[:50] == [(200 - i, 2_500_000) for i in range(50)]
    assert listed[50:] == [(unseen, 0) for unseen in range(server.revision, base, -1)][:50]
