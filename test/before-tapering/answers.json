{
  "/plan": {"revision": 3, "frozen_until": 50, "activities": [{"name": "warm", "team": "power", "start": 0, "duration": 60, "requires": {}, "on_start": {}, "on_end": {"heater": "on"}, "battery_rate": -40, "storage_rate": 0, "prepares": "photo"}, {"name": "photo", "team": "imaging", "start": 100, "duration": 30, "requires": {"heater": "on"}, "on_start": {}, "on_end": {}, "battery_rate": 0, "storage_rate": 200}, {"name": "sun", "team": "power", "start": 500, "duration": 1000, "requires": {}, "on_start": {}, "on_end": {}, "battery_rate": 100, "storage_rate": 0}]},
  "/edits": {"revision": 3, "edits": [{"revision": 1, "team": "power", "accepted_at": "2027-01-08T02:48:44.850Z", "note": ""}, {"revision": 2, "team": "imaging", "accepted_at": "2027-01-08T02:48:44.852Z", "note": "coast"}, {"revision": 3, "team": "power", "accepted_at": "2027-01-08T02:48:44.853Z", "note": ""}]},
  "/edits/1": {"revision": 1, "team": "power", "accepted_at": "2027-01-08T02:48:44.850Z", "note": "", "changes": [{"name": "sun", "before": null, "after": {"name": "sun", "team": "power", "start": 500, "duration": 100, "requires": {}, "on_start": {}, "on_end": {}, "battery_rate": 100, "storage_rate": 0}}, {"name": "warm", "before": null, "after": {"name": "warm", "team": "power", "start": 0, "duration": 60, "requires": {}, "on_start": {}, "on_end": {"heater": "on"}, "battery_rate": -40, "storage_rate": 0}}]},
  "/edits/2": {"revision": 2, "team": "imaging", "accepted_at": "2027-01-08T02:48:44.852Z", "note": "coast", "changes": [{"name": "photo", "before": null, "after": {"name": "photo", "team": "imaging", "start": 100, "duration": 30, "requires": {"heater": "on"}, "on_start": {}, "on_end": {}, "battery_rate": 0, "storage_rate": 200}}]},
  "/edits/3": {"revision": 3, "team": "power", "accepted_at": "2027-01-08T02:48:44.853Z", "note": "", "changes": [{"name": "sun", "before": {"name": "sun", "team": "power", "start": 500, "duration": 100, "requires": {}, "on_start": {}, "on_end": {}, "battery_rate": 100, "storage_rate": 0}, "after": {"name": "sun", "team": "power", "start": 500, "duration": 1000, "requires": {}, "on_start": {}, "on_end": {}, "battery_rate": 100, "storage_rate": 0}}, {"name": "warm", "before": {"name": "warm", "team": "power", "start": 0, "duration": 60, "requires": {}, "on_start": {}, "on_end": {"heater": "on"}, "battery_rate": -40, "storage_rate": 0}, "after": {"name": "warm", "team": "power", "start": 0, "duration": 60, "requires": {}, "on_start": {}, "on_end": {"heater": "on"}, "battery_rate": -40, "storage_rate": 0, "prepares": "photo"}}]},
  "/status?at=110": {"revision": 3, "at": 110, "modes": {"heater": "on", "camera": "off", "radio": "off", "pointing": "sun"}, "battery": {"level": 397600, "lowest": 100000, "highest": 500000}, "storage": {"level": 2000, "lowest": 0, "highest": 64000}, "running": ["photo"]},
  "/status?at=1500": {"revision": 3, "at": 1500, "modes": {"heater": "on", "camera": "off", "radio": "off", "pointing": "sun"}, "battery": {"level": 497600, "lowest": 100000, "highest": 500000}, "storage": {"level": 6000, "lowest": 0, "highest": 64000}, "running": []}
}
