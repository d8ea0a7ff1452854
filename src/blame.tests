import server/scenarios
import ./helpers {
  accept, add, battery, heater_off, heater_on, link, move, needs_heater, photo, remove, revise,
  storage, submit, with_server,
}
import ./replies { edits_behind, failed_replay }

with scenarios

test "switching off a heater that another team now needs names both edits" {
  with_server(() => {
    accept("power", [add("warm", 0, 60, heater_on)])
    accept("imaging", [photo(), add("later", 900, 1)])
    accept("communications", [add("listen", 100, 30)])
    reply = submit("power", [add("save", 110, 1, heater_off), add("rest", 110, 1)], base: 1)
    expect failed_replay(reply) == `unmet_requirement at 110 since 110 ["save"] 2 imaging: photo`
    expect reply.text_at("message") == "at 110 s, heater has to be on, but is off"
  })
}

test "an edit that took the heater away is behind the failure, however it did that" {
  (taking, name, since) = each(
    (add("save", 90, 1, heater_off), "save", 90),
    (remove("warm"), "warm", 0),
    (move("warm", 41), "warm", 0),
    (revise("warm", 60), "warm", 0),
    (move("cool", 70), "cool", 70),
  )

  with_server(() => {
    accept("power", [add("warm", 0, 60, heater_on), add("cool", 500, 1, heater_off)])
    accept("power", [taking])
    expect failed_replay(submit("imaging", [photo()], base: 1))
      == "unmet_requirement at 100 since {since} [\"photo\"] 2 power: {name}"
  })
}

test "an edit that was undone, or that changed something else, isn't blamed" {
  with_server(() => {
    accept("power", [add("warm", 0, 60, heater_on)])
    accept("power", [add("save", 90, 1, heater_off)])
    accept("power", [move("save", 500)])
    accept("power", [move("save", 90)])
    accept("power", [revise("save", 5, heater_off)])
    expect failed_replay(submit("imaging", [photo()]))
      == `unmet_requirement at 100 since 90 ["photo"] 4 power: save`
  })
}

test "removing a spell of heating that was over by then isn't blamed" {
  with_server(() => {
    accept("power", [add("spell", 10, 50, `"on_start":{"heater":"on"},"on_end":{"heater":"off"}`)])
    accept("power", [remove("spell")])
    expect failed_replay(submit("imaging", [photo()]))
      == `unmet_requirement at 100 since 0 ["photo"]`
  })
}

test "the edit that took the heater away isn't hidden by a later one that left it off" {
  again = add("again", 90, 1, heater_off)
  (taking, name, later, later_name, since) = each(
    (move("save", 80), "save", move("talk", 601), "save", 81),
    (move("save", 80), "save", again, "again", 90),
    (remove("warm"), "warm", again, "again", 90),
  )

  with_server(() => {
    accept("communications", [add("talk", 600, 5)])
    accept("power", [
      add("warm", 0, 60, heater_on),
      add("save", 500, 1, heater_off),
      link("save", "talk"),
    ])

    accept("power", [taking, add("early", 5, 1, heater_off)])
    accept("communications", [later])
    expect failed_replay(submit("imaging", [photo()], base: 2))
      == "unmet_requirement at 100 since {since} [\"photo\"] "
        + "4 communications: {later_name}, 3 power: {name}"
  })
}

test "carrying a switch-off doesn't hide the edit that added it" {
  with_server(() => {
    accept("imaging", [add("warm", 0, 10, heater_on), add("rewarm", 80, 10, heater_on), photo()])
    accept("communications", [add("pass", 200, 10)])
    accept("power", [add("save", 50, 10, heater_off), link("save", "pass")])
    accept("communications", [move("pass", 201)])
    expect failed_replay(submit("imaging", [remove("rewarm")], base: 1))
      == `unmet_requirement at 100 since 51 ["rewarm"] `
        + `4 communications: save, 3 power: save, 1 imaging: photo`

    accept("communications", [move("pass", 200)])
    expect failed_replay(submit("imaging", [remove("rewarm")], base: 1))
      == `unmet_requirement at 100 since 50 ["rewarm"] `
        + `5 communications: save, 3 power: save, 1 imaging: photo`
  })
}

test "every switch-off that's in the way is listed, and one that was withdrawn isn't" {
  with_server(() => {
    accept("power", [add("warm", 0, 10, heater_on)])
    accept("power", [add("x", 50, 1, heater_off)])
    accept("communications", [add("y", 60, 1, heater_off)])
    accept("power", [add("z", 70, 1, heater_off)])
    accept("communications", [add("early", 5, 1, heater_off)])
    reply = submit("imaging", [photo()])
    expect reply.json_at("failure.switched_by") == `["z"]`
    expect failed_replay(reply)
      == `unmet_requirement at 100 since 70 ["photo"] 4 power: z, 3 communications: y, 2 power: x`

    without_x = `unmet_requirement at 100 since 70 ["photo"] 4 power: z, 3 communications: y`
    expect failed_replay(submit("power", [remove("x"), photo()])) == without_x
    accept("power", [remove("x")])
    expect failed_replay(submit("imaging", [photo()])) == without_x
    expect failed_replay(submit("imaging", [photo(), add("own", 55, 1, heater_off)]))
      == `unmet_requirement at 100 since 70 ["own","photo"] 4 power: z, 3 communications: y`

    // It's the edit that brought it back that counts.
    accept("power", [add("x", 50, 1, heater_off)])
    expect failed_replay(submit("imaging", [photo()]))
      == `unmet_requirement at 100 since 70 ["photo"] 7 power: x, 4 power: z, 3 communications: y`
  })
}

test "if nothing switches the heater on, only the last switch-off is in the way" {
  with_server(() => {
    accept("power", [add("x", 50, 1, heater_off)])
    accept("communications", [add("y", 60, 1, heater_off)])
    accept("communications", [move("y", 61)])
    expect failed_replay(submit("imaging", [photo()]))
      == `unmet_requirement at 100 since 61 ["photo"] 3 communications: y, 2 communications: y`
  })
}

test "every turn away from the satellite's first pointing is in the way" {
  with_server(() => {
    slew = `"on_start":{"pointing":"slewing"},"on_end":{"pointing":"ground"}`
    accept("communications", [add("turn", 20, 10, slew)])
    accept("imaging", [add("aim", 50, 10, `"on_end":{"pointing":"target"}`)])
    accept("communications", [add("again", 70, 10, `"on_end":{"pointing":"ground"}`)])
    accept("communications", [move("turn", 21)])
    expect failed_replay(submit("power", [add("bask", 100, 10, `"requires":{"pointing":"sun"}`)]))
      == `unmet_requirement at 100 since 80 ["bask"] `
        + `3 communications: again, 2 imaging: aim, 1 communications: turn`
  })
}

test "a carried preparation that clashes is named" {
  with_server(() => {
    accept("imaging", [add("warm", 0, 60, heater_on), photo(), link("warm", "photo")])
    accept("power", [add("cool", 250, 10, `"on_end":{"heater":"off"}`)])
    expect failed_replay(submit("imaging", [move("photo", 300)]))
      == `clash at 260 ["warm"] 2 power: cool`
  })
}

test "a switch that's revised to disagree with another is named" {
  with_server(() => {
    accept("imaging", [add("warm", 0, 60, heater_on)])
    accept("power", [add("spare", 0, 60, heater_on)])
    expect failed_replay(submit("power", [revise("spare", 60, `"on_end":{"heater":"off"}`)]))
      == `clash at 60 ["spare"] 1 imaging: warm`
  })
}

test "an unseen move is behind a failure in the revision that it was merged with" {
  with_server(() => {
    accept("imaging", [add("warm", 0, 60, heater_on), add("photo", 100, 30)])
    accept("imaging", [move("photo", 10)])
    expect failed_replay(submit("imaging", [revise("photo", 30, needs_heater)], base: 1))
      == `unmet_requirement at 10 since 0 ["photo"] 2 imaging: photo`
  })
}

test "a flat battery names the drains before it, and the charge that was removed" {
  with_server(() => {
    accept("communications", [add("talk", 0, 200, battery(-1000))])
    accept("power", [add("charge", 200, 100, battery(1000))])
    accept("communications", [add("again", 900, 10, battery(-1000))])
    accept("communications", [revise("talk", 190, battery(-1000))])
    accept("power", [remove("charge")])
    reply = submit("imaging", [add("scan", 300, 150, battery(-1000))], base: 2)
    expect reply.int_at("failure.at") == 411
    expect failed_replay(reply)
      == `too_low at 411: 99000 since 0 ["scan"] `
        + `1 communications: talk (190000), 5 power: charge (100000)`
  })
}

test "of equal amounts the latest 50 are listed, and the refusal says if there are more" {
  with_server(() => {
    overflow = add("big", 100, 7, storage(10_000))
    for count in 1..=51 {
      expect submit("imaging", [add("shot-{count}", 0, 1, storage(1))], base: 0).status() == 201
      if count < 50 { continue }
      reply = submit("imaging", [overflow], base: 0)
      expect reply.int_at("edits.size") == 50 and reply.int_at("edits.0.revision") == count
      expect reply.json_at("has_more_edits") == "{count > 50}"
    }
  })
}

test "a conflict or an unmet requirement lists just the latest 50 edits, with no amounts" {
  (count, operation) = (each(50, 51), each(move("photo", 0), revise("photo", 30, needs_heater)))
  with_server(() => {
    accept("imaging", [add("photo", 100, 30)])
    for start in 1..=count { accept("imaging", [move("photo", start)]) }
    reply = submit("imaging", [operation], base: 1)
    expect edits_behind(reply)
      == List.filled_by(50, i => "{count + 1 - i} imaging: photo").join(", ")
    expect reply.json_at("has_more_edits") == "{count > 50}"
  })
}

// Makes an edit for each second, in which communications takes `joules`. Each activity is named
// after its revision.
fn add_calls(start: Int, count: Int, joules: Int) {
  latest = helpers.revision()
  for i in 0..count {
    call = add("call-{latest + i + 1}", start + i, 1, battery(-joules))
    expect submit("communications", [call], base: latest + i).status() == 201
  }
}

// Those edits, as `failed_replay` shows them.
fn calls(newest: Int, oldest: Int, joules: Int) -> Text {
  revisions = List.filled_by(newest - oldest + 1, i => newest - i)
  revisions.map(it => "{it} communications: call-{it} ({joules})").join(", ")
}

test "a flat battery names the edit that drained it first, however many small ones came later" {
  (pings, at, level, more) = each((50, 1100, 99_950, ""), (120, 1099, 99_980, " and more"))
  with_server(() => {
    accept("imaging", [add("survey", 0, 100, battery(-2900))])
    add_calls(start: 200, count: pings, joules: 1)
    reply = submit("power", [add("warm", 1000, 200, battery(-100))])
    expect reply.text_at("message") == "at {at} s, battery is {level}, which is under 100000"
    expect failed_replay(reply)
      == "too_low at {at}: {level} since 0 [\"warm\"] 1 imaging: survey (290000), "
        + "{calls(pings + 1, pings - 48, 1)}{more}"
  })
}

test "a flat battery lists the 50 largest edits as well as the 50 latest" {
  with_server(() => {
    add_calls(start: 0, count: 60, joules: 1000)
    add_calls(start: 200, count: 60, joules: 1)
    reply = submit("power", [add("warm", 1000, 300, battery(-1000))])
    expect reply.text_at("message") == "at 1240 s, battery is 99940, which is under 100000"
    expect failed_replay(reply)
      == "too_low at 1240: 99940 since 0 [\"warm\"] "
        + "{calls(60, 11, 1000)}, {calls(120, 71, 1)} and more"
  })
}

fn scan() -> Text { add("scan", 0, 100, battery(-1000)) }

test "an edit's amount leaves out what a later edit took back" {
  with_server(() => {
    accept("imaging", [scan()])
    accept("imaging", [revise("scan", 100, battery(-2500))])
    accept("imaging", [revise("scan", 100, battery(-1800))])
    reply = submit("power", [add("warm", 200, 200, battery(-1000))])
    expect reply.text_at("message") == "at 321 s, battery is 99000, which is under 100000"
    expect failed_replay(reply)
      == `too_low at 321: 99000 since 0 ["warm"] 1 imaging: scan (100000), 2 imaging: scan (80000)`
  })
}

test "removing a charge has the amount that it would have restored" {
  with_server(() => {
    accept("imaging", [scan()])
    accept("power", [add("charge", 100, 100, battery(500))])
    accept("power", [remove("charge")])
    reply = submit("communications", [add("pass", 300, 300, battery(-1000))])
    expect reply.text_at("message") == "at 501 s, battery is 99000, which is under 100000"
    expect failed_replay(reply)
      == `too_low at 501: 99000 since 0 ["pass"] 1 imaging: scan (100000), 3 power: charge (50000)`
  })
}

test "an edit's amount adds up its activities, as far as the second of the failure" {
  with_server(() => {
    accept("imaging", [add("video", 0, 1000, storage(60))])
    accept("communications", [
      add("log-a", 0, 10, storage(100)),
      add("log-b", 20, 10, storage(100)),
    ])
    reply = submit("imaging", [add("burst", 100, 10, storage(10_000))])
    expect reply.text_at("message") == "at 106 s, storage is 68360, which is over 64000"
    expect failed_replay(reply)
      == `too_high at 106: 68360 since 0 ["burst"] `
        + `1 imaging: video (6360), 2 communications: log-a log-b (2000)`
  })
}

test "an amount counts the activities that there's no room to name" {
  with_server(() => {
    accept("imaging", [add("photo", 1000, 1, battery(-7))])
    accept("power", List.filled_by(100, i => add("warm-{i}", 990, 1, battery(-7))))
    accept("power", List.filled_by(100, i => link("warm-{i}", "photo")))
    accept("imaging", [move("photo", 10)])
    reply = submit("communications", [add("pass", 100, 400, battery(-1000))])
    expect reply.int_at("edits.size") == 1 and reply.int_at("edits.0.amount") == 707
    expect reply.int_at("edits.0.activities.size") == 100
    expect reply.json_at("edits.0.has_more_activities") == "true"
  })
}

test "the refusal about the heater is just as README.md shows it" {
  with_server(() => {
    accept("power", [add("warm", 0, 60, "{heater_on},{battery(-40)}")])
    accept("imaging", [add("photo", 100, 30, "{needs_heater},{storage(200)}")])
    reply = submit("power", [add("save", 110, 1, heater_off)], base: 1)
    expect reply.body.replace(reply.text_at("edits.0.accepted_at"), "…")
      == `{"error":"replay_failed","message":"at 110 s, heater has to be on, but is off",`
        + `"failure":{"kind":"unmet_requirement","at":110,"equipment":"heater","needed":"on",`
        + `"found":"off","since":110,"needed_by":["photo"],"switched_by":["save"]},`
        + `"in_this_edit":["save"],`
        + `"edits":[{"revision":2,"team":"imaging","accepted_at":"…","note":"",`
        + `"activities":["photo"],"has_more_activities":false}],"has_more_edits":false}`
  })
}
