import server/scenarios { Reply }
import ./helpers {
  accept, add, edits_behind, heater_off, heater_on, link, move, needs_heater, remove, revise,
  submit, unlink, with_server,
}

with scenarios

fn blamed(reply: Reply) -> Text { "{reply.json_at("in_this_edit")} {edits_behind(reply)}" }

fn photo() -> Text { add("photo", 100, 30, needs_heater) }

test "switching off a heater that another team now needs names both edits" {
  with_server(() => {
    accept("power", [add("warm", 0, 60, heater_on)])
    accept("imaging", [photo(), add("later", 900, 1)])
    accept("communications", [add("listen", 100, 30)])
    reply = submit("power", [add("save", 110, 1, heater_off), add("rest", 110, 1)], base: 1)
    expect blamed(reply) == `["save"] 2 imaging: photo`
    expect reply.text_at("message") == "at 110 s, heater has to be on, but is off"
  })
}

test "an edit that took the heater away is behind the failure, however it did that" {
  (taking, name) = each(
    (add("save", 90, 1, heater_off), "save"),
    (remove("warm"), "warm"),
    (move("warm", 41), "warm"),
    (revise("warm", 60), "warm"),
    (move("cool", 70), "cool"),
  )

  with_server(() => {
    accept("power", [add("warm", 0, 60, heater_on), add("cool", 500, 1, heater_off)])
    accept("power", [taking])
    expect blamed(submit("imaging", [photo()], base: 1)) == "[\"photo\"] 2 power: {name}"
  })
}

test "an edit that was undone, or that changed something else, isn't blamed" {
  with_server(() => {
    accept("power", [add("warm", 0, 60, heater_on)])
    accept("power", [add("save", 90, 1, heater_off)])
    accept("power", [move("save", 500)])
    accept("power", [move("save", 90)])
    accept("power", [revise("save", 5, heater_off)])
    expect blamed(submit("imaging", [photo()])) == `["photo"] 4 power: save`
  })
}

test "removing a spell of heating that was over by then isn't blamed" {
  with_server(() => {
    accept("power", [add("spell", 10, 50, `"on_start":{"heater":"on"},"on_end":{"heater":"off"}`)])
    accept("power", [remove("spell")])
    expect blamed(submit("imaging", [photo()])) == `["photo"] `
  })
}

test "the edit that took the heater away isn't hidden by a later one that left it off" {
  again = add("again", 90, 1, heater_off)
  (taking, name, later, later_name) = each(
    (move("save", 80), "save", move("talk", 601), "save"),
    (move("save", 80), "save", again, "again"),
    (remove("warm"), "warm", again, "again"),
  )

  with_server(() => {
    accept("communications", [add("talk", 600, 5)])
    accept("power", [
      add("warm", 0, 60, heater_on),
      add("save", 500, 1, heater_off),
      link("save", "talk"),
    ])

    accept("power", [taking, add("early", 5, 1, heater_off)])
    accept("communications", [later])
    expect blamed(submit("imaging", [photo()], base: 2))
      == "[\"photo\"] 4 communications: {later_name}, 3 power: {name}"
  })
}

test "a carried preparation that clashes is named" {
  with_server(() => {
    accept("imaging", [add("warm", 0, 60, heater_on), photo(), link("warm", "photo")])
    accept("power", [add("cool", 250, 10, `"on_end":{"heater":"off"}`)])
    expect blamed(submit("imaging", [move("photo", 300)])) == `["warm"] 2 power: cool`
  })
}

test "a switch that's revised to disagree with another is named" {
  with_server(() => {
    accept("imaging", [add("warm", 0, 60, heater_on)])
    accept("power", [add("spare", 0, 60, heater_on)])
    expect blamed(submit("power", [revise("spare", 60, `"on_end":{"heater":"off"}`)]))
      == `["spare"] 1 imaging: warm`
  })
}

test "an unseen move is behind a failure in the revision that it was merged with" {
  with_server(() => {
    accept("imaging", [add("warm", 0, 60, heater_on), add("photo", 100, 30)])
    accept("imaging", [move("photo", 10)])
    expect blamed(submit("imaging", [revise("photo", 30, needs_heater)], base: 1))
      == `["photo"] 2 imaging: photo`
  })
}

test "an unseen unlinking is behind a move that left its preparation" {
  with_server(() => {
    accept("imaging", [add("photo", 100, 30)])
    accept("power", [add("warm", 90, 5, heater_on), link("warm", "photo")])
    accept("imaging", [revise("photo", 30, needs_heater)])
    accept("power", [unlink("warm")])
    expect blamed(submit("imaging", [move("photo", 50)], base: 3)) == `["photo"] 4 power: warm`
  })
}

test "a flat battery names the drains before it, and the charge that was removed" {
  with_server(() => {
    accept("communications", [add("talk", 0, 200, `"battery_rate":-1000`)])
    accept("power", [add("charge", 200, 100, `"battery_rate":1000`)])
    accept("communications", [add("again", 900, 10, `"battery_rate":-1000`)])
    accept("communications", [revise("talk", 190, `"battery_rate":-1000`)])
    accept("power", [remove("charge")])
    reply = submit("imaging", [add("scan", 300, 150, `"battery_rate":-1000`)], base: 2)
    expect reply.int_at("failure.at") == 411
    expect blamed(reply) == `["scan"] 5 power: charge, 1 communications: talk`
  })
}

test "only the latest 50 edits are listed, and the refusal says if there are more" {
  with_server(() => {
    overflow = add("big", 100, 7, `"storage_rate":10000`)
    for count in 1..=51 {
      expect submit("imaging", [add("shot-{count}", 0, 1, `"storage_rate":1`)], base: 0).status()
        == 201
      if count < 50 { continue }
      reply = submit("imaging", [overflow], base: 0)
      expect reply.int_at("edits.size") == 50 and reply.int_at("edits.0.revision") == count
      expect reply.json_at("has_more_edits") == "{count > 50}"
    }
  })
}
