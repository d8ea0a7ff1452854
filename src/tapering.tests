// Charges and downlinks that taper off at the limit.
import server/scenarios
import ./helpers {
  accept, add, battery, client, edits_behind, freeze, move, refusal, remove, revise, storage,
  submit, with_server,
}

with scenarios

fn tapering(rates: Str) -> Text { "{rates},\"tapers\":true" }

test "whether an activity tapers is shown, merged and cleared with the rest of its work" {
  with_server(() => {
    accept("power", [add("sun", 0, 100, tapering(battery(100)))])
    expect client("power").get("/plan").json_at("activities.0.tapers") == "true"
    accept("power", [revise("sun", 100, battery(100))])
    shown = client("power").get("/edits/2")
    expect shown.json_at("changes.0.before.tapers") == "true"
    expect shown.json_at("changes.0.after.tapers") == "false"

    for reply in [submit("power", [revise("sun", 50)], base: 1), freeze(1, base: 1)] {
      expect refusal(reply) == "409 conflict" and edits_behind(reply) == "2 power: sun"
    }

    expect submit("power", [move("sun", 5)], base: 1).status() == 201
  })
}

test "a frozen activity can't be made to taper" {
  with_server(() => {
    accept("power", [add("sun", 0, 100, battery(100))])
    expect freeze(1).status() == 200
    expect refusal(submit("power", [revise("sun", 100, tapering(battery(100)))])) == "409 frozen"
  })
}

test "any photo can be canceled in a day of 15 orbits, if the passes taper" {
  with_server(() => {
    passes = List.filled_by(15, i => add("pass-{i}", 5760 * i + 1000, 300, tapering(storage(-20))))
    accept("communications", passes)
    accept("imaging", List.filled_by(15, i => add("photo-{i}", 5760 * i, 60, storage(100))))
    for orbit in [7, 0, 14] { accept("imaging", [remove("photo-{orbit}")]) }
    expect client("imaging").get("/status?at=86400").int_at("storage.level") == 0
  })
}
