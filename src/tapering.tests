// Charges and downlinks that taper off at the limit.
import server/scenarios { kill, start }
import ./helpers {
  accept, add, battery, client, edits_behind, freeze, move, refusal, remove, revise, storage,
  submit, with_server,
}

with scenarios

fn tapering(rates: Str) -> Text { "{rates},\"tapers\":true" }

// A resource's `level` and `unused` in the status.
fn gauge(resource: Str, at: Int) -> (Int, Int) {
  status = client("power").get("/status?at={at}")
  (status.int_at("{resource}.level"), status.int_at("{resource}.unused"))
}

test "whether an activity tapers is shown, merged and cleared with the rest of its work" {
  with_server(() => {
    accept("power", [add("sun", 0, 100, tapering(battery(100)))])
    expect client("power").get("/plan").json_at("activities.0.tapers") == "true"
    accept("power", [revise("sun", 100, battery(100))])
    shown = client("power").get("/edits/2")
    expect shown.json_at("changes.0.before.tapers") == "true"
    expect shown.json_at("changes.0.after.tapers") == "false"

    for reply in [submit("power", [revise("sun", 50)], base: 1), freeze(1, base: 1)] {
      expect refusal(reply) == "409 conflict" and edits_behind(reply) == "2 power: sun"
    }

    expect submit("power", [move("sun", 5)], base: 1).status() == 201
  })
}

test "a frozen activity can't be made to taper" {
  with_server(() => {
    accept("power", [add("sun", 0, 100, battery(100))])
    expect freeze(1).status() == 200
    expect refusal(submit("power", [revise("sun", 100, tapering(battery(100)))])) == "409 frozen"
  })
}

test "any photo can be canceled in a day of 15 orbits, if the passes taper" {
  with_server(() => {
    passes = List.filled_by(15, i => add("pass-{i}", 5760 * i + 1000, 300, tapering(storage(-20))))
    accept("communications", passes)
    accept("imaging", List.filled_by(15, i => add("photo-{i}", 5760 * i, 60, storage(100))))
    for orbit in [7, 0, 14] { accept("imaging", [remove("photo-{orbit}")]) }
    expect gauge("storage", 86_400) == (0, 18_000)
  })
}

test "a charge tapers off when the battery is full, and resumes after a drain" {
  with_server(() => {
    accept("power", [add("sun", 0, 3600, tapering(battery(100)))])
    expect [1000, 3600].map(at => gauge("battery", at)) == [(500_000, 0), (500_000, 260_000)]
    accept("imaging", [add("scan", 2000, 100, battery(-300))])
    expect [2100, 2300, 3600].map(at => gauge("battery", at))
      == [(480_000, 100_000), (500_000, 100_000), (500_000, 230_000)]
  })
}

test "two charges taper together, and a drain that's marked as tapering doesn't" {
  with_server(() => {
    accept("power", [
      add("left", 0, 100, tapering(battery(1000))),
      add("right", 0, 100, tapering(battery(2000))),
    ])

    expect [33, 34].map(at => gauge("battery", at)) == [(499_000, 0), (500_000, 2000)]
    expect refusal(submit("imaging", [add("scan", 200, 100, tapering(battery(-5000)))]))
      == "409 replay_failed"
  })
}

test "a pass stops sending when storage is empty, but still draws its power" {
  with_server(() => {
    accept("imaging", [add("photo", 100, 60, storage(100))])
    accept("communications", [add("pass", 1000, 400, tapering("{storage(-20)},{battery(-20)}"))])
    expect gauge("storage", 1400) == (0, 2000) and gauge("battery", 1400) == (392_000, 0)
    accept("imaging", [remove("photo")])
    expect gauge("storage", 1400) == (0, 8000) and gauge("battery", 1400) == (392_000, 0)
  })
}

test "the longest and largest charge is counted exactly, also after a restart" {
  with_server(() => {
    accept("power", [add("sun", 0, 100_000_000, tapering(battery(10_000)))])
    expect gauge("battery", 100_000_000) == (500_000, 999_999_900_000)
    kill()
    start([])
    expect gauge("battery", 100_000_000) == (500_000, 999_999_900_000)
    expect gauge("battery", 10_000_000_000) == (500_000, 999_999_900_000)
  })
}

test "with no charge or downlink, tapering is allowed and does nothing" {
  with_server(() => {
    accept("imaging", [add("photo", 0, 10, tapering("{storage(100)},{battery(-100)}"))])
    accept("imaging", [add("idle", 0, 10, `"tapers":true`)])
    expect gauge("storage", 10) == (1000, 0) and gauge("battery", 10) == (399_000, 0)
  })
}
