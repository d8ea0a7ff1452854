// Charges and downlinks that taper off at the limit.
import server/scenarios { kill, start }
import ./helpers {
  accept, add, battery, client, freeze, link, move, remove, revise, storage, submit, tapering,
  with_server,
}
import ./replies { edits_behind, failed_replay, refusal }

with scenarios

// A resource's `level` and `unused` in the status.
fn gauge(resource: Str, at: Int) -> (Int, Int) {
  status = client("power").get("/status?at={at}")
  (status.int_at("{resource}.level"), status.int_at("{resource}.unused"))
}

test "whether an activity tapers is shown, merged and cleared with the rest of its work" {
  with_server(() => {
    accept("power", [add("sun", 0, 100, tapering(battery(100)))])
    expect client("power").get("/plan").json_at("activities.0.tapers") == "true"
    accept("power", [revise("sun", 100, battery(100))])
    shown = client("power").get("/edits/2")
    expect shown.json_at("changes.0.before.tapers") == "true"
    expect shown.json_at("changes.0.after.tapers") == "false"

    for reply in [submit("power", [revise("sun", 50)], base: 1), freeze(1, base: 1)] {
      expect refusal(reply) == "409 conflict" and edits_behind(reply) == "2 power: sun"
    }

    expect submit("power", [move("sun", 5)], base: 1).status() == 201
  })
}

test "a frozen activity can't be made to taper" {
  with_server(() => {
    accept("power", [add("sun", 0, 100, battery(100))])
    expect freeze(1).status() == 200
    expect refusal(submit("power", [revise("sun", 100, tapering(battery(100)))])) == "409 frozen"
  })
}

test "any photo can be canceled in a day of 15 orbits, if the passes taper" {
  with_server(() => {
    passes = List.filled_by(15, i => add("pass-{i}", 5760 * i + 1000, 300, tapering(storage(-20))))
    accept("communications", passes)
    accept("imaging", List.filled_by(15, i => add("photo-{i}", 5760 * i, 60, storage(100))))
    for orbit in [7, 0, 14] { accept("imaging", [remove("photo-{orbit}")]) }
    expect gauge("storage", 86_400) == (0, 18_000)
  })
}

test "a charge tapers off when the battery is full, and resumes after a drain" {
  with_server(() => {
    accept("power", [add("sun", 0, 3600, tapering(battery(100)))])
    expect [1000, 3600].map(at => gauge("battery", at)) == [(500_000, 0), (500_000, 260_000)]
    accept("imaging", [add("scan", 2000, 100, battery(-300))])
    expect [2100, 2300, 3600].map(at => gauge("battery", at))
      == [(480_000, 100_000), (500_000, 100_000), (500_000, 230_000)]
    expect failed_replay(submit("power", [revise("sun", 3600, battery(100))]))
      == `too_high at 1001: 500100 since 0 ["sun"] 1 power: sun (100000)`
  })
}

test "two charges taper together, and a drain that's marked as tapering doesn't" {
  with_server(() => {
    accept("power", [
      add("left", 0, 100, tapering(battery(1000))),
      add("right", 0, 100, tapering(battery(2000))),
    ])

    expect [33, 34].map(at => gauge("battery", at)) == [(499_000, 0), (500_000, 2000)]
    expect failed_replay(submit("imaging", [add("scan", 200, 100, tapering(battery(-5000)))]))
      == `too_low at 281: 95000 since 100 ["scan"]`
  })
}

test "a pass stops sending when storage is empty, but still draws its power" {
  with_server(() => {
    accept("imaging", [add("photo", 100, 60, storage(100))])
    accept("communications", [add("pass", 1000, 400, tapering("{storage(-20)},{battery(-20)}"))])
    expect gauge("storage", 1400) == (0, 2000) and gauge("battery", 1400) == (392_000, 0)
    accept("imaging", [remove("photo")])
    expect gauge("storage", 1400) == (0, 8000) and gauge("battery", 1400) == (392_000, 0)
    expect failed_replay(submit("imaging", [add("video", 2000, 1000, storage(70))]))
      == `too_high at 2915: 64050 since 1400 ["video"]`
  })
}

test "the longest and largest charge is counted exactly, also after a restart" {
  with_server(() => {
    accept("power", [add("sun", 0, 100_000_000, tapering(battery(10_000)))])
    expect gauge("battery", 100_000_000) == (500_000, 999_999_900_000)
    kill()
    start([])
    expect gauge("battery", 100_000_000) == (500_000, 999_999_900_000)
    expect gauge("battery", 10_000_000_000) == (500_000, 999_999_900_000)
  })
}

test "with no charge or downlink, tapering is allowed and does nothing" {
  with_server(() => {
    accept("imaging", [add("photo", 0, 10, tapering("{storage(100)},{battery(-100)}"))])
    accept("imaging", [add("idle", 0, 10, `"tapers":true`)])
    expect gauge("storage", 10) == (1000, 0) and gauge("battery", 10) == (399_000, 0)
  })
}

fn sun(start: Int) -> Text { add("sun", start, 1000, tapering(battery(1000))) }

test "a drain from before the battery last filled isn't why it's flat" {
  with_server(() => {
    accept("imaging", [add("survey", 0, 100, battery(-2900))])
    accept("power", [sun(100)])
    accept("communications", [add("call", 1000, 300, battery(-500))])
    expect failed_replay(submit("power", [add("warm", 2000, 400, battery(-1000))]))
      == `too_low at 2301: 99000 since 1100 ["warm"] 3 communications: call (100000)`
  })
}

test "moving a drain out of the sunlight is behind a flat battery, though it takes no more" {
  with_server(() => {
    accept("power", [sun(0)])
    accept("imaging", [add("scan", 200, 100, battery(-2500))])
    accept("communications", [add("pass", 2000, 200, battery(-1000))])
    expect failed_replay(submit("imaging", [move("scan", 1500)]))
      == `too_low at 2151: 99000 since 1000 ["scan"] 3 communications: pass (151000)`
  })
}

test "an overcharge goes by when the accepted plan was last full" {
  with_server(() => {
    accept("communications", [add("boost", 500, 100, battery(500))])
    expect failed_replay(submit("power", [sun(0)]))
      == `too_high at 501: 500500 since 0 ["sun"] 1 communications: boost (500)`
  })
}

test "a tapering charge has no part in the second that overcharges" {
  with_server(() => {
    accept("power", [sun(0)])
    expect failed_replay(submit("communications", [add("boost", 500, 100, battery(500))]))
      == `too_high at 501: 500500 since 500 ["boost"]`
  })
}

test "an ordinary downlink still sends too much, if a tapering one got there first" {
  with_server(() => {
    accept("imaging", [add("photo", 0, 60, storage(100))])
    accept("communications", [add("late", 2000, 300, storage(-20))])
    expect failed_replay(submit("communications", [
      add("early", 1000, 400, tapering(storage(-20))),
    ])) == `too_low at 2001: -20 since 0 ["early"] 2 communications: late (20)`
  })
}

test "an unseen edit that filled the battery before `since` is listed for an overcharge" {
  with_server(() => {
    accept("power", [sun(0)])
    accept("imaging", [add("scan", 2000, 10, battery(-100))])
    expect failed_replay(submit("communications", [add("boost", 500, 100, battery(500))], base: 0))
      == `too_high at 501: 500500 since 500 ["boost"] 1 power: sun (0)`
    expect failed_replay(submit("communications", [add("boost", 500, 100, battery(500))], base: 1))
      == `too_high at 501: 500500 since 500 ["boost"]`
  })
}

test "an unseen move that let a tapering pass empty storage is listed after the pass" {
  with_server(() => {
    accept("imaging", [add("photo", 200, 10, storage(100))])
    accept("communications", [add("early", 100, 10, tapering(storage(-100)))])
    accept("imaging", [move("photo", 0)])
    expect failed_replay(submit("communications", [add("late", 300, 10, storage(-100))], base: 2))
      == `too_low at 301: -100 since 0 ["late"] `
        + `2 communications: early (1000), 3 imaging: photo (0)`
  })
}

test "an overcharge names just the unseen times and work of what has its rate before it" {
  with_server(() => {
    accept("power", [sun(0), add("gone", 0, 1, battery(-1)), add("away", 0, 1, battery(-1))])
    accept("imaging", [
      add("just-before", 500, 1, battery(-1)),
      add("just-after", 501, 1, battery(-1)),
      add("photo", 0, 1, storage(1)),
    ])

    accept("imaging", [link("just-before", "just-after")])
    accept("power", [remove("gone"), move("away", 900)])
    expect edits_behind(submit("communications", [add("boost", 500, 100, battery(500))], base: 1))
      == "4 power: away gone (0), 2 imaging: just-before (0)"
  })
}

test "an overcharge lists an unseen drain only if a charge tapers, in it or anywhere in the past" {
  (past, ours, listed) = each(
    (battery(1), battery(1), ""),
    (tapering(battery(-1)), tapering(storage(-1)), ""),
    (tapering(battery(1)), battery(1), "3 imaging: scan (0)"),
    (battery(1), tapering(battery(1)), "3 imaging: scan (0)"),
  )

  with_server(() => {
    accept("power", [add("past", 9000, 1, past)])
    accept("power", [remove("past")])
    accept("imaging", [add("scan", 0, 1, battery(-1))])
    operations = [add("boost", 0, 100, battery(2000)), add("later", 9000, 1, ours)]
    expect edits_behind(submit("power", operations, base: 2)) == listed
  })
}

test "a flat battery doesn't list an unseen charge, though it tapers" {
  with_server(() => {
    accept("power", [sun(0)])
    expect failed_replay(submit("imaging", [add("scan", 2000, 100, battery(-5000))], base: 0))
      == `too_low at 2081: 95000 since 1000 ["scan"]`
  })
}

test "taking back what a refusal names can uncover an earlier failure, with another `since`" {
  with_server(() => {
    accept("power", [add("sun", 0, 100, tapering(battery(4000)))])
    accept("imaging", [add("scan", 0, 100, battery(-2000)), add("turn", 200, 100, battery(-3000))])
    survey = add("survey", 0, 100, battery(-2900))
    expect failed_replay(submit("imaging", [survey, move("scan", 400)]))
      == `too_low at 451: 98000 since 100 ["scan"] 2 imaging: turn (300000)`
    expect failed_replay(submit("imaging", [survey]))
      == `too_low at 271: 97000 since 0 ["survey"] 2 imaging: scan turn (413000)`
  })
}

test "the example of tapering is just as README.md shows it" {
  with_server(() => {
    accept("power", [add("warm", 0, 60, battery(-40))])
    accept("imaging", [add("photo", 100, 30, storage(200))])
    accept("power", [link("warm", "photo")])
    accept("imaging", [move("photo", 400)])
    expect freeze(360).status() == 200

    accept("imaging", [add("survey", 1000, 100, battery(-2900))])
    accept("power", [sun(1100)])
    expect client("power").get("/status?at=2100").json_at("battery")
      == `{"level":500000,"lowest":100000,"highest":500000,"unused":607600}`

    accept("communications", [add("call", 2000, 300, battery(-500))])
    reply = submit("power", [add("bake", 3000, 400, battery(-1000))])
    expect reply.body.replace(reply.text_at("edits.0.accepted_at"), "…")
      == `{"error":"replay_failed","message":"at 3301 s, battery is 99000, which is under 100000",`
        + `"failure":{"kind":"too_low","at":3301,"resource":"battery","level":99000,`
        + `"limit":100000,"since":2100},"in_this_edit":["bake"],`
        + `"edits":[{"revision":7,"team":"communications","accepted_at":"…","note":"",`
        + `"amount":100000,"activities":["call"],"has_more_activities":false}],`
        + `"has_more_edits":false}`
  })
}
