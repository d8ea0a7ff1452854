import tasks
import server/scenarios
import ./helpers {
  accept, add, battery, client, heater_off, heater_on, link, move, photo, remove, revise, revision,
  submit, timeline, unlink, with_server,
}
import ./replies { edits_behind, failed_replay, refusal }

with scenarios

test "edits from the same base are merged if they don't touch the same thing" {
  with_server(() => {
    accept("imaging", [add("photo", 100, 30)])
    expect submit("power", [add("rest", 0, 5)], base: 1).status() == 201
    expect submit("imaging", [move("photo", 200)], base: 1).status() == 201
    expect submit("imaging", [revise("photo", 45)], base: 1).status() == 201
    expect timeline() == "rest@0 photo@200"
    expect client("power").get("/plan").int_at("activities.1.duration") == 45
  })
}

test "an edit never overwrites one that its author hadn't seen" {
  (unseen, late) = each(
    (move("photo", 200), move("photo", 300)),
    (move("photo", 200), remove("photo")),
    (revise("photo", 5), revise("photo", 6)),
    (revise("photo", 5), remove("photo")),
    (remove("photo"), move("photo", 300)),
    (remove("photo"), revise("photo", 6)),
  )

  with_server(() => {
    accept("imaging", [add("photo", 100, 30)])
    accept("imaging", [add("other", 0, 1), unseen])
    reply = submit("imaging", [late], base: 1)
    expect refusal(reply) == "409 conflict" and edits_behind(reply) == "2 imaging: photo"
    expect revision() == 2
  })
}

test "a name that was used again isn't taken for the old activity" {
  with_server(() => {
    accept("imaging", [add("photo", 100, 30)])
    accept("imaging", [remove("photo")])
    accept("imaging", [add("photo", 100, 30)])
    expect edits_behind(submit("imaging", [move("photo", 5)], base: 1))
      == "3 imaging: photo, 2 imaging: photo"
  })
}

test "an add doesn't undo a removal that its author hadn't seen" {
  with_server(() => {
    photo = add("photo", 100, 10)
    accept("imaging", [photo])
    expect refusal(submit("imaging", [photo], base: 0)) == "409 name_taken"
    accept("imaging", [remove("photo")])
    for (team, base) in [("imaging", 0), ("imaging", 1), ("power", 0)] {
      reply = submit(team, [photo], base)
      expect reply.status() == 409
      expect refusal(reply) == "409 conflict" and edits_behind(reply) == "2 imaging: photo"
      expect reply.json_at("has_more_edits") == "false" and timeline() == ""
    }

    expect submit("imaging", [photo], base: 2).status() == 201
    stale = submit("imaging", [photo], base: 1)
    expect refusal(stale) == "409 conflict" and edits_behind(stale) == "2 imaging: photo"

    // An edit that replaces an activity hasn't removed it.
    expect submit("imaging", [remove("photo"), add("photo", 200, 10)], base: 3).status() == 201
    expect refusal(submit("imaging", [photo], base: 3)) == "409 name_taken"
    expect timeline() == "photo@200"
  })
}

test "a base that doesn't exist yet is refused" {
  with_server(() => {
    expect refusal(submit("power", [add("rest", 0, 5)], base: 1)) == "409 no_such_revision"
  })
}

test "of two edits at once that undermine each other, just one is accepted" {
  with_server(() => {
    accept("power", [add("warm", 0, 60, heater_on)])
    rivals: List<(Text, Text)> = [
      ("power", add("save", 90, 1, heater_off)),
      ("imaging", photo()),
      ("communications", add("listen", 500, 30)),
    ]

    statuses = simulate(only: [], () => {
      tasks.map(rivals, ((team, operation)) => submit(team, [operation], base: 1).status())
    })

    expect statuses == [201, 409, 201] or statuses == [409, 201, 201]
    expect timeline()
      == "warm@0 {if statuses[0] == 201 { "save@90" } else { "photo@100" }} listen@500"
  })
}

test "a move carries a preparation that was linked and revised since its base" {
  with_server(() => {
    accept("imaging", [add("photo", 100, 30)])
    accept("power", [add("warm", 0, 60), link("warm", "photo")])
    expect submit("imaging", [move("photo", 150)], base: 1).status() == 201
    expect submit("power", [revise("warm", 70)], base: 2).status() == 201
    expect timeline() == "warm@50 photo@150"
    expect edits_behind(submit("power", [move("warm", 5)], base: 2)) == "3 imaging: warm"
  })
}

test "a removal doesn't undo a link that its author hadn't seen" {
  with_server(() => {
    accept("imaging", [add("photo", 100, 30)])
    accept("power", [add("warm", 0, 60), link("warm", "photo")])
    accept("power", [revise("warm", 70)])
    reply = submit("imaging", [remove("photo")], base: 1)
    expect refusal(reply) == "409 conflict" and edits_behind(reply) == "2 power: warm"
    expect submit("imaging", [remove("photo")], base: 2).status() == 201
  })
}

test "a link isn't changed, or pointed at a removed activity, without seeing that" {
  with_server(() => {
    accept("power", [add("warm", 0, 60), add("a", 100, 1), add("b", 100, 1), add("c", 0, 1)])
    accept("power", [link("warm", "a"), remove("b")])
    accept("power", [add("b", 900, 1)])
    expect edits_behind(submit("power", [unlink("warm")], base: 1)) == "2 power: warm"
    expect edits_behind(submit("power", [link("c", "b")], base: 1)) == "2 power: b"
  })
}

test "a conflict comes first, then a forbidden operation, a late preparation and the replay" {
  with_server(() => {
    accept("imaging", [
      add("focus", 50, 10),
      add("photo", 100, 10),
      add("spare", 500, 10),
      link("focus", "photo"),
    ])
    accept("imaging", [move("spare", 600)])
    operations = [
      add("drain", 0, 99, battery(-10_000)),
      move("focus", 91),
      remove("ghost"),
      move("spare", 700),
    ]

    four = submit("imaging", operations, base: 1)
    expect refusal(four) == "409 conflict" and edits_behind(four) == "2 imaging: spare"
    three = submit("imaging", operations[..3], base: 1)
    expect refusal(three) == "409 no_such_activity" and three.text_at("activity") == "ghost"
    two = submit("imaging", operations[..2], base: 1)
    expect refusal(two) == "409 late_preparation" and two.text_at("activity") == "focus"
    one = submit("imaging", operations[..1], base: 1)
    expect failed_replay(one) == `too_low at 31: 90000 since 0 ["drain"]`
  })
}
