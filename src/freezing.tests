import tasks
import server/scenarios { power_loss, start }
import ./helpers {
  accept, add, battery, client, freeze, heater_off, heater_on, link, move, photo, remove, submit,
  timeline, with_server,
}
import ./replies { edits_behind, failed_replay, refusal }

with scenarios

test "a freeze outlasts a power failure, and holds against an edit written before it" {
  with_server(() => {
    accept("imaging", [add("photo", 100, 30)])
    expect freeze(101).int_at("frozen_until") == 101
    power_loss()
    start([])
    expect client("power").get("/plan").int_at("frozen_until") == 101
    expect refusal(submit("imaging", [remove("photo")], base: 1)) == "409 frozen"
  })
}

test "only the flight director freezes, and only forward" {
  with_server(() => {
    expect refusal(freeze(100, by: "power")) == "403 not_the_director"
    expect refusal(freeze(100, base: 1)) == "409 no_such_revision"
    expect freeze(100).status() == 200 and freeze(100).status() == 200
    expect refusal(freeze(99)) == "409 cannot_thaw"
  })
}

test "a frozen activity that's still running keeps what it needs" {
  with_server(() => {
    accept("imaging", [add("warm", 0, 60, heater_on), photo()])
    expect freeze(110).status() == 200
    expect refusal(submit("power", [add("save", 120, 1, heater_off)])) == "409 replay_failed"
  })
}

test "a freeze is refused if its portion has changed since the revision that was sent" {
  with_server(() => {
    accept("imaging", [add("photo", 100, 30)])
    accept("power", [add("rest", 500, 5)])
    accept("imaging", [move("photo", 900)])
    reply = freeze(101, base: 1)
    expect refusal(reply) == "409 conflict" and edits_behind(reply) == "3 imaging: photo"
    expect edits_behind(freeze(501, base: 1)) == "3 imaging: photo, 2 power: rest"
    expect freeze(100, base: 1).status() == 200
  })
}

test "what was sent can be frozen once the edits to it have been undone" {
  with_server(() => {
    accept("imaging", [add("photo", 100, 30)])
    accept("imaging", [move("photo", 150)])
    accept("power", [add("rest", 0, 5)])
    accept("imaging", [move("photo", 100)])
    expect edits_behind(freeze(200, base: 1)) == "3 power: rest"
    accept("power", [remove("rest")])
    expect freeze(200, base: 1).status() == 200
  })
}

test "when a freeze and a move race, just one of them wins" {
  with_server(() => {
    accept("imaging", [add("photo", 100, 30)])
    (frozen, moved) = simulate(only: [], () => {
      tasks.all(
        () => freeze(200, base: 1).status(),
        () => submit("imaging", [move("photo", 150)], base: 1).status(),
      )
    })

    expect (frozen, moved) == (200, 409) or (frozen, moved) == (409, 201)
    expect timeline() == if frozen == 200 { "photo@100" } else { "photo@150" }
  })
}

test "a listed edit names only 100 of its activities, and says if there are more" {
  carried = each(99, 100)
  with_server(() => {
    accept("imaging", [add("photo", 100, 30)])
    accept("power", List.filled_by(carried, i => add("warm-{i}", 0, 1)))
    accept("power", List.filled_by(carried, i => link("warm-{i}", "photo")))
    accept("imaging", [move("photo", 150)])
    reply = freeze(200, base: 3)
    expect reply.int_at("edits.0.activities.size") == 100
    expect reply.text_at("edits.0.activities.0") == "photo"
    expect reply.json_at("edits.0.has_more_activities") == "{carried == 100}"
  })
}

test "a frozen portion needn't be safe by itself, but the charge that it relies on has to stay" {
  with_server(() => {
    accept("power", [add("drain", 0, 1000, battery(-1000)), add("charge", 200, 800, battery(1000))])
    expect freeze(100, base: 1).status() == 200
    expect failed_replay(submit("power", [remove("charge")]))
      == `too_low at 301: 99000 since 0 ["charge"] 1 power: drain (301000)`
  })
}
