// Delaying the rest of a team's plan in one operation.
import server/scenarios
import ./helpers {
  accept, add, client, delay, freeze, link, move, needs_heater, remove, revise, submit, timeline,
  unlink, with_server,
}
import ./replies { edits_behind, failed_replay, refusal }

with scenarios

// Submits an edit that has to change nothing, and describes its refusal, as in "409 frozen photo".
fn refused(team: Str, operations: [Text]) -> Text {
  before = client(team).get("/plan").body
  reply = submit(team, operations)
  expect client(team).get("/plan").body == before
  "{refusal(reply)} {reply.text_at("activity")}"
}

test "a delay moves the team's activities that start with the named one or later" {
  with_server(() => {
    accept("imaging", [
      add("a", 100, 10),
      add("long", 150, 500),
      add("b", 200, 10),
      add("c", 200, 20),
      add("d", 300, 10),
    ])
    accept("communications", [add("pass", 250, 10)])
    accept("imaging", [`{"op":"delay","name":"c","by":60}`])
    expect client("power").get("/edits/3").int_at("changes.size") == 3
    expect timeline() == "a@100 long@150 pass@250 b@260 c@260 d@360"
  })
}

test "a delay goes by the plan as the edit's earlier operations left it" {
  with_server(() => {
    accept("imaging", [add("a", 100, 10), add("b", 200, 10)])
    accept("imaging", [add("c", 300, 10), delay("b", 50), add("d", 400, 10), delay("a", 5)])
    expect timeline() == "a@105 b@255 c@355 d@405"
  })
}

test "a delay is replayed and refused like a move" {
  with_server(() => {
    accept("power", [add("heat", 0, 500, `"on_start":{"heater":"on"},"on_end":{"heater":"off"}`)])
    accept("imaging", [add("a", 100, 30), add("b", 400, 30, needs_heater)])
    reply = submit("imaging", [delay("a", 71)])
    expect failed_replay(reply) == `unmet_requirement at 500 since 500 ["b"] 1 power: heat`
    expect timeline() == "heat@0 a@100 b@400"

    accept("imaging", [delay("a", 70)])
    expect timeline() == "heat@0 a@170 b@470"
    expect refused("power", [delay("a", 1)]) == "403 not_yours a"
    expect refused("imaging", [delay("x", 1)]) == "409 no_such_activity x"
    expect freeze(171).status() == 200
    expect refused("imaging", [delay("a", 1)]) == "409 frozen a"
  })
}

test "a delay can reach the last start, but not pass it" {
  with_server(() => {
    accept("imaging", [add("a", 0, 1), add("z", 9_999_999_990, 1)])
    expect refused("imaging", [delay("a", 11)]) == "409 out_of_range z"
    expect submit("imaging", [delay("a", 11)]).text_at("message")
      == "z would be delayed past the last of the sequence's times"
    accept("imaging", [delay("a", 10)])
    expect timeline() == "a@10 z@10000000000"
  })
}

test "a delay is by a whole number from 1 to 10,000,000,000" {
  with_server(() => {
    accept("imaging", [add("a", 0, 1)])
    odd: List<Text> = [`{"op":"delay","name":"a","by":1.5}`, `{"op":"delay","name":"a"}`]
    for bad in odd + [0, -5, 10_000_000_001].map(by => delay("a", by)) {
      expect submit("imaging", [bad]).status() == 400
    }

    accept("imaging", [delay("a", 10_000_000_000)])
    expect timeline() == "a@10000000000"
  })
}

test "a delay conflicts with the team's unseen moves, but not its revisions or others' edits" {
  with_server(() => {
    accept("imaging", [add("a", 100, 10), add("b", 200, 10)])
    accept("imaging", [move("b", 250)])
    accept("imaging", [revise("b", 20)])
    accept("power", [add("p", 300, 10)])
    stale = submit("imaging", [delay("a", 10)], base: 1)
    expect refusal(stale) == "409 conflict" and edits_behind(stale) == "2 imaging: b"
    expect submit("imaging", [delay("a", 10)], base: 2).status() == 201
    expect timeline() == "a@110 b@260 p@300"

    late = submit("imaging", [move("b", 400)], base: 4)
    expect refusal(late) == "409 conflict" and edits_behind(late) == "5 imaging: b"
  })
}

test "a delay conflicts over an activity that it wouldn't move, even one that was carried" {
  (team, unseen, listed) = each(
    ("imaging", add("new", 0, 1), "4 imaging: new"),
    ("imaging", remove("turn"), "4 imaging: turn"),
    ("communications", move("pass", 60), "4 communications: turn"),
  )

  with_server(() => {
    accept("communications", [add("pass", 50, 10)])
    accept("imaging", [add("turn", 10, 10), link("turn", "pass")])
    accept("imaging", [add("photo", 100, 10)])
    accept(team, [unseen])
    reply = submit("imaging", [delay("photo", 10)], base: 3)
    expect refusal(reply) == "409 conflict" and edits_behind(reply) == listed
  })
}

test "a delay doesn't conflict with edits that left each start where it was" {
  with_server(() => {
    accept("imaging", [add("a", 100, 10), add("b", 200, 10)])
    there_and_back = submit("imaging", [move("b", 900), move("b", 200)])
    expect there_and_back.status() == 201 and there_and_back.int_at("revision") == 2
    expect there_and_back.json_at("changes") == "[]"
    accept("imaging", [remove("b"), add("b", 200, 20)])
    expect submit("imaging", [delay("a", 5)], base: 1).status() == 201
    expect timeline() == "a@105 b@205"
    expect client("power").get("/plan").int_at("activities.1.duration") == 20
  })
}

// Power warms up for imaging's focusing, which prepares its photo.
fn plan_linked_photo() {
  accept("imaging", [
    add("focus", 70, 10),
    add("scan", 80, 10),
    add("photo", 100, 10),
    link("focus", "photo"),
  ])
  accept("power", [add("warm", 50, 10), link("warm", "focus"), add("rest", 90, 10)])
}

test "a delay carries preparations, and one that's also delayed goes only once" {
  with_server(() => {
    plan_linked_photo()
    accept("imaging", [delay("scan", 100)])
    expect timeline() == "rest@90 warm@150 focus@170 scan@180 photo@200"
    accept("imaging", [delay("focus", 1)])
    expect timeline() == "rest@90 warm@151 focus@171 scan@181 photo@201"
  })
}

test "a frozen preparation stops a delay, unless it's unlinked first" {
  with_server(() => {
    plan_linked_photo()
    expect freeze(51).status() == 200
    expect refused("imaging", [delay("scan", 100)]) == "409 frozen_preparation warm"
    expect refused("imaging", [delay("scan", 9_999_999_901)]) == "409 out_of_range photo"
    accept("imaging", [unlink("warm"), delay("scan", 100)])
    expect timeline() == "warm@50 rest@90 focus@170 scan@180 photo@200"
  })
}

test "a delayed preparation doesn't push another team's activity" {
  with_server(() => {
    plan_linked_photo()
    expect refused("power", [delay("warm", 11)]) == "409 late_preparation warm"
    accept("power", [delay("warm", 10)])
    expect timeline() == "warm@60 focus@70 scan@80 photo@100 rest@100"
  })
}
