// These tests run the real server on a simulated network, disk and clock.
import server/scenarios { Reply, anonymous, kill, start }
import ./helpers {
  accept, add, battery, client, heater_off, heater_on, link, move, needs_heater, photo, remove,
  revise, storage, submit, timeline, unlink, with_server,
}
import ./replies { refusal }

with scenarios

test "the plan starts empty, and takes a token to read" {
  with_server(() => {
    expect client("imaging").get("/plan").json_at("activities") == "[]"
    expect client("director").get("/plan").status() == 200
    expect client("stranger").get("/plan").status() == 401
    expect anonymous().get("/plan").status() == 401
  })
}

test "accepted edits are shown in order of time, and survive a crash" {
  with_server(() => {
    accept("power", [add("warm", 0, 60, heater_on)])
    accept("imaging", [photo(), add("spare", 5, 1)])
    accept("imaging", [move("photo", 60), revise("photo", 40, needs_heater), remove("spare")])
    kill()
    start([])
    expect timeline() == "warm@0 photo@60"
    expect client("power").get("/plan").json_at("activities.1")
      == `{"name":"photo","team":"imaging","start":60,"duration":40,"requires":{"heater":"on"},`
        + `"on_start":{},"on_end":{},"battery_rate":0,"storage_rate":0,"tapers":false}`
  })
}

test "an edit that fails the replay gets the first failure, and none of it is saved" {
  with_server(() => {
    accept("power", [add("warm", 0, 60, heater_on)])
    accept("imaging", [photo()])
    cases: List<(Text, Text)> = [
      (
        add("save", 129, 1, heater_off),
        `{"kind":"unmet_requirement","at":129,"equipment":"heater","needed":"on","found":"off",`
          + `"since":129,"needed_by":["photo"],"switched_by":["save"]}`,
      ),
      (
        add("cool", 50, 10, `"on_end":{"heater":"off"}`),
        `{"kind":"clash","at":60,"equipment":"heater","switched_by":["cool","warm"]}`,
      ),
      (
        add("drain", 0, 99, battery(-10_000)),
        `{"kind":"too_low","at":31,"resource":"battery","level":90000,"limit":100000,"since":0}`,
      ),
      (
        add("dump", 0, 99, storage(1000)),
        `{"kind":"too_high","at":65,"resource":"storage","level":65000,"limit":64000,"since":0}`,
      ),
    ]

    for (operation, failure) in cases {
      reply = submit("power", [add("harmless", 0, 1), operation])
      expect refusal(reply) == "409 replay_failed" and reply.json_at("failure") == failure
    }

    expect timeline() == "warm@0 photo@100"
    accept("power", [add("save", 130, 1, heater_off)])
  })
}

test "only an activity's team edits it" {
  with_server(() => {
    accept("imaging", [add("photo", 100, 30)])
    expect refusal(submit("power", [remove("photo")])) == "403 not_yours"
    expect refusal(submit("director", [remove("photo")])) == "403 not_a_team"
    expect refusal(submit("power", [add("photo", 0, 1)])) == "409 name_taken"
    expect refusal(submit("power", [move("ghost", 0)])) == "409 no_such_activity"
  })
}

test "a malformed edit gets 400, so a misspelled requirement is never dropped" {
  with_server(() => {
    malformed = [
      add("a", 0, 1, `"require":{"heater":"on"}`),
      add("a", 0, 1, `"requires":{"heatr":"on"}`),
      add("a", 0, 1, `"requires":{"heater":"sun"}`),
      add("a", 0, 1, `"on_end":{"pointing":"off"}`),
      add("a", 0, 1, battery(10_001)),
      add("a", 0, 1, `"battery_rate":1.5`),
      add("a", 0, 1, `"tapers":"yes"`),
      add("a", 0, 1, `"tapers":null`),
      add("a", 0, 1, `"team":"power"`),
      add("a", -1, 1),
      add("a", 0, 0),
      add("A b", 0, 1),
      revise("a", 1, `"start":5`),
      "",
    ]

    for operation in malformed { expect submit("imaging", [operation]).status() == 400 }
  })
}

test "the history has each accepted edit, with what it changed" {
  with_server(() => {
    imaging = client("imaging")
    accept("imaging", [add("photo", 100, 30)])
    expect submit("power", [remove("photo")]).status() == 403
    moved =
      imaging.post("/edits", `{"base":1,"note":"clouds","operations":[` + move("photo", 200) + "]}")
    expect moved.int_at("revision") == 2 and moved.text_at("note") == "clouds"
    expect moved.int_at("changes.0.before.start") == 100
    expect moved.int_at("changes.0.after.start") == 200
    accept("power", [add("rest", 0, 1)])

    expect imaging.get("/plan").int_at("revision") == 3
    expect imaging.get("/edits/2").body == moved.body
    expect imaging.get("/edits/1").json_at("changes.0.before") == "null"
    expect imaging.get("/edits/4").status() == 404
    expect imaging.get("/edits").text_at("edits.2.team") == "power"
    page = imaging.get("/edits?after=1&limit=1")
    expect page.int_at("edits.size") == 1 and page.int_at("edits.0.revision") == 2
  })
}

test "the status shows the modes and levels at any second" {
  with_server(() => {
    turn = `"on_start":{"pointing":"slewing"},"on_end":{"pointing":"target"},` + battery(-100)
    accept("imaging", [add("turn", 10, 20, turn), add("photo", 30, 10, storage(500))])
    power = client("power")
    expect power.get("/status?at=9").body
      == `{"revision":1,"at":9,"modes":{"heater":"off","camera":"off","radio":"off","pointing":"sun"},`
        + `"battery":{"level":400000,"lowest":100000,"highest":500000,"unused":0},`
        + `"storage":{"level":0,"lowest":0,"highest":64000,"unused":0},"running":[]}`

    shown = [10, 29, 30, 99].map(at => {
      status = power.get("/status?at={at}")
      ["modes.pointing", "battery.level", "storage.level", "running"]
        .map(path => status.json_at(path))
        .join(" ")
    })

    expect shown == [
      `"slewing" 400000 0 ["turn"]`,
      `"slewing" 398100 0 ["turn"]`,
      `"target" 398000 0 ["photo"]`,
      `"target" 398000 5000 []`,
    ]

    expect power.get("/status?at=-1").status() == 400 and power.get("/status").status() == 400
  })
}

test "a move carries a whole chain of links, though its team can't undo the far one" {
  with_server(() => {
    accept("imaging", [add("photo", 100, 10)])
    accept("power", [add("warm", 80, 10), link("warm", "photo")])
    accept("communications", [add("call", 60, 10), link("call", "warm")])
    accept("imaging", [move("photo", 300)])
    expect timeline() == "call@260 warm@280 photo@300"
    reply = submit("imaging", [unlink("call")])
    expect refusal(reply) == "403 not_yours" and reply.text_at("activity") == "call"
  })
}

// An edit that adds `count` activities. One has a name of `name_size` letters.
fn send_sized(note_size: Size, name_size: Size, count: Size) -> Reply {
  adds = List.filled_by(count, i => add(if i == 0 { "n".repeat(name_size) } else { "a{i}" }, 0, 1))
  body = "\{\"base\":0,\"note\":\"{"é".repeat(note_size)}\",\"operations\":[{adds.join(",")}]}"
  client("imaging").post("/edits", body)
}

test "an edit may have the longest note, the longest name and the most operations, but no more" {
  with_server(() => {
    expect send_sized(note_size: 1001, name_size: 64, count: 100).status() == 400
    expect send_sized(note_size: 1000, name_size: 65, count: 100).status() == 400
    expect send_sized(note_size: 1000, name_size: 64, count: 101).status() == 400
    reply = send_sized(note_size: 1000, name_size: 64, count: 100)
    expect reply.status() == 201 and reply.int_at("revision") == 1
    expect client("imaging").get("/edits/1").text_at("note") == "é".repeat(1000)
  })
}
