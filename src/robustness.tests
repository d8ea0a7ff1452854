// Crashes, a bad disk, generated requests and callers who shouldn't get in.
import tasks
import server/access_test { Customer }
import server/request_search
import server/scenarios { Reply, as_user }
import ./helpers {
  accept, add, client, delay, freeze, heater_on, link, move, needs_heater, proposal, remove, revise,
  revision, timeline, unlink, with_more_tokens, with_server,
}
import ./replies { refusal }

with scenarios

fn send_once(team: Str, operation: Text, key: Str = "once") -> Reply {
  client(team).with_header("idempotency-key", key).post("/edits", proposal(2, [operation]))
}

test "whatever fails, an edit is saved whole or not at all, and a retry doesn't repeat it" {
  with_server(() => {
    accept("imaging", [add("photo", 100, 30)])
    accept("power", [add("warm", 0, 60, heater_on), link("warm", "photo")])
    edits: List<(Text, Text)> = [
      ("imaging", move("photo", 150)),
      ("communications", add("talk", 500, 5)),
    ]

    replies = simulate(() => tasks.map(edits, ((team, operation)) => send_once(team, operation)))

    saved = timeline()
    expect saved.starts_with("warm@0 photo@100") or saved.starts_with("warm@50 photo@150")
    if replies[0].end is :status(201) { expect saved.contains("photo@150") }
    if replies[1].end is :status(201) { expect saved.contains("talk@500") }

    for (team, operation) in edits { expect send_once(team, operation).status() == 201 }
    expect timeline() == "warm@50 photo@150 talk@500" and revision() == 4
  })
}

test "whatever fails, a delay that's sent twice at once and then retried happens once" {
  with_server(() => {
    accept("imaging", [add("photo", 100, 30), add("scan", 200, 30)])
    accept("power", [add("warm", 0, 60, heater_on), link("warm", "photo")])
    keys = ["first", "second"]
    replies = simulate(() => tasks.map(keys, key => send_once("imaging", delay("photo", 7), key)))

    delayed = "warm@7 photo@107 scan@207"
    expect timeline() == delayed or timeline() == "warm@0 photo@100 scan@200"
    if replies.any(reply => reply.end is :status(201)) { expect timeline() == delayed }

    statuses = keys.map(key => send_once("imaging", delay("photo", 7), key).status())
    expect statuses.sorted() == [201, 409] and timeline() == delayed and revision() == 3
  })
}

test "a retry gets an accepted edit's first reply, but a refused edit is judged afresh" {
  with_server(() => {
    imaging = client("imaging").with_header("idempotency-key", "k")
    body = proposal(0, [add("photo", 100, 10, needs_heater)])
    expect refusal(imaging.post("/edits", body)) == "409 replay_failed"

    accept("power", [add("warm", 0, 10, heater_on)])
    accepted = imaging.post("/edits", body)
    expect accepted.status() == 201 and accepted.int_at("revision") == 2

    accept("imaging", [remove("photo")])
    repeated = imaging.post("/edits", body)
    expect repeated.status() == 201 and repeated.body == accepted.body
    expect revision() == 3 and timeline() == "warm@0"
  })
}

test "a team's tokens share their idempotency keys, and another team's don't" {
  token = "second-token-of-imaging"
  with_more_tokens(["imaging:{token}"], () => {
    teammate = as_user("teammate").with_header("authorization", "Bearer {token}")
    body = proposal(0, [add("photo", 100, 10)])
    first = client("imaging").with_header("idempotency-key", "k").post("/edits", body)
    second = teammate.with_header("idempotency-key", "k").post("/edits", body)
    expect first.status() == 201 and second.status() == 201 and second.body == first.body

    other = client("power").with_header("idempotency-key", "k").post("/edits", body)
    expect refusal(other) == "409 name_taken" and other.text_at("activity") == "photo"
    expect revision() == 1
  })
}

// There's one plan, so both of the library's "customers" are the same people. Their requests give
// the searches something to vary.
fn set_up(name: Str) -> Customer {
  (photo, warm) = ("photo-{name}", "warm-{name}")
  accept("imaging", [add(photo, 100, 30)])
  accept("power", [add(warm, 10, 60, heater_on), link(warm, photo)])
  accept("imaging", [revise(photo, 30, needs_heater), move(photo, 110), delay(photo, 5)])
  accept("imaging", [add("turn", 70, 5, `"on_end":{"pointing":"target"}`), link("turn", photo)])
  accept("imaging", [unlink("turn"), remove("turn")])
  expect freeze(5).status() == 200
  (imaging, power, director) = (client("imaging"), client("power"), client("director"))
  Customer {
    people: [imaging, power, director],
    refused: [(imaging, "POST /freeze"), (power, "POST /freeze"), (director, "POST /edits")],
  }
}

test "each route refuses strangers, and callers with the wrong job" {
  set_time_limit(5m)
  access_test.run(with_server, set_up, [:shared("/*")])
}

test "no sequence of requests breaks a rule or causes a panic" (seed: request_search.Seed) {
  set_time_limit(5m)
  request_search.run(with_server, seed, set_up)
}
