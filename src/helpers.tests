// What the tests of the whole server share.
import json
import server/scenarios { Reply, TestClient, as_user }
import ./main

pub fn with_server(scene: fn()) {
  tokens = ["imaging", "power", "communications", "director"].map(name => "{name}:{token_of(name)}")
  scenarios.run(main.main, settings: ["TOKENS={tokens.join(",")}"], scene)
}

fn token_of(name: Str) -> Text { "token-of-{name}-for-tests" }

pub fn client(name: Str) -> TestClient {
  as_user(name).with_header("authorization", "Bearer {token_of(name)}")
}

// `more` is the JSON of any other fields.
pub fn add(name: Str, start: Int, duration: Int, more: Str = "") -> Text {
  fields = if more.is_empty() { "" } else { ",{more}" }
  "\{\"op\":\"add\",\"name\":\"{name}\",\"start\":{start},\"duration\":{duration}{fields}}"
}

pub fn move(name: Str, start: Int) -> Text {
  json.object().put("op", "move").put("name", name).put("start", start).finish()
}

pub fn revise(name: Str, duration: Int, more: Str = "") -> Text {
  fields = if more.is_empty() { "" } else { ",{more}" }
  "\{\"op\":\"revise\",\"name\":\"{name}\",\"duration\":{duration}{fields}}"
}

pub fn remove(name: Str) -> Text { json.object().put("op", "remove").put("name", name).finish() }

pub const heater_on: Str = `"on_end":{"heater":"on"}`
pub const heater_off: Str = `"on_start":{"heater":"off"}`
pub const needs_heater: Str = `"requires":{"heater":"on"}`

pub fn submit(team: Str, operations: [Text]) -> Reply {
  client(team).post("/edits", "\{\"operations\":[{operations.join(",")}]}")
}

// Submits an edit that has to be accepted.
pub fn accept(team: Str, operations: [Text]) { expect submit(team, operations).status() == 201 }

// The status and the code of a refusal, as in "409 name_taken".
pub fn refusal(reply: Reply) -> Text { "{reply.status()} {reply.text_at("error")}" }

// The accepted plan, as in "warm@0 photo@100".
pub fn timeline() -> Text {
  shown = client("director").get("/plan")
  List
    .filled_by(shown.int_at("activities.size"), i => {
      "{shown.text_at("activities.{i}.name")}@{shown.int_at("activities.{i}.start")}"
    })
    .join(" ")
}
