// What the tests of the whole server share.
import json
import server/scenarios { Reply, TestClient, as_user }
import ./main

pub fn with_server(scene: fn()) { with_more_tokens([], scene) }

// Each of `more` is a name and a token, as TOKENS has them.
pub fn with_more_tokens(more: [Text], scene: fn()) {
  tokens = ["imaging", "power", "communications", "director"].map(name => "{name}:{token_of(name)}")
  scenarios.run(main.main, settings: ["TOKENS={(tokens + more).join(",")}"], scene)
}

fn token_of(name: Str) -> Text { "token-of-{name}-for-tests" }

pub fn client(name: Str) -> TestClient {
  as_user(name).with_header("authorization", "Bearer {token_of(name)}")
}

// `more` is the JSON of any other fields.
pub fn add(name: Str, start: Int, duration: Int, more: Str = "") -> Text {
  fields = if more.is_empty() { "" } else { ",{more}" }
  "\{\"op\":\"add\",\"name\":\"{name}\",\"start\":{start},\"duration\":{duration}{fields}}"
}

pub fn move(name: Str, start: Int) -> Text {
  json.object().put("op", "move").put("name", name).put("start", start).finish()
}

pub fn delay(name: Str, by: Int) -> Text {
  json.object().put("op", "delay").put("name", name).put("by", by).finish()
}

pub fn revise(name: Str, duration: Int, more: Str = "") -> Text {
  fields = if more.is_empty() { "" } else { ",{more}" }
  "\{\"op\":\"revise\",\"name\":\"{name}\",\"duration\":{duration}{fields}}"
}

pub fn remove(name: Str) -> Text { json.object().put("op", "remove").put("name", name).finish() }

pub fn link(name: Str, prepares: Str) -> Text {
  json.object().put("op", "link").put("name", name).put("prepares", prepares).finish()
}

pub fn unlink(name: Str) -> Text { json.object().put("op", "unlink").put("name", name).finish() }

pub const heater_on: Str = `"on_end":{"heater":"on"}`
pub const heater_off: Str = `"on_start":{"heater":"off"}`
pub const needs_heater: Str = `"requires":{"heater":"on"}`

pub fn battery(rate: Int) -> Text { "\"battery_rate\":{rate}" }
pub fn storage(rate: Int) -> Text { "\"storage_rate\":{rate}" }
pub fn tapering(rates: Str) -> Text { "{rates},\"tapers\":true" }

// It needs the heater from 100 to 130.
pub fn photo() -> Text { add("photo", 100, 30, needs_heater) }

pub fn proposal(base: Int, operations: [Text]) -> Text {
  "\{\"base\":{base},\"operations\":[{operations.join(",")}]}"
}

pub fn revision() -> Int { client("director").get("/plan").int_at("revision") }

// The edit is based on the latest revision, unless `base` gives another.
pub fn submit(team: Str, operations: [Text], base: Int? = none) -> Reply {
  client(team).post("/edits", proposal(base else revision(), operations))
}

// Submits an edit that has to be accepted.
pub fn accept(team: Str, operations: [Text]) { expect submit(team, operations).status() == 201 }

pub fn freeze(until: Int, base: Int? = none, by: Str = "director") -> Reply {
  body = json.object().put("base", base else revision()).put("until", until).finish()
  client(by).post("/freeze", body)
}

// The accepted plan, as in "warm@0 photo@100".
pub fn timeline() -> Text {
  shown = client("director").get("/plan")
  List
    .filled_by(shown.int_at("activities.size"), i => {
      "{shown.text_at("activities.{i}.name")}@{shown.int_at("activities.{i}.start")}"
    })
    .join(" ")
}
