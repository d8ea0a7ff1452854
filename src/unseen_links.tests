// A failed replay lists the links that were made or undone since the edit's base.
import server/scenarios { Reply }
import ./helpers {
  accept, add, battery, delay, heater_on, link, move, needs_heater, remove, revise, submit,
  tapering, unlink, with_server,
}
import ./replies { edits_behind, failed_replay, refusal }

with scenarios

test "an unseen unlinking is behind a move that left its preparation" {
  with_server(() => {
    accept("imaging", [add("photo", 100, 30)])
    accept("power", [add("warm", 90, 5, heater_on), link("warm", "photo")])
    accept("imaging", [revise("photo", 30, needs_heater)])
    accept("power", [unlink("warm")])
    expect failed_replay(submit("imaging", [move("photo", 50)], base: 3))
      == `unmet_requirement at 50 since 0 ["photo"] 4 power: warm`
  })
}

test "an edit that's listed only because it was unseen has an amount of 0" {
  with_server(() => {
    accept("imaging", [add("scan", 0, 100, battery(-1000))])
    accept("imaging", [add("photo", 500, 1), link("scan", "photo")])
    reply = submit("imaging", [revise("scan", 100, battery(-4000))], base: 1)
    expect reply.text_at("message") == "at 76 s, battery is 96000, which is under 100000"
    expect failed_replay(reply)
      == `too_low at 76: 96000 since 0 ["scan"] 1 imaging: scan (76000), 2 imaging: scan (0)`
  })
}

test "an unseen link is listed, if it took a delayed activity back to where it fails" {
  (first, second, listed) = each(
    (battery(10_000), battery(-10_000), "1 imaging: scan (310000), 2 imaging: scan (0)"),
    (Text(heater_on), Text(needs_heater), "2 imaging: scan, 1 imaging: scan"),
  )

  with_server(() => {
    accept("imaging", [
      add("ready", 100, 10, first),
      add("scan", 200, 35, second),
      add("photo", 1000, 10),
    ])
    accept("imaging", [link("scan", "photo")])
    accept("power", [add("rest", 0, 1)])
    all_but_photo = [delay("ready", 200), move("photo", 1000)]
    reply = submit("imaging", all_but_photo, base: 1)
    expect reply.json_at("in_this_edit") == `["ready"]` and edits_behind(reply) == listed

    // This moves neither end of the link, so the link isn't behind it.
    expect not edits_behind(submit("imaging", [move("ready", 300)], base: 1)).contains("2 imaging")

    accept("imaging", [unlink("scan")])
    accept("imaging", all_but_photo)
  })
}

// Revision 3 links the drain `a` to `b`.
fn plan_linked_drain() {
  accept("power", [add("charge", 200, 30, tapering(battery(10_000)))])
  accept("imaging", [add("a", 100, 20, battery(-10_000)), add("b", 1000, 10), add("c", 2000, 10)])
  accept("imaging", [link("a", "b")])
}

// Imaging hasn't seen that link, which carries `a` back, so the battery goes flat.
fn delay_and_put_back() -> Reply {
  operations = [delay("a", 300), move("b", 1000), add("second", 150, 20, battery(-10_000))]
  reply = submit("imaging", operations, base: 2)
  expect reply.json_at("failure")
    == `{"kind":"too_low","at":161,"resource":"battery","level":90000,"limit":100000,"since":0}`
  reply
}

test "a harmless unseen revision doesn't take the place of the link behind a failure" {
  with_server(() => {
    plan_linked_drain()
    accept("imaging", [revise("c", 11)])
    expect failed_replay(delay_and_put_back())
      == `too_low at 161: 90000 since 0 ["second"] `
        + `2 imaging: a (200000), 4 imaging: c (0), 3 imaging: a (0)`
  })
}

test "unrelated links don't crowd out the one behind a failure" {
  with_server(() => {
    plan_linked_drain()
    accept("communications", [add("pass", 900, 1)])
    for i in 0..50 {
      accept("communications", [add("ping-{i}", i, 1), link("ping-{i}", "pass")])
    }

    expect failed_replay(delay_and_put_back())
      == `too_low at 161: 90000 since 0 ["second"] 2 imaging: a (200000), 3 imaging: a (0)`
  })
}

test "an unseen link or unlinking is listed if its target was moved at all, however the replay fails" {
  (bad, amount) = each(
    (add("bad", 0, 1, needs_heater), ""),
    (add("bad", 0, 1, `"on_end":{"radio":"off"}`), ""),
    (add("bad", 0, 99, battery(-10_000)), " (0)"),
  )

  with_server(() => {
    accept("imaging", [add("focus", 70, 10), add("photo", 100, 10), link("focus", "photo")])
    accept("power", [add("warm", 50, 10), link("warm", "focus")])
    accept("power", [each(unlink("warm"), remove("warm"))])
    failing: List<Text> = [add("call", 0, 1, `"on_end":{"radio":"on"}`), bad]
    there_and_back = submit("imaging", failing + [move("photo", 101), move("photo", 100)], base: 1)
    expect edits_behind(there_and_back) == "3 power: warm{amount}, 2 power: warm{amount}"

    nowhere = submit("imaging", failing + [move("photo", 100), move("focus", 70)], base: 1)
    expect refusal(nowhere) == "409 replay_failed" and edits_behind(nowhere) == ""
  })
}
