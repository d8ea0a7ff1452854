// These tests break each rule in `State.rules` on purpose. The routes never do, so nothing else
// would notice if a rule were weakened or removed.
import ./activity { Second, Team, Work }

fn idle(team: Team, start: Second) -> Activity {
  Activity { team, start, work: Work { duration: 10 } }
}

fn State.edit_each(edit self, team: Team, outcomes: [(Name, Activity?)]) {
  changes =
    Map.of(outcomes, ((name, after)) => { (name, Change { before: @activities.get(name), after }) })

  @save(Edit { team, accepted_at: Moment.epoch(), note: "" }, changes)
}

fn State.edit_one(edit self, team: Team, name: Name, after: Activity?) {
  @edit_each(team, [(name, after)])
}

// Returns the rule that this change breaks, starting from a plan with a photo at 100, its
// warm-up, and a test shot at 49 that's frozen.
fn broken_rule(user_id: Str, change: fn(edit State)) -> Text? {
  var before = State {}
  before.edit_one(:imaging, "photo", idle(:imaging, 100))
  before.edit_one(:imaging, "shot", idle(:imaging, 49))
  before.edit_one(:power, "warm", Activity { ..idle(:power, 60), prepares: "photo" })
  before.frozen_until = 50
  var after = copy before, tx = saved_state.fake_tx(user_id, Moment.epoch())
  change(edit after)
  saved_state.run_rules(before, after, edit tx)
  tx.broken_rule.map(failure => "{failure.text()}")
}

// The same, for a change that replaces or removes activities.
fn broken_by_edits(team: Team, outcomes: [(Name, Activity?)]) -> Text? {
  broken_rule(team.name, state => state.edit_each(team, outcomes))
}

fn broken_by_edit(team: Team, name: Name, after: Activity?) -> Text? {
  broken_by_edits(team, [(name, after)])
}

test "a plan that fails its replay isn't saved" {
  drain = Activity { ..idle(:power, 50), work: Work { duration: 99, battery_rate: -10_000 } }
  expect broken_by_edit(:power, "drain", drain) == "the plan replays with no failure"
  expect broken_by_edit(:power, "rest", idle(:power, 50)) is none
}

test "a team changes only its own activities" {
  rule = "a team changes only its own activities"
  expect broken_by_edit(:power, "warm", none) is none
  expect broken_by_edit(:power, "photo", none) == rule
  expect broken_by_edit(:power, "photo", idle(:imaging, 200)) == rule
  expect broken_by_edit(:power, "photo", idle(:power, 100)) == rule
  expect broken_by_edit(:power, "forged", idle(:imaging, 200)) == rule
}

test "each change to an activity is in the history" {
  expect broken_rule("imaging", state => state.activities.remove("photo"))
    == "each change to an activity is in the history"
}

test "the history is never rewritten" {
  rule = "the history is never rewritten"
  expect broken_rule("imaging", state => state.edits.remove(1)) == rule
  expect broken_rule("imaging", state => state.changes.remove((1, "photo"))) == rule
}

test "the history has only what its authors did" {
  rule = "the history has only what its authors did"
  signed = Edit { team: :imaging, accepted_at: Moment.epoch(), note: "" }
  expect broken_rule("imaging", state => state.edits.insert(4, signed)) is none
  expect broken_rule("imaging", state => state.edits.insert(5, signed)) == rule
  expect broken_rule("power", state => state.edits.insert(4, signed)) == rule

  removal = Change { before: idle(:imaging, 100), after: none }
  expect broken_rule("imaging", state => state.changes.insert((each(2, 4), "photo"), removal))
    == rule
  expect broken_by_edit(:imaging, "photo", idle(:imaging, 100)) == rule
  expect broken_rule("power", state => {
    state.edit_one(:power, "warm", none)
    state.changes.insert(
      (1, "warm"),
      state.changes.get((4, "warm")) else panic("it was just saved"),
    )
  }) == rule
}

test "the frozen portion never changes" {
  rule = "the frozen portion never changes"
  expect broken_by_edit(:imaging, "shot", none) == rule
  expect broken_by_edit(:imaging, "shot", idle(:imaging, 200)) == rule
  expect broken_by_edit(:imaging, "shot", Activity {
    ..idle(:imaging, 49),
    work: Work { duration: 1 },
  }) == rule

  expect broken_by_edit(:imaging, "photo", idle(:imaging, 49)) == rule
  expect broken_by_edit(:imaging, "late", idle(:imaging, 49)) == rule
}

test "only the flight director freezes, and nobody thaws" {
  rule = "only the flight director freezes, and nobody thaws"
  expect broken_rule("director", state => state.frozen_until = 51) is none
  expect broken_rule("power", state => state.frozen_until = 51) == rule
  expect broken_rule("director", state => state.frozen_until = 49) == rule
}

test "another team may carry or unlink a linked preparation, and no more" {
  rule = "a team changes only its own activities"
  carried = Activity { ..idle(:power, 70), prepares: "photo" }
  expect broken_by_edits(:imaging, [("photo", idle(:imaging, 110)), ("warm", carried)]) is none
  expect broken_by_edit(:imaging, "warm", idle(:power, 60)) is none
  expect broken_by_edit(:imaging, "warm", none) == rule
  expect broken_by_edit(:imaging, "warm", Activity { ..carried, prepares: "shot" }) == rule
  expect broken_by_edit(:imaging, "warm", Activity { ..carried, team: :imaging }) == rule
  expect broken_by_edit(:imaging, "warm", Activity { ..carried, work: Work { duration: 1 } })
    == rule
}

test "another team's preparation moves only with what it prepares" {
  rule = "another team's preparation moves only with what it prepares"
  (moved, carried) = (idle(:imaging, 110), Activity { ..idle(:power, 70), prepares: "photo" })
  expect broken_by_edit(each(Team.imaging, :communications), "warm", carried) == rule
  expect broken_by_edit(:imaging, "photo", moved) == rule
  expect broken_by_edits(:imaging, [("photo", idle(:imaging, 111)), ("warm", carried)]) == rule
  expect broken_by_edit(:power, "warm", carried) is none
}

test "a preparation is unlinked only by the team at either end, and always when its activity goes" {
  rule = "another team's preparation moves only with what it prepares"
  unlinked = idle(:power, 60)
  expect broken_by_edit(each(Team.imaging, :power), "warm", unlinked) is none
  expect broken_by_edit(:communications, "warm", unlinked) == rule
  expect broken_by_edit(:imaging, "photo", none) == rule
  expect broken_by_edits(:imaging, [("photo", none), ("warm", unlinked)]) is none
}
