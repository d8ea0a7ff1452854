// Sends an edit or a freeze to both the server and the model, and compares them.
import json
import server/scenarios { Reply }
import ../helpers { edits_behind, freeze, refusal, submit }
import ../model { Items, Step }
import ../model_blame { Cause }
import ../model_replay { Failure }
import ./wire

// The kind of reply, as in "frozen" or "clash of radio".
fn outcome(reply: Reply) -> Text {
  body = json.parse(reply.body)
  failure = body.at("failure")
  kind = failure.at("kind").as_text() else return body.at("error").opt_text() else "accepted"
  "{kind} of {failure.at("equipment").opt_text() else failure.at("resource").text()}"
}

// An edit, as a team sends it.
pub data Proposal { team: Text, base: Int, steps: List<Step> }

pub data World {
  revisions: List<Items> = [Map()],
  authors: List<Text> = [""],  // the team that made each revision
  frozen_until: Int = 0,
  outcomes: Set<Text> = Set(),
  cut_short: Set<Text> = Set(),       // the outcomes that had more edits than they could list
  after_tapering: Set<Text> = Set(),  // those that listed an edit, and had a `since` after 0
  has_met_unseen_link: Bool = false,  // whether one carried something back in a failed edit
}

pub fn World.latest(self) -> Int { @revisions.size - 1 }

// A proposal by an author who has seen every edit.
pub fn World.on_latest(self, team: Str, steps: [Step]) -> Proposal {
  Proposal { team, base: @latest(), steps }
}

// The edits since `base` in which `picks` picks a changed activity, newest first.
fn World.edits_since(self, base: Int, picks: fn(Int, Text) -> Bool) -> List<Cause> {
  var causes = List<Cause>()
  for revision in reverse base + 1..@revisions.size {
    changed = model.changed(@revisions[revision - 1], @revisions[revision])
    picked = changed.filter(name => picks(revision, name))
    if not picked.is_empty() { causes.push(Cause { revision, names: picked }) }
  }

  causes
}

fn World.expect_listed(self, reply: Reply, causes: [Cause]) {
  listed = model_blame.listed(causes).map(it => {
    amount = it.amount.map(amount => " ({amount})") else ""
    "{it.revision} {@authors[it.revision]}: {it.names.join(" ")}{amount}"
  })

  expect edits_behind(reply) == listed.join(", ")
  expect reply.json_at("has_more_edits") == "{listed.size < causes.size}"
}

pub fn World.try_freeze(edit self, base: Int, until: Int) {
  reply = freeze(until, base)
  (aboard, planned) =
    (model.sent(@revisions[base], until), model.sent(@revisions[@latest()], until))
  unsent = @edits_since(base, (revision, name) => {
    aboard.get(name) != planned.get(name)
      and model.sent(@revisions[revision - 1], until).get(name)
        != model.sent(@revisions[revision], until).get(name)
  })

  if aboard == planned {
    expect reply.status() == 200
    @frozen_until = until
  } else {
    expect refusal(reply) == "409 conflict"
    @expect_listed(reply, unsent)
  }
}

fn World.expect_blame(
  edit self,
  reply: Reply,
  base: Int,
  merged: Items,
  failure: Failure,
  moved: [Text],
) {
  plans = @revisions + [merged]
  ours = model.changed(@revisions[@latest()], merged)
  guilty = ours.filter(name => model_blame.is_behind(failure, name, plans[@latest()], [merged]))
  expect reply.json_at("in_this_edit") == json.encode(guilty)

  is_tapered = model_blame.is_overdone_with_tapering(failure, plans)
  var behind = @edits_since(0, (revision, name) => {
    model_blame.is_behind(failure, name, plans[revision - 1], plans[revision..])
      or model_blame.took_mode(failure, name, plans[revision - 1], plans[revision..])
      or (revision > base
        and model_blame.touches_ours(name, plans[revision - 1], plans[revision], ours, moved))
      or (revision > base
        and is_tapered
        and model_blame.changed_early_rate(failure, name, plans[revision - 1], plans[revision]))
  })

  for edit cause in behind {
    cause.amount = model_blame.amount(failure, plans[cause.revision - 1], plans[cause.revision..])
  }

  @expect_listed(reply, behind)
}

// An activity that's been the same ever since it was added is all the work of that edit. So nothing
// smaller than the activity is listed ahead of that edit, or in its place among the first 50.
fn World.expect_no_large_use_hidden(self, reply: Reply, merged: Items, failure: Failure) {
  body = json.parse(reply.body)
  listed = body.at("edits").items().map(it => (it.at("revision").int(), it.at("amount").opt_int()))
  for name, item in merged {
    push = model_blame.push(failure, item)
    before = @revisions.find_last_where(items => items.get(name) != item) else panic("0 is empty")
    if push <= 0 or before == @latest() or @revisions[before].has(name) { continue }
    ahead = listed.find_where(it => it.0 == before + 1) else 50
    expect listed.first_items(ahead).count(it => it.1 is some(amount) and amount >= push) == ahead
  }
}

// Whether a failed replay lists this edit, and it names this activity. The refused edit counts as
// the next revision.
fn World.names(self, reply: Reply, revision: Int, name: Text) -> Bool {
  body = json.parse(reply.body)
  if revision > @latest() {
    return body.at("in_this_edit").decode<List<Text>>().has(name)
  }

  body.at("edits").items().any(listed => {
    listed.at("revision").int() == revision
      and listed.at("activities").decode<List<Text>>().has(name)
  })
}

// Whatever has to give way before a need can be met, its author is told who put it there.
fn World.expect_no_spoiler_hidden(self, reply: Reply, merged: Items, failure: Failure) {
  if reply.json_at("has_more_edits") == "true" { return }
  for name, item in merged {
    if not model_blame.spoils_alone(failure, item, merged) { continue }
    last_harmless = @revisions.find_last_where(items => {
      not model_blame.spoils_alone(failure, items.get(name), merged)
    })

    expect @names(reply, (last_harmless else panic("0 is empty")) + 1, name)
  }
}

// If the edit would have left things elsewhere with one link as its author saw it, they're told who
// changed that link.
fn World.expect_no_link_hidden(
  edit self,
  reply: Reply,
  base: Int,
  team: Str,
  steps: [Step],
  merged: Items,
) {
  latest = @revisions[@latest()]
  for name, item in latest {
    seen = @revisions[base].get(name)?.prepares
    if seen == item.prepares or (seen is some(target) and not latest.has(target)) { continue }
    var relinked = copy latest
    relinked[name].prepares = seen
    expected = model.apply(relinked, 0, team, steps) catch _ { continue }
    if expected.all((other, it) => it.start == merged[other].start) { continue }
    expect not @edits_since(base, (revision, _) => @names(reply, revision, name)).is_empty()

    target = item.prepares else continue
    if [name, target].all(end => merged.get(end) == latest.get(end)) { @has_met_unseen_link = true }
  }
}

fn World.expect_not_misled(self, reply: Reply, base: Int, merged: Items, failure: Failure) {
  body = json.parse(reply.body)
  guilty = body.at("in_this_edit").decode<List<Text>>()
  latest = @revisions[@latest()]

  if failure.kind is :breach(_) { expect not guilty.is_empty() }

  // Taking back what's named gets rid of this failure, and nothing that's named is a bystander.
  expect not model_blame.outlasts_undoing(failure, guilty, latest, merged)
  for name in guilty {
    expect [latest, merged].any(items => model_blame.is_involved(failure, items.get(name)))
    expect not model_blame.is_red_herring(failure, name, latest, [merged])
  }

  for listed in body.at("edits").items() {
    revision = listed.at("revision").int()
    if revision > base { continue }
    for name in listed.at("activities").decode<List<Text>>() {
      sides = @revisions[revision - 1..revision + 1]
      expect sides.any(items => model_blame.is_involved(failure, items.get(name)))
      since = @revisions[revision..] + [merged]
      expect not model_blame.is_red_herring(failure, name, sides[0], since)
    }
  }

  // If an earlier plan had the mode that's needed, whoever took it away is listed, unless they did
  // that by wrong switches, and none of those has stayed in the way.
  last_met = @revisions.find_last_where(items => model_blame.would_be_met(failure, items.values()))
  if last_met is some(revision) and revision < @latest() and not body.at("has_more_edits").bool() {
    (before, since) = (@revisions[revision], @revisions[revision + 1..] + [merged])
    wrong = since[0].keys().filter(it => model_blame.switched_away(failure, it, before, since[0]))
    if wrong.is_empty() or wrong.any(it => model_blame.stays_in_the_way(failure, it, since)) {
      expect body.at("edits").items().any(listed => listed.at("revision").int() == revision + 1)
    }
  }
}

fn World.is_fine_on(self, base: Int, team: Str, steps: [Step]) -> Bool {
  alone = model.apply(@revisions[base], 0, team, steps) catch _ { return false }
  model_replay.first_failures(alone).is_empty()
}

pub fn World.try_edit(edit self, proposal: Proposal) {
  Proposal { team, base, steps } = proposal
  reply = submit(team, steps.map(wire.step_json), base)
  @outcomes.add(outcome(reply))
  if reply.body.contains(`"has_more_edits":true`) { @cut_short.add(outcome(reply)) }
  overwritten = @edits_since(base, (revision, name) => {
    steps.any(
      step => model.overwrites(team, step, name, @revisions[revision - 1], @revisions[revision])
    )
  })

  if not overwritten.is_empty() {
    expect refusal(reply) == "409 conflict"
    return @expect_listed(reply, overwritten)
  }

  merged = model.apply(@revisions[@latest()], @frozen_until, team, steps) catch refused {
    expect refused.answers.has("{refusal(reply)} {reply.text_at("activity")}")
    return
  }

  failures = model_replay.first_failures(merged).map(it => it.dated(@revisions[@latest()], merged))
  if not failures.is_empty() {
    expect refusal(reply) == "409 replay_failed"
    shown = failures.map(failure => failure.json(merged))
    expect shown.has(reply.json_at("failure"))
    failure = failures[shown.find(reply.json_at("failure")) else panic("it's there")]
    if failure.kind is :breach(breach) and breach.since > 0 and reply.int_at("edits.size") > 0 {
      @after_tapering.add(outcome(reply))
    }

    @expect_no_large_use_hidden(reply, merged, failure)
    @expect_no_spoiler_hidden(reply, merged, failure)
    @expect_no_link_hidden(reply, base, team, steps, merged)
    @expect_blame(reply, base, merged, failure, model.moved(@revisions[@latest()], team, steps))
    @expect_not_misled(reply, base, merged, failure)

    // If it would have been fine on its own base, an edit that its author hadn't seen is behind it.
    if @is_fine_on(base, team, steps) {
      expect json.parse(reply.body).at("edits").items().any(it => it.at("revision").int() > base)
    }

    return
  }

  expect reply.status() == 201 and reply.int_at("revision") == @latest() + 1
  shown = List.filled_by(reply.int_at("changes.size"), i => reply.text_at("changes.{i}.name"))
  expect shown == model.changed(@revisions[@latest()], merged)
  @revisions.push(merged)
  @authors.push(team)
}
