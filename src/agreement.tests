// Sends random edits and freezes to both the server and the model, and compares them after each.
import json
import random { Rng }
import server/scenarios { Reply, kill, start }
import ./helpers { client, edits_behind, freeze, refusal, submit, with_server }
import ./model { Item, Items, Job, Modes, Step }
import ./model_blame { Cause }
import ./model_replay { Failure }

with scenarios

// Each run mostly uses two pieces of equipment, so that its activities keep colliding.
fn random_modes(edit rng: Rng, busy: [Int]) -> Modes {
  var modes = Map<Text, Text>()
  for index, (part, choices) in model_replay.equipment {
    if rng.below(40) < if busy.has(index) { 12 } else { 1 } {
      modes[part] = choices[rng.below(choices.size)]
    }
  }

  modes
}

fn random_job(edit rng: Rng, busy: [Int]) -> Job {
  Job {
    duration: 4 * (1 + rng.below(3)),
    needs: random_modes(edit rng, busy),
    on_start: random_modes(edit rng, busy),
    on_end: random_modes(edit rng, busy),
    rates: Map.of_pairs([
      ("battery", [0, 0, 7000, -10_000][rng.below(4)]),
      ("storage", [0, 0, 0, 0, 2000, 4000, -1000][rng.below(7)]),
    ]),
    tapers: rng.below(3) == 0,
  }
}

const names: List<Text> = ["a", "b", "c", "d", "e", "f", "g", "h", "i", "j", "k", "l"]

// It's usually one of the likely names, so that most steps get as far as the replay.
fn random_name(edit rng: Rng, likely: [Text]) -> Text {
  if likely.is_empty() or rng.below(12) == 0 {
    names[rng.below(names.size)]
  } else {
    likely[rng.below(likely.size)]
  }
}

fn random_step(edit rng: Rng, seen: Items, team: Str, earliest: Int, busy: [Int]) -> Step {
  own = seen.filter((_, item) => item.team == team and item.start >= earliest).keys()
  name = random_name(edit rng, own)
  start = earliest + 4 * rng.below(10)
  match rng.below(if own.is_empty() { 4 } else { 19 }) {
    0..=3 => {
      unused = names.filter(each => not seen.has(each))
      :add(random_name(edit rng, unused), start, random_job(edit rng, busy))
    }
    4..=7 => :move(name, start)
    8..=10 => :revise(name, random_job(edit rng, busy))
    11 | 12 => :remove(name)
    13..=15 => {
      later = seen.filter((_, item) => item.start >= (seen.get(name)?.end() else 0)).keys()
      :link(name, random_name(edit rng, later))
    }
    16 | 17 => :delay(name, 4 * (1 + rng.below(3)))
    else => :unlink(random_name(edit rng, seen.filter((_, it) => it.prepares is not none).keys()))
  }
}

fn fields(job: Job) -> Text {
  modes = [("requires", job.needs), ("on_start", job.on_start), ("on_end", job.on_end)]
  named = modes.map(((field, chosen)) => "\"{field}\":{json.encode(chosen)}")
  rates = job.rates.map((resource, rate) => "\"{resource}_rate\":{rate}")
  (named + rates + ["\"tapers\":{job.tapers}"]).join(",")
}

fn step_json(step: Step) -> Text {
  match step {
    :add(name, start, job) => helpers.add(name, start, job.duration, fields(job))
    :move(name, start) => helpers.move(name, start)
    :delay(name, by) => helpers.delay(name, by)
    :revise(name, job) => helpers.revise(name, job.duration, fields(job))
    :remove(name) => helpers.remove(name)
    :link(name, target) => helpers.link(name, target)
    :unlink(name) => helpers.unlink(name)
  }
}

fn served_items() -> Items {
  var items = Map<Text, Item>()
  shown = json.parse(client("power").get("/plan").body)
  for it in shown.at("activities").items() {
    job = Job {
      duration: it.at("duration").int(),
      needs: it.at("requires").decode<Modes>(),
      on_start: it.at("on_start").decode<Modes>(),
      on_end: it.at("on_end").decode<Modes>(),
      rates: Map.of(["battery", "storage"], each => (Text(each), it.at("{each}_rate").int())),
      tapers: it.at("tapers").bool(),
    }

    (team, prepares) = (it.at("team").text(), it.at("prepares").opt_text())
    items[it.at("name").text()] = Item { team, start: it.at("start").int(), job, prepares }
  }

  items
}

// The kind of reply, as in "frozen" or "clash of radio".
fn outcome(reply: Reply) -> Text {
  body = json.parse(reply.body)
  failure = body.at("failure")
  kind = failure.at("kind").as_text() else return body.at("error").opt_text() else "accepted"
  "{kind} of {failure.at("equipment").opt_text() else failure.at("resource").text()}"
}

type World {
  revisions: List<Items> = [Map()],
  authors: List<Text> = [""],  // the team that made each revision
  frozen_until: Int = 0,
  outcomes: Set<Text> = Set(),
  cut_short: Set<Text> = Set(),       // the outcomes that had more edits than they could list
  after_tapering: Set<Text> = Set(),  // those that listed an edit, and had a `since` after 0
  has_met_unseen_link: Bool = false,  // whether one carried something back in a failed edit
}

fn World.latest(self) -> Int { @revisions.size - 1 }

// The edits since `base` in which `picks` picks a changed activity, newest first.
fn World.edits_since(self, base: Int, picks: fn(Int, Text) -> Bool) -> List<Cause> {
  var causes = List<Cause>()
  for revision in reverse base + 1..@revisions.size {
    changed = model.changed(@revisions[revision - 1], @revisions[revision])
    picked = changed.filter(name => picks(revision, name))
    if not picked.is_empty() { causes.push(Cause { revision, names: picked }) }
  }

  causes
}

fn World.expect_listed(self, reply: Reply, causes: [Cause]) {
  listed = model_blame.listed(causes).map(it => {
    amount = it.amount.map(amount => " ({amount})") else ""
    "{it.revision} {@authors[it.revision]}: {it.names.join(" ")}{amount}"
  })

  expect edits_behind(reply) == listed.join(", ")
  expect reply.json_at("has_more_edits") == "{listed.size < causes.size}"
}

fn World.try_freeze(edit self, base: Int, until: Int) {
  reply = freeze(until, base)
  (aboard, planned) =
    (model.sent(@revisions[base], until), model.sent(@revisions[@latest()], until))
  unsent = @edits_since(base, (revision, name) => {
    aboard.get(name) != planned.get(name)
      and model.sent(@revisions[revision - 1], until).get(name)
        != model.sent(@revisions[revision], until).get(name)
  })

  if aboard == planned {
    expect reply.status() == 200
    @frozen_until = until
  } else {
    expect refusal(reply) == "409 conflict"
    @expect_listed(reply, unsent)
  }
}

fn World.expect_blame(
  edit self,
  reply: Reply,
  base: Int,
  merged: Items,
  failure: Failure,
  moved: [Text],
) {
  plans = @revisions + [merged]
  ours = model.changed(@revisions[@latest()], merged)
  guilty = ours.filter(name => model_blame.is_behind(failure, name, plans[@latest()], [merged]))
  expect reply.json_at("in_this_edit") == json.encode(guilty)

  is_tapered = model_blame.is_overdone_with_tapering(failure, plans)
  var behind = @edits_since(0, (revision, name) => {
    model_blame.is_behind(failure, name, plans[revision - 1], plans[revision..])
      or model_blame.took_mode(failure, name, plans[revision - 1], plans[revision..])
      or (revision > base
        and model_blame.touches_ours(name, plans[revision - 1], plans[revision], ours, moved))
      or (revision > base
        and is_tapered
        and model_blame.changed_early_rate(failure, name, plans[revision - 1], plans[revision]))
  })

  for edit cause in behind {
    cause.amount = model_blame.amount(failure, plans[cause.revision - 1], plans[cause.revision..])
  }

  @expect_listed(reply, behind)
}

// An activity that's been the same ever since it was added is all the work of that edit. So nothing
// smaller than the activity is listed ahead of that edit, or in its place among the first 50.
fn World.expect_no_large_use_hidden(self, reply: Reply, merged: Items, failure: Failure) {
  body = json.parse(reply.body)
  listed = body.at("edits").items().map(it => (it.at("revision").int(), it.at("amount").opt_int()))
  for name, item in merged {
    push = model_blame.push(failure, item)
    before = @revisions.find_last_where(items => items.get(name) != item) else panic("0 is empty")
    if push <= 0 or before == @latest() or @revisions[before].has(name) { continue }
    ahead = listed.find_where(it => it.0 == before + 1) else 50
    expect listed.first_items(ahead).count(it => it.1 is some(amount) and amount >= push) == ahead
  }
}

// Whether a failed replay lists this edit, and it names this activity. The refused edit counts as
// the next revision.
fn World.names(self, reply: Reply, revision: Int, name: Text) -> Bool {
  body = json.parse(reply.body)
  if revision > @latest() {
    return body.at("in_this_edit").decode<List<Text>>().has(name)
  }

  body.at("edits").items().any(listed => {
    listed.at("revision").int() == revision
      and listed.at("activities").decode<List<Text>>().has(name)
  })
}

// Whatever has to give way before a need can be met, its author is told who put it there.
fn World.expect_no_spoiler_hidden(self, reply: Reply, merged: Items, failure: Failure) {
  if reply.json_at("has_more_edits") == "true" { return }
  for name, item in merged {
    if not model_blame.spoils_alone(failure, item, merged) { continue }
    last_harmless = @revisions.find_last_where(items => {
      not model_blame.spoils_alone(failure, items.get(name), merged)
    })

    expect @names(reply, (last_harmless else panic("0 is empty")) + 1, name)
  }
}

// If the edit would have left things elsewhere with one link as its author saw it, they're told who
// changed that link.
fn World.expect_no_link_hidden(
  edit self,
  reply: Reply,
  base: Int,
  team: Str,
  steps: [Step],
  merged: Items,
) {
  latest = @revisions[@latest()]
  for name, item in latest {
    seen = @revisions[base].get(name)?.prepares
    if seen == item.prepares or (seen is some(target) and not latest.has(target)) { continue }
    var relinked = copy latest
    relinked[name].prepares = seen
    expected = model.apply(relinked, 0, team, steps) catch _ { continue }
    if expected.all((other, it) => it.start == merged[other].start) { continue }
    expect not @edits_since(base, (revision, _) => @names(reply, revision, name)).is_empty()

    target = item.prepares else continue
    if [name, target].all(end => merged.get(end) == latest.get(end)) { @has_met_unseen_link = true }
  }
}

fn World.expect_not_misled(self, reply: Reply, base: Int, merged: Items, failure: Failure) {
  body = json.parse(reply.body)
  guilty = body.at("in_this_edit").decode<List<Text>>()
  latest = @revisions[@latest()]

  if failure.kind is :breach(_) { expect not guilty.is_empty() }

  // Taking back what's named gets rid of this failure, and nothing that's named is a bystander.
  expect not model_blame.outlasts_undoing(failure, guilty, latest, merged)
  for name in guilty {
    expect [latest, merged].any(items => model_blame.is_involved(failure, items.get(name)))
    expect not model_blame.is_red_herring(failure, name, latest, [merged])
  }

  for listed in body.at("edits").items() {
    revision = listed.at("revision").int()
    if revision > base { continue }
    for name in listed.at("activities").decode<List<Text>>() {
      sides = @revisions[revision - 1..revision + 1]
      expect sides.any(items => model_blame.is_involved(failure, items.get(name)))
      since = @revisions[revision..] + [merged]
      expect not model_blame.is_red_herring(failure, name, sides[0], since)
    }
  }

  // If an earlier plan had the mode that's needed, whoever took it away is listed, unless they did
  // that by wrong switches, and none of those has stayed in the way.
  last_met = @revisions.find_last_where(items => model_blame.would_be_met(failure, items.values()))
  if last_met is some(revision) and revision < @latest() and not body.at("has_more_edits").bool() {
    (before, since) = (@revisions[revision], @revisions[revision + 1..] + [merged])
    wrong = since[0].keys().filter(it => model_blame.switched_away(failure, it, before, since[0]))
    if wrong.is_empty() or wrong.any(it => model_blame.stays_in_the_way(failure, it, since)) {
      expect body.at("edits").items().any(listed => listed.at("revision").int() == revision + 1)
    }
  }
}

fn World.is_fine_on(self, base: Int, team: Str, steps: [Step]) -> Bool {
  alone = model.apply(@revisions[base], 0, team, steps) catch _ { return false }
  model_replay.first_failures(alone).is_empty()
}

fn World.try_edit(edit self, team: Str, base: Int, steps: [Step]) {
  reply = submit(team, steps.map(step_json), base)
  @outcomes.add(outcome(reply))
  if reply.body.contains(`"has_more_edits":true`) { @cut_short.add(outcome(reply)) }
  overwritten = @edits_since(base, (revision, name) => {
    steps.any(
      step => model.overwrites(team, step, name, @revisions[revision - 1], @revisions[revision])
    )
  })

  if not overwritten.is_empty() {
    expect refusal(reply) == "409 conflict"
    return @expect_listed(reply, overwritten)
  }

  merged = model.apply(@revisions[@latest()], @frozen_until, team, steps) catch refused {
    expect refused.answers.has("{refusal(reply)} {reply.text_at("activity")}")
    return
  }

  failures = model_replay.first_failures(merged).map(it => it.dated(@revisions[@latest()], merged))
  if not failures.is_empty() {
    expect refusal(reply) == "409 replay_failed"
    shown = failures.map(failure => failure.json(merged))
    expect shown.has(reply.json_at("failure"))
    failure = failures[shown.find(reply.json_at("failure")) else panic("it's there")]
    if failure.kind is :breach(breach) and breach.since > 0 and reply.int_at("edits.size") > 0 {
      @after_tapering.add(outcome(reply))
    }

    @expect_no_large_use_hidden(reply, merged, failure)
    @expect_no_spoiler_hidden(reply, merged, failure)
    @expect_no_link_hidden(reply, base, team, steps, merged)
    @expect_blame(reply, base, merged, failure, model.moved(@revisions[@latest()], team, steps))
    @expect_not_misled(reply, base, merged, failure)

    // If it would have been fine on its own base, an edit that its author hadn't seen is behind it.
    if @is_fine_on(base, team, steps) {
      expect json.parse(reply.body).at("edits").items().any(it => it.at("revision").int() > base)
    }

    return
  }

  expect reply.status() == 201 and reply.int_at("revision") == @latest() + 1
  shown = List.filled_by(reply.int_at("changes.size"), i => reply.text_at("changes.{i}.name"))
  expect shown == model.changed(@revisions[@latest()], merged)
  @revisions.push(merged)
  @authors.push(team)
}

// Returns the kinds of reply that came up.
fn compare(seed: u64) -> Set<Text> {
  var rng = random.new(seed), world = World {}
  busy = [rng.below(4), rng.below(4)]
  with_server(() => {
    for turn in 1..=150 {
      base = max(world.latest() - [0, 0, 1, 2, 5][rng.below(5)], 0)
      if turn % 40 == 0 {
        world.try_freeze(base, world.frozen_until + rng.below(10))
      } else {
        team = ["imaging", "power", "communications"][rng.below(3)]
        earliest = max(world.frozen_until - 1, 0).round_up(4)
        steps = List.filled_by([1, 1, 1, 1, 2, 2, 4][rng.below(7)], _ => {
          random_step(edit rng, world.revisions[base], team, earliest, busy)
        })

        world.try_edit(team, base, steps)
      }

      if turn == 100 {
        kill()
        start([])
      }

      expect served_items() == world.revisions[world.latest()]
    }
  })

  world.outcomes
}

test "the server agrees with the model" (seed: u64) {
  set_time_limit(5m)
  _ = compare(seed)
}

// A full plan is the one refusal that's left out, and plan.tests has that.
test "the model's random edits get every kind of reply" {
  set_time_limit(5m)
  var expected: List<Text> = [
    "accepted",
    "conflict",
    "name_taken",
    "no_such_activity",
    "not_yours",
    "frozen",
    "frozen_preparation",
    "out_of_range",
    "late_preparation",
    "too_low of battery",
    "too_high of battery",
    "too_low of storage",
    "too_high of storage",
  ]

  for (part, _) in model_replay.equipment {
    expected += ["unmet_requirement of {part}", "clash of {part}"]
  }

  // The rarest kinds come up in only one run of several.
  var seen = Set<Text>()
  for seed in 0..40 {
    if seed < 8 or seen.size < expected.size { seen.add_all(compare(u64(seed))) }
  }

  expect seen.keys().sorted() == expected.sorted()
}

fn level_job(duration: Int, battery: Int, storage: Int) -> Job {
  rates: Map<Text, Int> = Map.of_pairs([("battery", battery), ("storage", storage)])
  Job { duration, needs: Map(), on_start: Map(), on_end: Map(), rates }
}

// Most are tiny, so that there are ties, and hundreds of them fit within the limits.
fn random_rate(edit rng: Rng) -> Int {
  [0, 1, 1, 1, 2, 9, 150][rng.below(7)] * [1, -1][rng.below(2)]
}

fn random_level_step(edit rng: Rng, seen: Items, team: Str) -> Step {
  name = "{team}-{rng.below(60)}"
  start = 4 + rng.below(12)
  job = level_job(1 + rng.below(4), random_rate(edit rng), random_rate(edit rng))
  if not seen.has(name) { return :add(name, start, job) }
  match rng.below(3) {
    0 => :move(name, start)
    1 => :revise(name, job)
    else => :remove(name)
  }
}

// Builds a history with more edits behind each level than a refusal can list, and passes every
// limit along the way. Returns the kinds of reply that left an edit out.
fn compare_long_history(seed: u64) -> Set<Text> {
  var rng = random.new(seed), world = World {}
  with_server(() => {
    world.try_edit("imaging", 0, [:add("half-full", 0, level_job(4, 0, 8000))])
    for turn in 1..=180 {
      team = ["imaging", "power", "communications"][rng.below(3)]
      seen = world.revisions[world.latest()]
      steps = List.filled_by(1 + rng.below(3), _ => random_level_step(edit rng, seen, team))
      world.try_edit(team, world.latest(), steps)
      if turn % 60 != 0 { continue }
      for (battery, storage) in [(-10_000, 0), (10_000, 0), (0, -2000), (0, 2000)] {
        (name, job) = ("{team}-{rng.below(60)}", level_job(40, battery, storage))
        step: Step = if seen.has(name) { :revise(name, job) } else { :add(name, 4, job) }
        world.try_edit(team, world.latest() - rng.below(30), [step])
      }
    }
  })

  world.cut_short
}

test "the server agrees with the model on a long history" (seed: u64) {
  set_time_limit(5m)
  _ = compare_long_history(seed)
}

test "the model's long histories have more edits behind each limit than are listed" {
  set_time_limit(5m)
  expect compare_long_history(0).keys().sorted()
    == ["too_high of battery", "too_high of storage", "too_low of battery", "too_low of storage"]
}

// The rates are large, so that each level keeps going from one of its limits to the other.
fn random_tapering_step(edit rng: Rng, seen: Items, team: Str, resource: Str) -> Step {
  name = "{team}-{rng.below(6)}"
  start = 3 * rng.below(30)
  tapers = rng.below(3) > 0
  (duration, rate) = (3 * (1 + rng.below(12)), [10_000, 7000, 2500, -7000, -10_000][rng.below(5)])
  (battery, storage) = if resource == "battery" { (rate, 0) } else { (0, -rate / 5) }
  job = Job { ..level_job(duration, battery, storage), tapers }
  if not seen.has(name) { return :add(name, start, job) }
  match rng.below(6) {
    0 | 1 => :move(name, start)
    2 => :revise(name, job)
    3 => :revise(name, Job { ..seen[name].job, tapers: not seen[name].job.tapers })
    4 => :delay(name, 1 + rng.below(12))
    else => :remove(name)
  }
}

// Returns the kinds of refusal that listed an edit, and had a `since` after 0.
fn compare_tapering(seed: u64, resource: Str) -> Set<Text> {
  var rng = random.new(seed), world = World {}
  with_server(() => {
    for _ in 0..100 {
      team = ["imaging", "power", "communications"][rng.below(3)]
      base = max(world.latest() - [0, 0, 1, 3][rng.below(4)], 0)
      steps = List.filled_by(1 + rng.below(3), _ => {
        random_tapering_step(edit rng, world.revisions[base], team, resource)
      })

      world.try_edit(team, base, steps)
      at = rng.below(130)
      status = client(team).get("/status?at={at}")
      tally = model_replay.tally(world.revisions[world.latest()].values(), resource, at)
      expect status.int_at("{resource}.level") == tally.level
      expect status.int_at("{resource}.unused") == tally.unused
    }
  })

  world.after_tapering
}

test "the server agrees with the model on plans that keep tapering" (seed: u64) {
  set_time_limit(5m)
  for resource in ["battery", "storage"] { _ = compare_tapering(seed, resource) }
}

test "the model's tapering plans pass each limit after something was held back" {
  set_time_limit(5m)
  resource = each("battery", "storage")
  var seen = Set<Text>()
  for seed in 0..4 { seen.add_all(compare_tapering(u64(seed), resource)) }
  expect seen.keys().sorted() == ["too_high of {resource}", "too_low of {resource}"]
}

// One team's photos and passes take turns, so most changes of order send down too much. Its edits
// delay them and put one back, without having seen the latest links or a harmless revision.
// Returns whether such a link carried something back in an edit that failed.
fn compare_putting_back(seed: u64) -> Bool {
  var rng = random.new(seed), world = World {}
  used = names[..4]
  with_server(() => {
    for _ in 0..20 {
      world.try_edit(
        "imaging",
        world.latest(),
        List.filled_by(used.size, i => {
          Step.add(used[i], 4 * i, level_job(1, 0, if i % 2 == 0 { 100 } else { -100 }))
        }),
      )

      for _ in 0..3 {
        at = rng.below(used.size - 1)
        target = used[at + 1 + rng.below(used.size - 1 - at)]
        step: Step = if rng.below(4) == 0 { :unlink(used[at]) } else { :link(used[at], target) }
        world.try_edit("imaging", world.latest(), [step])
      }

      base = world.latest() - 2 - rng.below(2)
      if rng.below(2) == 0 {
        revised = used[rng.below(used.size)]
        var job = world.revisions[base][revised].job
        job.rates["battery"] = -1
        world.try_edit("imaging", world.latest(), [:revise(revised, job)])
      }

      (first, kept) = (used[rng.below(2)], used[rng.below(used.size)])
      put_back = Step.move(kept, world.revisions[base][kept].start)
      world.try_edit("imaging", base, [:delay(first, 1 + rng.below(12)), put_back])
      world.try_edit("imaging", world.latest(), used.map(name => Step.remove(name)))
    }
  })

  world.has_met_unseen_link
}

test "the server agrees with the model on delays that put an activity back" (seed: u64) {
  set_time_limit(5m)
  _ = compare_putting_back(seed)
}

test "the model's delays that put an activity back are spoiled by unseen links" {
  set_time_limit(5m)
  expect List.filled_by(8, seed => u64(seed)).any(seed => compare_putting_back(seed))
}

fn random_mode(edit rng: Rng, equipment: Int) -> Modes {
  (part, choices) = model_replay.equipment[equipment]
  Map.of_pairs([(part, choices[rng.below(choices.size)])])
}

// Few of these need anything, so most are accepted, and the switches pile up and get moved about.
fn random_switching_step(edit rng: Rng, seen: Items, team: Str, equipment: Int) -> Step {
  name = "{team}-{rng.below(4)}"
  var job = level_job(1 + rng.below(4), 0, 0)
  if rng.below(2) == 0 { job.on_start = random_mode(edit rng, equipment) }
  if rng.below(2) == 0 { job.on_end = random_mode(edit rng, equipment) }
  if rng.below(6) == 0 { job.needs = random_mode(edit rng, equipment) }
  item = seen.get(name) else return :add(name, rng.below(30), job)
  match rng.below(6) {
    0 => :move(name, rng.below(30))
    1 => :move(name, item.start + 1)
    2 => :delay(name, 1)
    3 => :revise(name, job)
    4 => :link(name, random_name(edit rng, seen.filter((_, it) => it.start >= item.end()).keys()))
    else => :remove(name)
  }
}

test "the server agrees with the model on plans that keep switching one thing" (seed: u64) {
  set_time_limit(5m)
  var rng = random.new(seed), world = World {}
  equipment = each(0, 3)  // the heater, and the pointing
  with_server(() => {
    for turn in 0..150 {
      team = ["imaging", "power", "communications"][rng.below(3)]
      base = max(world.latest() - [0, 0, 1, 3][rng.below(4)], 0)
      var steps = List.filled_by(1 + rng.below(2), _ => {
        random_switching_step(edit rng, world.revisions[base], team, equipment)
      })

      if turn % 2 == 1 {
        job = Job { ..level_job(3, 0, 0), needs: random_mode(edit rng, equipment) }
        steps.push(:add("probe", rng.below(35), job))
      }

      world.try_edit(team, base, steps)
      if world.revisions[world.latest()].has("probe") {
        world.try_edit(team, world.latest(), [:remove("probe")])
      }
    }
  })
}
