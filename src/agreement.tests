// Sends random edits and freezes to both the server and the model, and compares them after each.
import json
import random { Rng }
import server/scenarios { Reply, kill, start }
import ./helpers { client, edits_behind, freeze, refusal, submit, with_server }
import ./model { Item, Items, Job, Modes, Step }
import ./model_replay

with scenarios

// Each run mostly uses two pieces of equipment, so that its activities keep colliding.
fn random_modes(edit rng: Rng, busy: [Int]) -> Modes {
  var modes = Map<Text, Text>()
  for index, (part, choices) in model_replay.equipment {
    if rng.below(40) < if busy.has(index) { 12 } else { 1 } {
      modes[part] = choices[rng.below(choices.size)]
    }
  }

  modes
}

fn random_job(edit rng: Rng, busy: [Int]) -> Job {
  Job {
    duration: 4 * (1 + rng.below(3)),
    needs: random_modes(edit rng, busy),
    on_start: random_modes(edit rng, busy),
    on_end: random_modes(edit rng, busy),
    rates: Map.of_pairs([
      ("battery", [0, 0, 7000, -10_000][rng.below(4)]),
      ("storage", [0, 0, 0, 0, 2000, 4000, -1000][rng.below(7)]),
    ]),
  }
}

// Most steps name one of the team's own activities, so that most get as far as the replay.
fn random_step(edit rng: Rng, seen: Items, team: Str, earliest: Int, busy: [Int]) -> Step {
  names = ["a", "b", "c", "d", "e", "f", "g", "h", "i"]
  (any_name, target) = (names[rng.below(9)], names[rng.below(9)])
  own = seen.filter((_, item) => item.team == team and item.start >= earliest).keys()
  name = if own.is_empty() or rng.below(8) == 0 { any_name } else { own[rng.below(own.size)] }
  start = earliest + 4 * rng.below(10)
  match rng.below(14) {
    0..=3 => :add(any_name, start, random_job(edit rng, busy))
    4..=6 => :move(name, start)
    7 | 8 => :revise(name, random_job(edit rng, busy))
    9 => :remove(name)
    10..=12 => :link(name, target)
    else => :unlink(target)
  }
}

fn fields(job: Job) -> Text {
  modes = [("requires", job.needs), ("on_start", job.on_start), ("on_end", job.on_end)]
  named = modes.map(((field, chosen)) => "\"{field}\":{json.encode(chosen)}")
  (named + job.rates.map((resource, rate) => "\"{resource}_rate\":{rate}")).join(",")
}

fn step_json(step: Step) -> Text {
  match step {
    :add(name, start, job) => helpers.add(name, start, job.duration, fields(job))
    :move(name, start) => helpers.move(name, start)
    :revise(name, job) => helpers.revise(name, job.duration, fields(job))
    :remove(name) => helpers.remove(name)
    :link(name, target) => helpers.link(name, target)
    :unlink(name) => helpers.unlink(name)
  }
}

fn served_items() -> Items {
  var items = Map<Text, Item>()
  shown = json.parse(client("power").get("/plan").body)
  for it in shown.at("activities").items() {
    job = Job {
      duration: it.at("duration").int(),
      needs: it.at("requires").decode<Modes>(),
      on_start: it.at("on_start").decode<Modes>(),
      on_end: it.at("on_end").decode<Modes>(),
      rates: Map.of(["battery", "storage"], each => (Text(each), it.at("{each}_rate").int())),
    }

    (team, prepares) = (it.at("team").text(), it.at("prepares").opt_text())
    items[it.at("name").text()] = Item { team, start: it.at("start").int(), job, prepares }
  }

  items
}

// `authors` has the team that made each revision.
type World { revisions: List<Items> = [Map()], authors: List<Text> = [""], frozen_until: Int = 0 }

fn World.latest(self) -> Int { @revisions.size - 1 }

// The edits since `base` in which `picks` picks a changed activity, as `edits_behind` shows them.
fn World.edits_since(self, base: Int, picks: fn(Int, Text) -> Bool) -> List<Text> {
  var listed = List<Text>()
  for revision in reverse base + 1..@revisions.size {
    changed = model.changed(@revisions[revision - 1], @revisions[revision])
    names = changed.filter(name => picks(revision, name))
    if not names.is_empty() {
      listed.push("{revision} {@authors[revision]}: {names.join(" ")}")
    }
  }

  listed
}

fn expect_listed(reply: Reply, edits: [Text]) {
  expect edits_behind(reply) == edits.first_items(50).join(", ")
  expect reply.json_at("has_more_edits") == "{edits.size > 50}"
}

fn World.try_freeze(edit self, base: Int, until: Int) {
  reply = freeze(until, base)
  unsent = @edits_since(base, (revision, name) => {
    model.sent(@revisions[revision - 1], until).get(name)
      != model.sent(@revisions[revision], until).get(name)
  })

  if unsent.is_empty() {
    expect reply.status() == 200
    @frozen_until = until
  } else {
    expect refusal(reply) == "409 conflict"
    expect_listed(reply, unsent)
  }
}

fn World.try_edit(edit self, team: Str, base: Int, steps: [Step]) {
  reply = submit(team, steps.map(step_json), base)
  overwritten = @edits_since(base, (revision, name) => {
    steps.any(step => model.overwrites(step, name, @revisions[revision - 1], @revisions[revision]))
  })

  if not overwritten.is_empty() {
    expect refusal(reply) == "409 conflict"
    return expect_listed(reply, overwritten)
  }

  merged = model.apply(@revisions[@latest()], @frozen_until, team, steps) catch refused {
    expect refused.answers.has("{refusal(reply)} {reply.text_at("activity")}")
    return
  }

  failures = model_replay.first_failures(merged)
  if not failures.is_empty() {
    expect refusal(reply) == "409 replay_failed"
    expect failures.map(failure => failure.json(merged)).has(reply.json_at("failure"))

    // The accepted plan is sound, so this edit has a part in the failure. If it would have been
    // fine on its own base, so does an edit that its author hadn't seen.
    expect reply.int_at("in_this_edit.size") > 0
    alone = model.apply(@revisions[base], 0, team, steps) catch _ { return }
    if model_replay.first_failures(alone).is_empty() {
      expect reply.int_at("edits.0.revision") > base
    }

    return
  }

  expect reply.status() == 201 and reply.int_at("revision") == @latest() + 1
  shown = List.filled_by(reply.int_at("changes.size"), i => reply.text_at("changes.{i}.name"))
  expect shown == model.changed(@revisions[@latest()], merged)
  @revisions.push(merged)
  @authors.push(team)
}

test "the server agrees with the model" (seed: u64) {
  set_time_limit(5m)
  with_server(() => {
    var rng = random.new(seed), world = World {}
    busy = [rng.below(4), rng.below(4)]
    for turn in 1..=150 {
      base = max(world.latest() - [0, 1, 2, 5][rng.below(4)], 0)
      if turn % 40 == 0 {
        world.try_freeze(base, world.frozen_until + rng.below(10))
      } else {
        team = ["imaging", "power", "communications"][rng.below(3)]
        earliest = max(world.frozen_until - 1, 0).round_up(4)
        steps = List.filled_by(1 + rng.below(5) / 3, _ => {
          random_step(edit rng, world.revisions[base], team, earliest, busy)
        })

        world.try_edit(team, base, steps)
      }

      if turn == 100 {
        kill()
        start([])
      }

      expect served_items() == world.revisions[world.latest()]
    }
  })
}
