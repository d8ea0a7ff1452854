// Compares the server with the model on every operation, on freezes and on the whole satellite.
import random { Rng }
import server/scenarios { kill, start }
import ../helpers { with_server }
import ../model { Items, Job, Modes, Step }
import ../model_replay
import ./choices { names, random_base, random_name, random_proposal }
import ./compare { try_edit, try_freeze }
import ./wire
import ./world { World }

with scenarios

// Each run mostly uses two pieces of equipment, so that its activities keep colliding.
fn random_modes(edit rng: Rng, busy: [Int]) -> Modes {
  var modes = Map<Text, Text>()
  for index, (part, choices) in model_replay.equipment {
    if rng.below(40) < if busy.has(index) { 12 } else { 1 } {
      modes[part] = choices[rng.below(choices.size)]
    }
  }

  modes
}

fn random_job(edit rng: Rng, busy: [Int]) -> Job {
  Job {
    duration: 4 * (1 + rng.below(3)),
    needs: random_modes(edit rng, busy),
    on_start: random_modes(edit rng, busy),
    on_end: random_modes(edit rng, busy),
    rates: Map.of_pairs([
      ("battery", [0, 0, 7000, -10_000][rng.below(4)]),
      ("storage", [0, 0, 0, 0, 2000, 4000, -1000][rng.below(7)]),
    ]),
    tapers: rng.below(3) == 0,
  }
}

fn random_step(edit rng: Rng, seen: Items, team: Str, earliest: Int, busy: [Int]) -> Step {
  own = seen.filter((_, item) => item.team == team and item.start >= earliest).keys()
  name = random_name(edit rng, own)
  start = earliest + 4 * rng.below(10)
  match rng.below(if own.is_empty() { 4 } else { 19 }) {
    0..=3 => {
      unused = names.filter(each => not seen.has(each))
      :add(random_name(edit rng, unused), start, random_job(edit rng, busy))
    }
    4..=7 => :move(name, start)
    8..=10 => :revise(name, random_job(edit rng, busy))
    11 | 12 => :remove(name)
    13..=15 => {
      later = seen.filter((_, item) => item.start >= (seen.get(name)?.end() else 0)).keys()
      :link(name, random_name(edit rng, later))
    }
    16 | 17 => :delay(name, 4 * (1 + rng.below(3)))
    else => :unlink(random_name(edit rng, seen.filter((_, it) => it.prepares is not none).keys()))
  }
}

// Returns the kinds of reply that came up.
fn compare_mixed(seed: u64) -> Set<Text> {
  var rng = random.new(seed), world = World {}, kinds = Set<Text>()
  busy = [rng.below(4), rng.below(4)]
  (lags, sizes) = ([0, 0, 1, 2, 5], [1, 1, 1, 1, 2, 2, 4])
  with_server(() => {
    for turn in 1..=150 {
      if turn % 40 == 0 {
        try_freeze(
          edit world,
          random_base(edit rng, world, lags),
          world.frozen_until + rng.below(10),
        )
      } else {
        earliest = max(world.frozen_until - 1, 0).round_up(4)
        proposal = random_proposal(edit rng, world, lags, sizes, (dice, seen, team) => {
          random_step(edit dice, seen, team, earliest, busy)
        })

        kinds.add(try_edit(edit world, proposal).kind())
      }

      if turn == 100 {
        kill()
        start([])
      }

      expect wire.served_items() == world.plan()
    }
  })

  kinds
}

test "the server agrees with the model" (seed: u64) {
  set_time_limit(5m)
  _ = compare_mixed(seed)
}

// A full plan is the one refusal that's left out, and plan.tests has that.
test "the model's random edits get every kind of reply" {
  set_time_limit(5m)
  var expected: List<Text> = [
    "accepted",
    "conflict",
    "name_taken",
    "no_such_activity",
    "not_yours",
    "frozen",
    "frozen_preparation",
    "out_of_range",
    "late_preparation",
    "too_low of battery",
    "too_high of battery",
    "too_low of storage",
    "too_high of storage",
  ]

  for (part, _) in model_replay.equipment {
    expected += ["unmet_requirement of {part}", "clash of {part}"]
  }

  // The rarest kinds come up in only one run of several.
  var seen = Set<Text>()
  for seed in 0..40 {
    if seed < 8 or seen.size < expected.size { seen.add_all(compare_mixed(u64(seed))) }
  }

  expect seen.keys().sorted() == expected.sorted()
}
