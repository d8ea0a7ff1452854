// Compares the server with the model on plans that keep switching one piece of equipment.
import random { Rng }
import server/scenarios
import ../helpers { with_server }
import ../model { Items, Job, Modes, Step }
import ../model_replay
import ./choices { idle_job, random_name, random_proposal }
import ./compare { try_edit, try_on_latest }
import ./world { World }

with scenarios

fn random_mode(edit rng: Rng, equipment: Int) -> Modes {
  (part, choices) = model_replay.equipment[equipment]
  Map.of_pairs([(part, choices[rng.below(choices.size)])])
}

// Few of these need anything, so most are accepted, and the switches pile up and get moved about.
fn random_switching_step(edit rng: Rng, seen: Items, team: Str, equipment: Int) -> Step {
  name = "{team}-{rng.below(4)}"
  var job = idle_job(1 + rng.below(4))
  if rng.below(2) == 0 { job.on_start = random_mode(edit rng, equipment) }
  if rng.below(2) == 0 { job.on_end = random_mode(edit rng, equipment) }
  if rng.below(6) == 0 { job.needs = random_mode(edit rng, equipment) }
  item = seen.get(name) else return :add(name, rng.below(30), job)
  match rng.below(6) {
    0 => :move(name, rng.below(30))
    1 => :move(name, item.start + 1)
    2 => :delay(name, 1)
    3 => :revise(name, job)
    4 => :link(name, random_name(edit rng, seen.filter((_, it) => it.start >= item.end()).keys()))
    else => :remove(name)
  }
}

test "the server agrees with the model on plans that keep switching one thing" (seed: u64) {
  set_time_limit(5m)
  var rng = random.new(seed), world = World {}
  equipment = each(0, 3)  // the heater, and the pointing
  (lags, sizes) = ([0, 0, 1, 3], [1, 2])
  with_server(() => {
    for turn in 0..150 {
      var proposal = random_proposal(edit rng, world, lags, sizes, (dice, seen, team) => {
        random_switching_step(edit dice, seen, team, equipment)
      })

      if turn % 2 == 1 {
        job = Job { ..idle_job(3), needs: random_mode(edit rng, equipment) }
        proposal.steps.push(:add("probe", rng.below(35), job))
      }

      _ = try_edit(edit world, proposal)
      if world.plan().has("probe") { try_on_latest(edit world, proposal.team, [:remove("probe")]) }
    }
  })
}
