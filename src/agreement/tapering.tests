// Compares the server with the model on plans that keep tapering, and compares the status too.
import random { Rng }
import server/scenarios
import ../helpers { client, with_server }
import ../model { Items, Job, Step }
import ../model_replay
import ./choices { level_job, random_proposal }
import ./compare { try_edit }
import ./world { World }

with scenarios

// The rates are large, so that each level keeps going from one of its limits to the other.
fn random_tapering_step(edit rng: Rng, seen: Items, team: Str, resource: Str) -> Step {
  name = "{team}-{rng.below(6)}"
  start = 3 * rng.below(30)
  tapers = rng.below(3) > 0
  (duration, rate) = (3 * (1 + rng.below(12)), [10_000, 7000, 2500, -7000, -10_000][rng.below(5)])
  (battery, storage) = if resource == "battery" { (rate, 0) } else { (0, -rate / 5) }
  job = Job { ..level_job(duration, battery, storage), tapers }
  if not seen.has(name) { return :add(name, start, job) }
  match rng.below(6) {
    0 | 1 => :move(name, start)
    2 => :revise(name, job)
    3 => :revise(name, Job { ..seen[name].job, tapers: not seen[name].job.tapers })
    4 => :delay(name, 1 + rng.below(12))
    else => :remove(name)
  }
}

// Returns the kinds of refusal that listed an edit, and had a `since` after 0.
fn compare_tapering(seed: u64, resource: Str) -> Set<Text> {
  var rng = random.new(seed), world = World {}, after_tapering = Set<Text>()
  (lags, sizes) = ([0, 0, 1, 3], [1, 2, 3])
  with_server(() => {
    for _ in 0..100 {
      proposal = random_proposal(edit rng, world, lags, sizes, (dice, seen, team) => {
        random_tapering_step(edit dice, seen, team, resource)
      })

      answer = try_edit(edit world, proposal)
      if answer is :failed(reply) and reply.since != 0 and not reply.listing.edits.is_empty() {
        after_tapering.add(answer.kind())
      }

      at = rng.below(130)
      status = client(proposal.team).get("/status?at={at}")
      tally = model_replay.tally(world.plan().values(), resource, at)
      expect status.int_at("{resource}.level") == tally.level
      expect status.int_at("{resource}.unused") == tally.unused
    }
  })

  after_tapering
}

test "the server agrees with the model on plans that keep tapering" (seed: u64) {
  set_time_limit(5m)
  for resource in ["battery", "storage"] { _ = compare_tapering(seed, resource) }
}

test "the model's tapering plans pass each limit after something was held back" {
  set_time_limit(5m)
  resource = each("battery", "storage")
  var seen = Set<Text>()
  for seed in 0..4 { seen.add_all(compare_tapering(u64(seed), resource)) }
  expect seen.keys().sorted() == ["too_high of {resource}", "too_low of {resource}"]
}
