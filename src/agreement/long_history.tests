// Compares the server with the model when more edits are behind a level than a refusal can list.
import random { Rng }
import server/scenarios
import ../helpers { with_server }
import ../model { Items, Step }
import ./choices { level_job, random_proposal }
import ./compare { try_edit, try_on_latest }
import ./world { Proposal, World }

with scenarios

// Most are tiny, so that there are ties, and hundreds of them fit within the limits.
fn random_rate(edit rng: Rng) -> Int {
  [0, 1, 1, 1, 2, 9, 150][rng.below(7)] * [1, -1][rng.below(2)]
}

fn random_level_step(edit rng: Rng, seen: Items, team: Str) -> Step {
  name = "{team}-{rng.below(60)}"
  start = 4 + rng.below(12)
  job = level_job(1 + rng.below(4), random_rate(edit rng), random_rate(edit rng))
  if not seen.has(name) { return :add(name, start, job) }
  match rng.below(3) {
    0 => :move(name, start)
    1 => :revise(name, job)
    else => :remove(name)
  }
}

// Builds a history with more edits behind each level than a refusal can list, and passes every
// limit along the way. Returns the kinds of reply that left an edit out.
fn compare_long_history(seed: u64) -> Set<Text> {
  var rng = random.new(seed), world = World {}, cut_short = Set<Text>()
  with_server(() => {
    try_on_latest(edit world, "imaging", [:add("half-full", 0, level_job(4, 0, 8000))])
    for turn in 1..=180 {
      proposal = random_proposal(edit rng, world, lags: [0], sizes: [1, 2, 3], random_level_step)
      _ = try_edit(edit world, proposal)
      if turn % 60 != 0 { continue }
      (team, seen) = (proposal.team, world.revisions[proposal.base])
      for (battery, storage) in [(-10_000, 0), (10_000, 0), (0, -2000), (0, 2000)] {
        (name, job) = ("{team}-{rng.below(60)}", level_job(40, battery, storage))
        step: Step = if seen.has(name) { :revise(name, job) } else { :add(name, 4, job) }
        base = world.latest() - rng.below(30)
        answer = try_edit(edit world, Proposal { team, base, steps: [step] })
        if answer is :failed(reply) and reply.listing.has_more_edits {
          cut_short.add(answer.kind())
        }
      }
    }
  })

  cut_short
}

test "the server agrees with the model on a long history" (seed: u64) {
  set_time_limit(5m)
  _ = compare_long_history(seed)
}

test "the model's long histories have more edits behind each limit than are listed" {
  set_time_limit(5m)
  expect compare_long_history(0).keys().sorted()
    == ["too_high of battery", "too_high of storage", "too_low of battery", "too_low of storage"]
}
