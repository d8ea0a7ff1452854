// What the workloads share as they make up edits.
import random { Rng }
import ../model { Items, Job, Step }
import ./world { Proposal, World }

// A job that needs nothing, switches nothing and uses neither level.
pub fn idle_job(duration: Int) -> Job { level_job(duration, battery: 0, storage: 0) }

pub fn level_job(duration: Int, battery: Int, storage: Int) -> Job {
  rates: Map<Text, Int> = Map.of_pairs([("battery", battery), ("storage", storage)])
  Job { duration, needs: Map(), on_start: Map(), on_end: Map(), rates }
}

pub const names: List<Text> = ["a", "b", "c", "d", "e", "f", "g", "h", "i", "j", "k", "l"]

// It's usually one of the likely names, so that most steps get as far as the replay.
pub fn random_name(edit rng: Rng, likely: [Text]) -> Text {
  if likely.is_empty() or rng.below(12) == 0 {
    names[rng.below(names.size)]
  } else {
    likely[rng.below(likely.size)]
  }
}

// Its author has missed a number of edits that's one of `lags`.
pub fn random_base(edit rng: Rng, world: World, lags: [Int]) -> Int {
  max(world.latest() - lags[rng.below(lags.size)], 0)
}

// Any team's edit, with a number of steps that's one of `sizes`. `random_step` is given the plan at
// the edit's base, and the team.
pub fn random_proposal(
  edit rng: Rng,
  world: World,
  lags: [Int],
  sizes: [Int],
  random_step: fn(edit Rng, Items, Str) -> Step,
) -> Proposal {
  team = ["imaging", "power", "communications"][rng.below(3)]
  base = random_base(edit rng, world, lags)
  size = sizes[rng.below(sizes.size)]
  steps = List.filled_by(size, _ => random_step(edit rng, world.revisions[base], team))
  Proposal { team, base, steps }
}
