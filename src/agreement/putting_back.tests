// Compares the server with the model on delays that an unseen link may spoil.
import random
import server/scenarios
import ../helpers { with_server }
import ../model { Step }
import ./choices { level_job, names }
import ./compare { try_edit, try_on_latest }
import ./world { Proposal, World }

with scenarios

// Whether the edit fails, and an unseen link made a difference though neither of its ends changes.
fn fails_by_carrying_back(world: World, proposal: Proposal) -> Bool {
  :failed(merged, _) = world.judge(proposal) else return false
  latest = world.plan()
  world.decisive_links(proposal, merged).any(name => {
    latest[name].prepares is some(target)
      and [name, target].all(end => merged.get(end) == latest.get(end))
  })
}

// One team's photos and passes take turns, so most changes of order send down too much. Its edits
// delay them and put one back, without having seen the latest links or a harmless revision.
// Returns whether such a link carried something back in an edit that failed.
fn compare_putting_back(seed: u64) -> Bool {
  var rng = random.new(seed), world = World {}, has_met_unseen_link = false
  used = names[..4]
  adds = List.filled_by(used.size, i => {
    Step.add(used[i], 4 * i, level_job(1, 0, if i % 2 == 0 { 100 } else { -100 }))
  })

  with_server(() => {
    for _ in 0..20 {
      try_on_latest(edit world, "imaging", adds)
      for _ in 0..3 {
        at = rng.below(used.size - 1)
        target = used[at + 1 + rng.below(used.size - 1 - at)]
        step: Step = if rng.below(4) == 0 { :unlink(used[at]) } else { :link(used[at], target) }
        try_on_latest(edit world, "imaging", [step])
      }

      base = world.latest() - 2 - rng.below(2)
      if rng.below(2) == 0 {
        revised = used[rng.below(used.size)]
        var job = world.revisions[base][revised].job
        job.rates["battery"] = -1
        try_on_latest(edit world, "imaging", [:revise(revised, job)])
      }

      (first, kept) = (used[rng.below(2)], used[rng.below(used.size)])
      put_back = Step.move(kept, world.revisions[base][kept].start)
      steps: List<Step> = [:delay(first, 1 + rng.below(12)), put_back]
      proposal = Proposal { team: "imaging", base, steps }
      if fails_by_carrying_back(world, proposal) { has_met_unseen_link = true }
      _ = try_edit(edit world, proposal)
      try_on_latest(edit world, "imaging", used.map(name => Step.remove(name)))
    }
  })

  has_met_unseen_link
}

test "the server agrees with the model on delays that put an activity back" (seed: u64) {
  set_time_limit(5m)
  _ = compare_putting_back(seed)
}

test "the model's delays that put an activity back are spoiled by unseen links" {
  set_time_limit(5m)
  expect List.filled_by(8, seed => u64(seed)).any(seed => compare_putting_back(seed))
}
