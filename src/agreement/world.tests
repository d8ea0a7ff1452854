// The model's history, and the answers that it expects of the server. It sends nothing.
import ../model { Items, Refused, Step }
import ../model_blame { Cause }
import ../model_replay { Failure }
import ../replies { Listed, Listing }

// An edit, as a team sends it.
pub data Proposal { team: Text, base: Int, steps: List<Step> }

// A plan may fail in several ways at once, and the server may give any of them.
pub type Verdict =
  | conflict(Listing)
  | refused(Refused)
  | failed(merged: Items, failures: List<Failure>)
  | accepted(merged: Items)

pub data World {
  revisions: List<Items> = [Map()],
  authors: List<Text> = [""],  // the team that made each revision
  frozen_until: Int = 0,
}

pub fn World.latest(self) -> Int { @revisions.size - 1 }
pub fn World.plan(self) -> read Items { @revisions[@latest()] }

pub fn World.accept(edit self, team: Str, merged: Items) {
  @revisions.push(merged)
  @authors.push(team)
}

// The edits since `base` in which `picks` picks a changed activity, newest first.
pub fn World.edits_since(self, base: Int, picks: fn(Int, Text) -> Bool) -> List<Cause> {
  var causes = List<Cause>()
  for revision in reverse base + 1..@revisions.size {
    changed = model.changed(@revisions[revision - 1], @revisions[revision])
    picked = changed.filter(name => picks(revision, name))
    if not picked.is_empty() { causes.push(Cause { revision, names: picked }) }
  }

  causes
}

fn World.listing(self, causes: [Cause]) -> Listing {
  edits = model_blame.listed(causes).map(cause => {
    Cause { revision, names, amount } = cause
    Listed { revision, team: @authors[revision], amount, activities: names }
  })

  Listing { edits, has_more_edits: edits.size < causes.size }
}

pub fn World.judge(self, proposal: Proposal) -> Verdict {
  Proposal { team, base, steps } = proposal
  overwritten = @edits_since(base, (revision, name) => {
    (was, now) = (@revisions[revision - 1], @revisions[revision])
    steps.any(step => model.overwrites(team, step, name, was, now))
  })

  if not overwritten.is_empty() { return :conflict(@listing(overwritten)) }

  merged = model.apply(@plan(), @frozen_until, team, steps) catch refused {
    return :refused(refused)
  }

  failures = model_replay.first_failures(merged).map(it => it.dated(@plan(), merged))
  if failures.is_empty() { :accepted(merged) } else { :failed(merged, failures) }
}

// The edits that a freeze conflicts with, or none if it goes through.
pub fn World.judge_freeze(self, base: Int, until: Int) -> Listing? {
  (aboard, planned) = (model.sent(@revisions[base], until), model.sent(@plan(), until))
  if aboard == planned { return none }
  unsent = @edits_since(base, (revision, name) => {
    aboard.get(name) != planned.get(name)
      and model.sent(@revisions[revision - 1], until).get(name)
        != model.sent(@revisions[revision], until).get(name)
  })

  @listing(unsent)
}

// What's behind a failure: the proposal's own activities, and the accepted edits.
pub fn World.blame(
  self,
  proposal: Proposal,
  merged: Items,
  failure: Failure,
) -> (List<Text>, Listing) {
  Proposal { team, base, steps } = proposal
  plans = @revisions + [merged]
  ours = model.changed(@plan(), merged)
  guilty = ours.filter(name => model_blame.is_behind(failure, name, @plan(), [merged]))

  moved = model.moved(@plan(), team, steps)
  is_tapered = model_blame.is_overdone_with_tapering(failure, plans)
  var behind = @edits_since(0, (revision, name) => {
    model_blame.is_behind(failure, name, plans[revision - 1], plans[revision..])
      or model_blame.took_mode(failure, name, plans[revision - 1], plans[revision..])
      or (revision > base
        and model_blame.touches_ours(name, plans[revision - 1], plans[revision], ours, moved))
      or (revision > base
        and is_tapered
        and model_blame.changed_early_rate(failure, name, plans[revision - 1], plans[revision]))
  })

  for edit cause in behind {
    cause.amount = model_blame.amount(failure, plans[cause.revision - 1], plans[cause.revision..])
  }

  (guilty, @listing(behind))
}

pub fn World.is_fine_on_its_base(self, proposal: Proposal) -> Bool {
  Proposal { team, base, steps } = proposal
  alone = model.apply(@revisions[base], 0, team, steps) catch _ { return false }
  model_replay.first_failures(alone).is_empty()
}

// The activities whose link has changed since the proposal's base, where that one link, as its
// author saw it, would have left things elsewhere than they are in `merged`.
pub fn World.decisive_links(self, proposal: Proposal, merged: Items) -> List<Text> {
  Proposal { team, base, steps } = proposal
  latest = @plan()
  decisive = latest.filter((name, item) => {
    seen = @revisions[base].get(name)?.prepares
    if seen == item.prepares or (seen is some(target) and not latest.has(target)) { return false }
    var relinked = copy latest
    relinked[name].prepares = seen
    expected = model.apply(relinked, 0, team, steps) catch _ { return false }
    expected.any((other, it) => it.start != merged[other].start)
  })

  decisive.keys()
}
