// The model's account of the edits behind a failure, from NOTES.md. It compares whole plans, where
// the server follows a history of changes.
import ./model { Item, Items }
import ./model_replay { Failure, When }

// Whether an edit is behind the failure by what it did to one activity. `before` is the plan that
// it was made to, and `since` has the plan that it left, and each later one up to the refused one.
pub fn is_behind(failure: Failure, name: Text, before: Items, since: [Items]) -> Bool {
  was = before.get(name)
  later = since.map(items => items.get(name))
  if failure.kind is :breach(_) {
    return later.all(now => push(failure, now) > push(failure, was))
  }

  added_need = not needs(failure, was) and later.all(now => needs(failure, now))
  added_switch = switched_to(failure, later[0]).any(mode => {
    not switched_to(failure, was).has(mode)
      and later.all(now => switched_to(failure, now).has(mode))
  })

  took_help = would_help(failure, was) and not later.any(now => would_help(failure, now))
  refused = since[since.size - 1]
  put_in_the_way =
    stays_in_the_way(failure, name, since) and not is_in_the_way(failure, name, before, refused)
  added_need or added_switch or took_help or put_in_the_way
}

// Whether an activity, as it is in `items`, is in the way of the refused plan's unmet requirement.
fn is_in_the_way(failure: Failure, name: Text, items: Items, refused: Items) -> Bool {
  :unmet(unmet) = failure.kind else return false
  (when, mode) = own_last_switch(failure, items.get(name)) else return false
  if mode == unmet.needed { return false }
  all = model_replay.switches_until(refused.values(), failure.part, failure.when)
  match all.filter(it => it.1 == unmet.needed).map(it => it.0).max() {
    some(last_right) => when >= last_right
    none => not switched_to(failure, refused.get(name)).is_empty()
  }
}

// The same for all of these plans, the last of which is the refused one.
pub fn stays_in_the_way(failure: Failure, name: Text, since: [Items]) -> Bool {
  since.all(items => is_in_the_way(failure, name, items, since[since.size - 1]))
}

// The edit's `amount`, if it's a level that failed. `before` and `since` are as for `is_behind`.
pub fn amount(failure: Failure, before: Items, since: [Items]) -> Int? {
  if failure.kind is not :breach(_) { return none }
  results = model.changed(before, since[0]).map(name => {
    least = since.map(items => push(failure, items.get(name))).min() else panic("it left a plan")
    least - push(failure, before.get(name))
  })

  results.filter(it => it > 0).sum()
}

// How far the activity has pushed the level toward the limit that was passed.
pub fn push(failure: Failure, item: Item?) -> Int {
  :breach(breach) = failure.kind else return 0
  present = item else return 0
  var added = 0
  for second in breach.since..failure.when.0 {
    is_failing = second + 1 == failure.when.0
    if is_failing and failure.is_overdone() and model_replay.is_tapering(present, failure.part) {
      continue
    }

    added += model_replay.rate(present, failure.part, second)
  }

  if breach.level > breach.limit { added } else { -added }
}

// An edit that's behind a refusal.
pub data Cause { revision: Int, names: List<Text>, amount: Int? = none }

// What a refusal lists of the edits behind it, which are given newest first.
pub fn listed(causes: [Cause]) -> List<Cause> {
  latest = causes.first_items(50)
  if causes.all(it => it.amount is none) { return copy latest }
  ranked = causes.sorted_by(it => (it.amount else panic("all have one"), it.revision)).reversed()
  ranked.filter(it => latest.has(it) or ranked.first_items(50).has(it))
}

fn needs(failure: Failure, item: Item?) -> Bool { item is some(it) and failure.is_needed_by(it) }

fn switched_to(failure: Failure, item: Item?) -> List<Text> {
  failure.switched_to(item else return [])
}

fn own_last_switch(failure: Failure, item: Item?) -> (When, Text)? {
  model_replay.switches(try item, failure.part).filter(it => it.0 <= failure.when).last()
}

fn would_help(failure: Failure, item: Item?) -> Bool {
  :unmet(unmet) = failure.kind else return false
  alone = [item else return false]
  (when, _) = model_replay.latest_switches(alone, failure.part, failure.when)
  when > unmet.since and would_be_met(failure, alone)
}

// Whether an edit took the needed mode away, by what it did to this activity. `before` and `since`
// are as for `is_behind`.
pub fn took_mode(failure: Failure, name: Text, before: Items, since: [Items]) -> Bool {
  :unmet(unmet) = failure.kind else return false
  if not would_be_met(failure, before.values()) { return false }
  accepted = since[..since.size - 1]
  if accepted.any(items => would_be_met(failure, items.values())) { return false }
  if switched_away(failure, name, before, since[0]) and stays_in_the_way(failure, name, since) {
    return true
  }

  restored = since[0].values() + [before.get(name) else return false]
  model_replay.latest_switches(restored, failure.part, failure.when).1.has(unmet.needed)
}

// Whether this activity, as it is in `after`, would have spoiled the need in `before`.
pub fn switched_away(failure: Failure, name: Text, before: Items, after: Items) -> Bool {
  after.get(name) is some(now) and not would_be_met(failure, before.values() + [now])
}

// Whether an edit that the author hadn't seen changed one of `ours`, or made or undid a link to one
// of those or of `moved`.
pub fn touches_ours(name: Text, was: Items, now: Items, ours: [Text], moved: [Text]) -> Bool {
  (from, to) = (was.get(name)?.prepares, now.get(name)?.prepares)
  ours.has(name) or (ours + moved).any(each => (from == each) != (to == each))
}

// Whether it's an overcharge or storage below 0, and any of these plans tapers that level.
pub fn is_overdone_with_tapering(failure: Failure, plans: [Items]) -> Bool {
  failure.is_overdone()
    and plans.any(items => items.any((_, it) => model_replay.is_tapering(it, failure.part)))
}

// Whether an edit added, removed, or changed the time or work of an activity which, before or after
// it, had a rate for the level that failed and started before the failure.
pub fn changed_early_rate(failure: Failure, name: Text, was: Items, now: Items) -> Bool {
  sides = [was.get(name), now.get(name)].filter_map(side => side.map(it => (it.start, it.job)))
  is_changed = sides.size == 1 or sides[0] != sides[1]
  is_changed
    and sides.any(((start, job)) => job.rates[failure.part] != 0 and start < failure.when.0)
}

// The rest doesn't go by NOTES.md's rule, but by what would mislead whoever reads a refusal.

// Whether a level's pushes tell the whole story in this plan too. It last holds something back at
// the failure's `since`, and is within its limits then. Every plan with no tapering passes.
fn starts_alike(failure: Failure, items: Items) -> Bool {
  :breach(breach) = failure.kind else return true
  failure.held_until(items) == breach.since
    and model_replay.failures_at(items.values(), failure.part, (breach.since, 0)).is_empty()
}

// Whether the same failure is still there once these activities are as they were. A failure that
// then has another `since` isn't the same.
pub fn outlasts_undoing(failure: Failure, names: [Text], was: Items, now: Items) -> Bool {
  var undone = now.filter((name, _) => not names.has(name))
  for name in names { undone[name] = was.get(name) else continue }
  if not starts_alike(failure, undone) { return false }
  left = model_replay.failures_at(undone.values(), failure.part, failure.when)
  match failure.kind {
    :breach(breach) => left.any(kind => kind is :breach(it) and it.limit == breach.limit)
    :unmet(_) | :clash => left.has(failure.kind)
  }
}

// Whether the activity had begun by the time of the failure, and has any use for what failed. For a
// level, it also has to run after `since`.
pub fn is_involved(failure: Failure, item: Item?) -> Bool {
  Item { start, job, .. } = item else return false
  if failure.kind is :breach(breach) and start + job.duration <= breach.since { return false }
  uses_equipment = [job.needs, job.on_start, job.on_end].any(modes => modes.has(failure.part))
  start <= failure.when.0 and (uses_equipment or (job.rates.get(failure.part) else 0) != 0)
}

// Whether the equipment is just in the mode that's needed, at the moment of the failure.
pub fn would_be_met(failure: Failure, items: [Item]) -> Bool {
  :unmet(unmet) = failure.kind else return false
  (_, modes) = model_replay.latest_switches(items, failure.part, failure.when)
  modes.keys() == [unmet.needed]
}

// Whether it's a waste of time to look at what an edit did to this activity. It has no need that's
// unmet, and the edit left it no wrong switch that has lasted. Nor did it lose a right one, which
// would meet the need now or did then. `before` and `since` are as for `is_behind`.
pub fn is_red_herring(failure: Failure, name: Text, before: Items, since: [Items]) -> Bool {
  :unmet(unmet) = failure.kind else return false
  refused = since[since.size - 1]
  is_at_fault = not switched_to(failure, refused.get(name)).is_empty()
    or spoils_alone(failure, refused.get(name), refused)
  has_lasted = since.all(items => {
    not switched_to(failure, items.get(name)).is_empty()
      or (own_last_switch(failure, items.get(name)) is some((_, mode)) and mode != unmet.needed)
  })

  would_meet_it =
    before.get(name) is some(item) and would_be_met(failure, refused.values() + [item])
  met_it_then = own_last_switch(failure, before.get(name)) is some((_, mode))
    and mode == unmet.needed
    and would_be_met(failure, before.values())
    and not would_be_met(failure, since[0].values())

  not (needs(failure, refused.get(name))
    or (is_at_fault and has_lasted)
    or would_meet_it
    or met_it_then)
}

// Whether this activity would spoil the need all by itself, even if the rest of the refused plan
// only ever switched to the mode that's needed.
pub fn spoils_alone(failure: Failure, item: Item?, refused: Items) -> Bool {
  :unmet(unmet) = failure.kind else return false
  var helpful = refused.values()
  for edit other in helpful {
    other.job.on_start.retain((_, mode) => mode == unmet.needed)
    other.job.on_end.retain((_, mode) => mode == unmet.needed)
  }

  would_be_met(failure, helpful) and not would_be_met(failure, helpful + [item else return false])
}
