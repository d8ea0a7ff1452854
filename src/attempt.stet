// An edit that failed its replay, and the reasons to tell its author of an edit that they hadn't
// seen, whether or not that edit did any harm by itself.
import ./activity { Name }
import ./change { Change }
import ./levels { Breach }
import ./plan { Plan }
import ./pushes
import ./satellite { Resource }
import ./state { Revision, State }

// `changes` turn the `latest` plan into the `refused` one, and `moved` has the activities that were
// moved on the way.
pub data Attempt {
  base: Revision,
  latest: Plan,
  refused: Plan,
  changes: Map<Name, Change>,
  moved: Set<Name>,
}

// Whether an unseen change was to an activity that the attempt changes too, or to a link to one
// that it changes or moves. A link can carry back what an earlier operation moved, and then neither
// of its ends shows a change.
pub fn Attempt.is_redirected_by(self, revision: Revision, name: Name, change: Change) -> Bool {
  if revision <= @base { return false }
  targets = [change.before?.prepares, change.after?.prepares]
  @changes.has(name)
    or (targets[0] != targets[1]
      and targets.any(end => end is some(target) and (@changes.has(target) or @moved.has(target))))
}

// Where rates taper, an unseen edit may have brought a level to its limit without pushing it at
// all, as by filling the battery earlier. This may read the whole history.
pub fn Attempt.may_have_missed_tapering(self, saved: State, breach: Breach) -> Bool {
  @base < saved.revision()
    and pushes.is_past_taper_limit(breach)
    and (@changes.any((_, change) => leaves_tapering(change, breach.resource))
      or saved.changes.all().any(row => leaves_tapering(row.value(), breach.resource)))
}

// Each change's `before` is an earlier one's `after`, so one side is enough.
fn leaves_tapering(change: Change, resource: Resource) -> Bool {
  change.after is some(it) and it.is_tapering(resource)
}

// Whether an unseen change altered something that had a rate for the level before its breach.
pub fn Attempt.missed_early_rate(self, revision: Revision, change: Change, breach: Breach) -> Bool {
  revision > @base and change.alters_time_or_work() and [change.before, change.after].any(side => {
    side is some(it) and it.rate(breach.resource) != 0 and it.start < breach.second
  })
}
