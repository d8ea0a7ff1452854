// Measures how far an activity has pushed a level toward the limit that it passed.
//
// When a tapering rate is held back, the level is at its limit whatever came earlier. So only the
// seconds after that can explain a failure.
part pushes_proofs

import ./activity { Activity, Name }
import ./change { Change }
import ./levels { Breach }

// The seconds that count, which are those from `since` to the breach.
pub data Span { breach: Breach, since: Size } where since < breach.second

// The refused edit may itself be what brought the level to the limit where rates taper, so a breach
// of that limit goes by the accepted plan.
pub fn Span.new(breach: Breach, accepted: [Activity], refused: [Activity]) -> Span {
  claim result.breach == breach and result.is_between(accepted, refused)

  activities = if is_past_taper_limit(breach) { accepted } else { refused }
  before = levels.reading_at(activities, breach.resource, breach.second - 1)
  Span { breach, since: before.last_held_back }
}

// Whether it's an overcharge, or storage below 0.
pub fn is_past_taper_limit(breach: Breach) -> Bool {
  breach.limit() == breach.resource.taper_limit()
}

// The next three are NOTES.md's rules for `since` and for a push, which the claims use.

spec fn is_overdone(breach: Breach) -> Bool {
  if breach.resource is :battery { breach.level >= 100_000 } else { breach.level < 0 }
}

pub spec fn Span.is_between(self, accepted: [Activity], refused: [Activity]) -> Bool {
  activities = if is_overdone(@breach) { accepted } else { refused }
  @since == levels.last_held_back(activities, @breach.resource, @breach.second - 1)
}

pub spec fn Span.pushed(self, activity: Activity?) -> Int {
  present = activity else return 0
  Breach { resource, second, level } = @breach
  is_cut_short = is_overdone(@breach) and levels.tapers(present.work, resource)
  added = levels.added(present, resource, second)
    - levels.added(present, resource, @since)
    - if is_cut_short { levels.rate_in(present, resource, second) } else { 0 }
  if level < resource.lowest { -added } else { added }
}

pub fn Span.push(self, activity: Activity?) -> Int {
  claim result == @pushed(activity)

  // What was over by `since` has no part in the failure.
  claim if activity is some(it) and it.start + it.work.duration <= @since { result == 0 }

  present = activity else return 0
  Breach { resource, second, level } = @breach

  // In the second that went past their limit, tapering rates gave nothing.
  is_cut_short = is_past_taper_limit(@breach) and present.is_tapering(resource)
  until = if is_cut_short { second - 1 } else { second }
  added = present.rate(resource) * max(min(until, present.end()) - max(@since, present.start), 0)
  if level < resource.lowest { -added } else { added }
}

// It has to be shown every change, from the newest to the oldest. `lowest` has the least that any
// of those left each activity pushing.
pub type PushTracer { span: Span, lowest: Map<Name, Int> = Map() }

pub fn PushTracer.new(span: Span) -> PushTracer { PushTracer { span } }

// How far the change raised the activity's push, less what has been taken back since. So removing a
// charge counts, just as adding a drain does.
pub fn PushTracer.lasting_rise(edit self, name: Name, change: Change) -> Int {
  (before, after) = (@span.push(change.before), @span.push(change.after))
  if before == after { return 0 }
  edit lowest = @lowest.get_or_insert(name, after)
  lowest = min(lowest, after)
  max(lowest - before, 0)
}
