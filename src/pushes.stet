// Measures how far an activity has pushed a level toward the limit that it passed.
//
// When a tapering rate is held back, the level is at its limit whatever came earlier. So only the
// seconds after that can explain a failure.
import ./activity { Activity }
import ./levels { Breach }

// The seconds that count, which are those from `since` to the breach.
pub data Span { breach: Breach, since: Size }

// The refused edit may itself be what brought the level to the limit where rates taper, so a breach
// of that limit goes by the accepted plan.
pub fn Span.new(breach: Breach, accepted: [Activity], refused: [Activity]) -> Span {
  activities = if is_past_taper_limit(breach) { accepted } else { refused }
  before = levels.reading_at(activities, breach.resource, breach.second - 1)
  Span { breach, since: before.last_held_back }
}

// Whether it's an overcharge, or storage below 0.
fn is_past_taper_limit(breach: Breach) -> Bool { breach.limit() == breach.resource.taper_limit() }

pub fn Span.push(self, activity: Activity?) -> Int {
  present = activity else return 0
  Breach { resource, second, level } = @breach

  // In the second that went past their limit, tapering rates gave nothing.
  is_cut_short = is_past_taper_limit(@breach) and present.is_tapering(resource)
  until = if is_cut_short { second - 1 } else { second }
  added = present.rate(resource) * max(min(until, present.end()) - max(@since, present.start), 0)
  if level < resource.lowest { -added } else { added }
}
