// Replays the level of the battery or of storage.
part levels_proofs

import ./activity { Activity, Rate, Work }
import ./satellite { Resource }

// The claims use the definitions from here to `added`. They go a second at a time, and
// name a second by the time at which it ends.

spec fn written_rate(work: Work, resource: Resource) -> Int {
  if resource is :battery { work.battery_rate } else { work.storage_rate }
}

pub spec fn tapers(work: Work, resource: Resource) -> Bool {
  work.tapers and if resource is :battery { work.battery_rate > 0 } else { work.storage_rate < 0 }
}

pub spec fn rate_in(activity: Activity, resource: Resource, second: Int) -> Int {
  Activity { start, work, .. } = activity
  if start < second <= start + work.duration { written_rate(work, resource) } else { 0 }
}

pub spec fn ordinary_rates(activities: [Activity], resource: Resource, second: Int) -> Int {
  activities.sum(it => if tapers(it.work, resource) { 0 } else { rate_in(it, resource, second) })
}

pub spec fn tapering_rates(activities: [Activity], resource: Resource, second: Int) -> Int {
  activities.sum(it => if tapers(it.work, resource) { rate_in(it, resource, second) } else { 0 })
}

// The level once the tapering rates have given as much as they can.
spec fn tapered(resource: Resource, so_far: Int, tapering: Int) -> Int {
  match resource {
    :battery => max(so_far, min(so_far + tapering, resource.highest))
    :storage => min(so_far, max(so_far + tapering, resource.lowest))
  }
}

// The level when `second` seconds have passed.
pub spec fn level(activities: [Activity], resource: Resource, second: Int) -> Int {
  if second <= 0 { return resource.initial }
  so_far = level(activities, resource, second - 1) + ordinary_rates(activities, resource, second)
  tapered(resource, so_far, tapering_rates(activities, resource, second))
}

// How much less the rates gave in that second than is written.
pub spec fn held_back(activities: [Activity], resource: Resource, second: Int) -> Int {
  written = activities.sum(it => rate_in(it, resource, second))
  given = level(activities, resource, second) - level(activities, resource, second - 1)
  if resource is :battery { written - given } else { given - written }
}

pub spec fn unused(activities: [Activity], resource: Resource, second: Int) -> Int {
  if second <= 0 { return 0 }
  unused(activities, resource, second - 1) + held_back(activities, resource, second)
}

// The latest second so far in which something was held back, or 0.
pub spec fn last_held_back(activities: [Activity], resource: Resource, second: Int) -> Int {
  claim 0 <= result <= max(second, 0)
  claim result == 0 or held_back(activities, resource, result) > 0

  if second <= 0 { return 0 }
  if held_back(activities, resource, second) > 0 { return second }
  last_held_back(activities, resource, second - 1)
}

pub spec fn is_within_limits(activities: [Activity], resource: Resource, second: Int) -> Bool {
  resource.lowest <= level(activities, resource, second) <= resource.highest
}

// What an activity has added when `second` seconds have passed, at its rate as written.
pub spec fn added(activity: Activity, resource: Resource, second: Int) -> Int {
  Activity { start, work, .. } = activity
  written_rate(work, resource) * min(max(second - start, 0), work.duration)
}

// The level is what the written rates add up to, less all that was ever held back, which only
// grows. So tapering never leaves the battery fuller, or storage emptier, than those rates would.
pub proof fn held_back_is_lost(activities: [Activity], resource: Resource, second: Int) {
  spec as_written = resource.initial + activities.sum(it => added(it, resource, second))
  spec lost = unused(activities, resource, second)
  claim level(activities, resource, second)
    == if resource is :battery { as_written - lost } else { as_written + lost }
  claim 0 <= unused(activities, resource, second - 1) <= lost

  // With nothing that tapers, the level is just what's written.
  claim if activities.all(it => not it.work.tapers) {
    lost == 0 and last_held_back(activities, resource, second) == 0
  }

  decreases max(second, 0)

  if second > 0 {
    held_back_is_lost(activities, resource, second - 1)
    rates_add_up(activities, resource, second)
    adds_its_rates(activities, resource, second)
  }
}

// Nothing is held back while there's room for it, and an ordinary rate never is.
pub proof fn holds_back_only_at_limit(activities: [Activity], resource: Resource, second: Int) {
  require second > 0

  spec now = level(activities, resource, second)
  claim 0
    <= held_back(activities, resource, second)
    <= tapering_rates(activities, resource, second).abs()
  claim if held_back(activities, resource, second) > 0 {
    if resource is :battery { now >= 500_000 } else { now <= 0 }
  }

  rates_add_up(activities, resource, second)
}

// `unused` is the total that has been held back so far, and `last_held_back` is the end of the
// latest second in which any was, or 0.
pub data Reading { level: Int, unused: Int = 0, last_held_back: Int = 0 }

spec fn Reading.is_true_at(self, activities: [Activity], resource: Resource, second: Int) -> Bool {
  @level == level(activities, resource, second)
    and @unused == unused(activities, resource, second)
    and @last_held_back == last_held_back(activities, resource, second)
}

pub fn reading_at(activities: [Activity], resource: Resource, second: Size) -> Reading {
  claim result.level == level(activities, resource, second)
  claim result.unused == unused(activities, resource, second)
  claim result.last_held_back == last_held_back(activities, resource, second)

  replay(activities, resource, until: second, stops_at_breach: false).reading_at(second)
}

// A level that's outside its limits.
pub data Breach { resource: Resource, second: Size, level: Int }

pub fn Breach.limit(self) -> Int {
  if @level < @resource.lowest { @resource.lowest } else { @resource.highest }
}

// Along a stretch the level moves in a straight line, so this divides to find where that would
// cross a limit.
pub fn first_breach(activities: [Activity], resource: Resource) -> Breach? {
  claim every second: Int {
    is_within_limits(activities, resource, second)
      or (result is some(breach) and breach.second <= second)
  }

  claim if result is some(breach) {
    breach.resource == resource
      and breach.second > 0
      and breach.level == level(activities, resource, breach.second)
      and not is_within_limits(activities, resource, breach.second)
  }

  stretch = replay(activities, resource, until: end_of_time, stops_at_breach: true)
  if resource.allows(stretch.reading_at(stretch.end).level) { return none }
  limit = if stretch.rate > 0 { resource.highest } else { resource.lowest }
  second = stretch.start + (limit - stretch.first.level) / stretch.rate + 1
  Breach { resource, second, level: stretch.reading_at(second).level }
}

const end_of_time = Int.max_value()

// In each second from `start` to `end`, the level changes by `rate`, and the same amount is held
// back. `first` is the reading at `start`.
data Stretch { start: Int, end: Int, first: Reading, rate: Int, held_back: Int }

spec fn Stretch.is_true_at(self, activities: [Activity], resource: Resource, second: Int) -> Bool {
  seconds = second - @start
  level(activities, resource, second) == @first.level + @rate * seconds
    and unused(activities, resource, second) == @first.unused + @held_back * seconds
    and last_held_back(activities, resource, second)
      == if @held_back > 0 and seconds > 0 { second } else { @first.last_held_back }
}

// Whether this is what the rates do in each of its seconds.
spec fn Stretch.follows(self, resource: Resource, ordinary: Int, tapering: Int) -> Bool {
  @held_back == (ordinary + tapering - @rate).abs() and every passed in 0..@end - @start {
    before = @first.level + @rate * passed
    tapered(resource, before + ordinary, tapering) == before + @rate
  }
}

fn Stretch.reading_at(self, second: Int) -> Reading {
  seconds = second - @start
  Reading {
    level: @first.level + @rate * seconds,
    unused: @first.unused + @held_back * seconds,
    last_held_back: if @held_back > 0 and seconds > 0 { second } else { @first.last_held_back },
  }
}

// Jumps from one stretch to the next, and returns the first that reaches `until`. With
// `stops_at_breach`, it returns sooner if one ends outside the limits. There are only a few between
// one bend and the next, however far apart those are.
fn replay(
  activities: [Activity],
  resource: Resource,
  until: Int,
  stops_at_breach: Bool,
) -> Stretch {
  claim 0 <= result.start < result.end and (result.start < until or result.start == 0)
  claim every second in result.start..=result.end {
    result.is_true_at(activities, resource, second)
  }

  claim result.end >= until
    or (stops_at_breach and not is_within_limits(activities, resource, result.end))
  claim if stops_at_breach {
    every second: Int {
      second > result.start or is_within_limits(activities, resource, second)
    }
  }

  bends = bends_in_order(activities, resource)
  var now = 0, current = Reading { level: resource.initial }, ordinary = 0, tapering = 0
  for done, bend in bends {
    invariant now == if done == 0 { 0 } else { bends[done - 1].second }

    // The rates are the totals of the bends that have been passed.
    invariant ordinary == bends[..done].sum(each => each.ordinary)
    invariant tapering == bends[..done].sum(each => each.tapering)
    invariant current.is_true_at(activities, resource, now)
    invariant if stops_at_breach {
      every second: Int {
        second > now or is_within_limits(activities, resource, second)
      }
    }

    spec from = now
    prove every second in from + 1..=bend.second {
      ordinary_rates(activities, resource, second) == ordinary
        and tapering_rates(activities, resource, second) == tapering
    } by {
      only_earlier_count(bends, done, second)
    }

    while now < bend.second {
      invariant from <= now <= bend.second and (now == 0 or now < until)
      invariant current.is_true_at(activities, resource, now)
      invariant if stops_at_breach {
        every second: Int {
          second > now or is_within_limits(activities, resource, second)
        }
      }

      proof rates_add_up(activities, resource, now + 1)
      stretch = next_stretch(resource, now, current, ordinary, tapering, until: bend.second)
      prove every second in stretch.start..=stretch.end {
        stretch.is_true_at(activities, resource, second)
      } by {
        is_straight(activities, resource, stretch, ordinary, tapering, second)
      }

      now = stretch.end
      current = stretch.reading_at(now)
      if now >= until or (stops_at_breach and not resource.allows(current.level)) { return stretch }
    }

    ordinary += bend.ordinary
    tapering += bend.tapering
  }

  panic("the last bend is at the end of time")
}

// The tapering rates give the same in each second, for as long as another such second wouldn't take
// the level across their limit.
fn next_stretch(
  resource: Resource,
  start: Int,
  first: Reading,
  ordinary: Int,
  tapering: Int,
  until: Int,
) -> Stretch {
  proved require start < until and if resource is :battery { tapering >= 0 } else { tapering <= 0 }
  claim result.start == start and start < result.end <= until and result.first == first
  claim result.follows(resource, ordinary, tapering)

  gap = resource.taper_limit() - first.level
  given = (gap - ordinary).clamp(min(tapering, 0), max(tapering, 0))
  rate = ordinary + given
  end = if rate != 0 and gap / rate > 0 { min(start + gap / rate, until) } else { until }
  Stretch { start, end, first, rate, held_back: (tapering - given).abs() }
}

// At `second`, the totals of the ordinary and the tapering rates change by this much.
data Bend { second: Int, ordinary: Rate = 0, tapering: Rate = 0 }

// The bends before a second add up to its rates.
spec fn add_up_to(bends: [Bend], activities: [Activity], resource: Resource, second: Int) -> Bool {
  bends.sum(it => if it.second < second { it.ordinary } else { 0 })
      == ordinary_rates(activities, resource, second)
    and bends.sum(it => if it.second < second { it.tapering } else { 0 })
      == tapering_rates(activities, resource, second)
}

// The last one is at the end of time, and changes nothing.
fn bends_in_order(activities: [Activity], resource: Resource) -> List<Bend> {
  claim every i in 0..result.size { result[i].second >= 0 }
  claim every j in 0..result.size {
    every i in 0..j { result[i].second <= result[j].second }
  }

  claim every second: Int { add_up_to(result, activities, resource, second) }

  var bends = List<Bend>()
  for done, activity in activities {
    invariant every second: Int { add_up_to(bends, activities[..done], resource, second) }

    rate = activity.rate(resource)
    if rate == 0 { continue }
    (ordinary, tapering) = if activity.is_tapering(resource) { (0, rate) } else { (rate, 0) }
    bends.push(Bend { second: activity.start, ordinary, tapering })
    bends.push(Bend { second: activity.end(), ordinary: -ordinary, tapering: -tapering })
  }

  bends.sort_by_int(bend => bend.second)
  bends.push(Bend { second: end_of_time })
  bends
}
