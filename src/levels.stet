// Replays the level of the battery or of storage.
import ./activity { Activity, Rate, Work }
import ./satellite { Resource }

// The level when `second` seconds have passed. The claims use this definition.
pub spec fn level(activities: [Activity], resource: Resource, second: Int) -> Int {
  resource.initial + activities.sum(activity => added(activity, resource, second))
}

spec fn added(activity: Activity, resource: Resource, second: Int) -> Int {
  Work { duration, battery_rate, storage_rate, .. } = activity.work
  rate = if resource is :battery { battery_rate } else { storage_rate }
  rate * min(max(second - activity.start, 0), duration)
}

pub spec fn is_within_limits(activities: [Activity], resource: Resource, second: Int) -> Bool {
  resource.lowest <= level(activities, resource, second) <= resource.highest
}

// What one activity has added to the level when `second` seconds have passed.
pub fn added_by(activity: Activity, resource: Resource, second: Size) -> Int {
  claim result == added(activity, resource, second)

  activity.rate(resource) * (second - activity.start).clamp(0, activity.work.duration)
}

pub fn level_at(activities: [Activity], resource: Resource, second: Size) -> Int {
  claim result == level(activities, resource, second)

  resource.initial + activities.sum(activity => added_by(activity, resource, second))
}

// A level that's outside its limits.
pub data Breach { resource: Resource, second: Size, level: Int }

// From `second` on, the level changes by `rate` more in each second than it did before.
data Bend { second: Int, rate: Rate }

// What a bend has added to the level by `second`.
spec fn Bend.added(self, second: Int) -> Int { @rate * max(second - @second, 0) }

fn bends_in_order(activities: [Activity], resource: Resource) -> List<Bend> {
  claim every i in 0..result.size { result[i].second >= 0 }
  claim every j in 0..result.size {
    every i in 0..j { result[i].second <= result[j].second }
  }

  claim result.sum(bend => bend.rate) == 0
  claim every second: Int {
    level(activities, resource, second) == resource.initial + result.sum(bend => bend.added(second))
  }

  var bends = List<Bend>()
  for done, activity in activities {
    invariant every second: Int {
      bends.sum(bend => bend.added(second))
        == activities[..done].sum(each => added(each, resource, second))
    }

    rate = activity.rate(resource)
    if rate != 0 {
      bends.push(Bend { second: activity.start, rate })
      bends.push(Bend { second: activity.end(), rate: -rate })
    }
  }

  bends.sort_by_int(bend => bend.second)
  bends
}

// Between two bends the level moves in a straight line, so this jumps from one to the next, and
// divides to find where the line would cross a limit.
pub fn first_breach(activities: [Activity], resource: Resource) -> Breach? {
  claim every second: Int {
    is_within_limits(activities, resource, second)
      or (result is some(breach) and breach.second <= second)
  }

  claim if result is some(breach) {
    breach.resource == resource
      and breach.second > 0
      and breach.level == level(activities, resource, breach.second)
      and not is_within_limits(activities, resource, breach.second)
  }

  bends = bends_in_order(activities, resource)
  var now = 0, current = resource.initial, rate = 0
  for done, bend in bends {
    invariant now == if done == 0 { 0 } else { bends[done - 1].second }
    invariant rate == bends[..done].sum(each => each.rate)
    invariant current == level(activities, resource, now)
    invariant every second: Int {
      if second <= now { is_within_limits(activities, resource, second) }
    }

    prove every second in now..=bend.second {
      level(activities, resource, second) == current + rate * (second - now)
    } by {
      is_straight(bends, done, now, second)
    }

    if rate != 0 {
      room = if rate > 0 { resource.highest - current } else { current - resource.lowest }
      too_long = room / rate.abs() + 1
      if too_long <= bend.second - now {
        return Breach { resource, second: now + too_long, level: current + rate * too_long }
      }
    }

    current += rate * (bend.second - now)
    now = bend.second
    rate += bend.rate
  }

  prove every second: Int {
    if second >= now { level(activities, resource, second) == current }
  } by {
    if second >= now { is_straight(bends, bends.size, now, second) }
  }

  none
}

// No bend is between `from` and `to`, so only the rates of the earlier ones count.
proof fn is_straight(bends: [Bend], passed: Int, from: Int, to: Int) {
  require 0 <= passed <= bends.size and from <= to
  require every i in 0..passed { bends[i].second <= from }
  require every i in passed..bends.size { to <= bends[i].second }
  claim bends.sum(bend => bend.added(to))
    == bends.sum(bend => bend.added(from)) + bends[..passed].sum(bend => bend.rate) * (to - from)

  if not bends.is_empty() {
    is_straight(bends[..bends.size - 1], min(passed, bends.size - 1), from, to)
  }
}
