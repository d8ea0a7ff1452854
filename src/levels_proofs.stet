// The lemmas that levels.stet uses.
part of levels

pub proof fn rates_add_up(activities: [Activity], resource: Resource, second: Int) {
  spec tapering = tapering_rates(activities, resource, second)
  claim activities.sum(it => rate_in(it, resource, second))
    == ordinary_rates(activities, resource, second) + tapering
  claim if resource is :battery { tapering >= 0 } else { tapering <= 0 }
}

proof fn adds_its_rates(activities: [Activity], resource: Resource, second: Int) {
  claim activities.sum(it => added(it, resource, second))
    == activities.sum(it => added(it, resource, second - 1))
      + activities.sum(it => rate_in(it, resource, second))

  if not activities.is_empty() {
    adds_its_rates(activities[..activities.size - 1], resource, second)
  }
}

proof fn only_earlier_count(bends: [Bend], passed: Int, second: Int) {
  require 0 <= passed <= bends.size
  require every i in 0..passed { bends[i].second < second }
  require every i in passed..bends.size { second <= bends[i].second }
  claim bends.sum(it => if it.second < second { it.ordinary } else { 0 })
    == bends[..passed].sum(it => it.ordinary)
  claim bends.sum(it => if it.second < second { it.tapering } else { 0 })
    == bends[..passed].sum(it => it.tapering)

  if not bends.is_empty() {
    only_earlier_count(bends[..bends.size - 1], min(passed, bends.size - 1), second)
  }
}

// A stretch that starts right, and follows the rates, stays right.
proof fn is_straight(
  activities: [Activity],
  resource: Resource,
  stretch: Stretch,
  ordinary: Int,
  tapering: Int,
  second: Int,
) {
  require 0 <= stretch.start <= second <= stretch.end
  require stretch.first.is_true_at(activities, resource, stretch.start)
  require stretch.follows(resource, ordinary, tapering)
  require every each in stretch.start + 1..=stretch.end {
    ordinary_rates(activities, resource, each) == ordinary
      and tapering_rates(activities, resource, each) == tapering
  }

  claim stretch.is_true_at(activities, resource, second)
  decreases second - stretch.start

  if second > stretch.start {
    is_straight(activities, resource, stretch, ordinary, tapering, second - 1)
    rates_add_up(activities, resource, second)
    passed = second - 1 - stretch.start
    before = stretch.first.level + stretch.rate * passed
    prove tapered(resource, before + ordinary, tapering) == before + stretch.rate
  }
}

// The order of the activities makes no difference.
pub proof fn order_is_ignored(one: [Activity], other: [Activity], resource: Resource, second: Int) {
  require is_permutation(one, other)
  claim level(one, resource, second) == level(other, resource, second)
  decreases max(second, 0)

  if second > 0 { order_is_ignored(one, other, resource, second - 1) }
}

// From the last second that held something back, the rates apply as they're written.
pub proof fn none_held_since(activities: [Activity], resource: Resource, second: Int) {
  claim unused(activities, resource, second)
    == unused(activities, resource, last_held_back(activities, resource, second))
  decreases max(second, 0)

  if second > 0 {
    none_held_since(activities, resource, second - 1)
    holds_back_only_at_limit(activities, resource, second)
  }
}

pub proof fn unused_grows(activities: [Activity], resource: Resource, from: Int, to: Int) {
  require from <= to
  claim unused(activities, resource, from) <= unused(activities, resource, to)
  decreases to - from

  if from < to {
    unused_grows(activities, resource, from, to - 1)
    held_back_is_lost(activities, resource, to)
  }
}
