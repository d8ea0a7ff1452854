// Why a refusal for a level always has an activity to name.
part of pushes

// If the accepted plan is within the limits, and the breach is the refused plan's first, then some
// activity pushes further in the refused one.
pub proof fn some_push_rose(
  span: Span,
  accepted: Map<Name, Activity>,
  refused: Map<Name, Activity>,
) {
  spec resource = span.breach.resource

  require span.is_between(accepted.values(), refused.values())
  require span.breach.level == levels.level(refused.values(), resource, span.breach.second)
  require not levels.is_within_limits(refused.values(), resource, span.breach.second)
  require levels.is_within_limits(refused.values(), resource, span.since)
  require levels.is_within_limits(accepted.values(), resource, span.breach.second)
  require levels.is_within_limits(accepted.values(), resource, span.since)

  claim any name: Name {
    span.pushed(refused.get(name)) > span.pushed(accepted.get(name))
  }

  ties_level_to_pushes(span, accepted.values())
  ties_level_to_pushes(span, refused.values())

  // The refused plan was no nearer to the limit at `since`, and yet went past it.
  prove refused.values().sum(it => span.pushed(it)) > accepted.values().sum(it => span.pushed(it))
  if every name: Name {
    span.pushed(refused.get(name)) <= span.pushed(accepted.get(name))
  } {
    no_rise_in_total(span, accepted, refused)
  }
}

// The pushes add up to how far the level moved, apart from what was held back. That's nothing in
// the plan that gave `since`, where the level began at the limit of tapering or at its first value.
proof fn ties_level_to_pushes(span: Span, activities: [Activity]) {
  spec resource = span.breach.resource
  spec at = span.breach.second
  spec first = levels.level(activities, resource, span.since)
  spec last = levels.level(activities, resource, at)
  spec total = activities.sum(it => span.pushed(it))
  spec moved = if span.breach.level < resource.lowest { first - last } else { last - first }
  spec is_own = span.since == levels.last_held_back(activities, resource, at - 1)
  spec is_within = levels.is_within_limits(activities, resource, at)
  spec is_same = last == span.breach.level and not is_within
  claim if is_overdone(span.breach) {
    (not is_own or total <= moved) and (not is_same or total >= moved)
  } else {
    total <= moved and (not (is_own and is_same) or total == moved)
  }

  claim if is_own and span.since > 0 {
    if resource is :battery { first >= 500_000 } else { first <= 0 }
  }

  adds_up(span, activities)
  levels.held_back_is_lost(activities, resource, span.since)
  levels.held_back_is_lost(activities, resource, at)
  levels.none_held_since(activities, resource, at - 1)
  levels.unused_grows(activities, resource, span.since, at - 1)
  levels.holds_back_only_at_limit(activities, resource, at)
  levels.rates_add_up(activities, resource, at)
  if is_own and span.since > 0 {
    levels.holds_back_only_at_limit(activities, resource, span.since)
  }
}

proof fn adds_up(span: Span, activities: [Activity]) {
  spec resource = span.breach.resource
  spec at = span.breach.second
  spec added = activities.sum(it => levels.added(it, resource, at))
    - activities.sum(it => levels.added(it, resource, span.since))
    - if is_overdone(span.breach) { levels.tapering_rates(activities, resource, at) } else { 0 }
  claim activities.sum(it => span.pushed(it))
    == if span.breach.level < resource.lowest { -added } else { added }

  if not activities.is_empty() { adds_up(span, activities[..activities.size - 1]) }
}

proof fn no_rise_in_total(span: Span, before: Map<Name, Activity>, after: Map<Name, Activity>) {
  require every name: Name {
    span.pushed(after.get(name)) <= span.pushed(before.get(name))
  }

  claim after.values().sum(it => span.pushed(it)) <= before.values().sum(it => span.pushed(it))
  decreases before.size + after.size

  if (before.keys() + after.keys()).first() is some(name) {
    no_rise_in_total(span, without(before, name), without(after, name))
  }
}

spec fn without(activities: Map<Name, Activity>, name: Name) -> Map<Name, Activity> {
  var rest = activities
  rest.swap_remove(name)
  rest
}
