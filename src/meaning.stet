// What an edit means, in the words of README.md and NOTES.md. plan.stet is proved to do just this,
// and none of it runs.
import ./activity { Activity, Name, Second, Team }
import ./links
import ./operation { Operation, Refusal }

type Activities = Map<Name, Activity>

// Whether it's the activity that a delay names, or one of that team's that starts no earlier.
pub spec fn is_delayed(before: Activities, named: Name, name: Name) -> Bool {
  first = before.get(named) else return false
  before.get(name) is some(it) and it.team == first.team and it.start >= first.start
}

// How far the operation moves this activity, whether it's named, delayed or carried along.
pub spec fn distance(before: Activities, operation: Operation, name: Name) -> Int {
  if operation is :move(move) and before.get(move.name) is some(moved) {
    if links.leads_to(before, name, move.name) { move.start - moved.start } else { 0 }
  } else if operation is :delay(delay) {
    goes = any root: Name {
      is_delayed(before, delay.name, root) and links.leads_to(before, name, root)
    }

    if goes { delay.by } else { 0 }
  } else {
    0
  }
}

// What's under this name once the operation has been done.
pub spec fn outcome(before: Activities, team: Team, operation: Operation, name: Name) -> Activity? {
  if operation is :add(add) and add.name == name {
    return Activity { team, start: add.start, work: add.work.value }
  }

  was = try before.get(name)
  match operation {
    :move(_) | :delay(_) => Activity {
      ..was,
      start: try Second.of(was.start + distance(before, operation, name)),
    }
    :revise(revise) if revise.name == name => Activity { ..was, work: revise.work.value }
    :remove(removed) if removed.name == name => none
    :remove(removed) if removed.name == was.prepares => Activity { ..was, prepares: none }
    :link(link) if link.name == name => Activity { ..was, prepares: link.prepares }
    :unlink(unlinked) if unlinked.name == name => Activity { ..was, prepares: none }
    else => was
  }
}

// Whether the refusal is a true reason not to do the operation.
pub spec fn forbids(
  refusal: Refusal,
  before: Activities,
  frozen_until: Int,
  team: Team,
  operation: Operation,
) -> Bool {
  Refusal { reason, activity: name } = refusal
  is_named = name == operation.name()
  if operation is :add(add) {
    return is_named and match reason {
      :name_taken => before.has(name)
      :frozen => add.start < frozen_until
      :plan_full => before.size >= 20_000
      else => false
    }
  }

  was = before.get(name)
    else return reason is :no_such_activity and (is_named or operation.link_target() == name)
  start = was.start + distance(before, operation, name)
  is_frozen = min(start, was.start) < frozen_until
  is_for_us = was.prepares is some(target) and before.get(target)?.team == team
  match reason {
    :not_yours => is_named and was.team != team and not (operation is :unlink(_) and is_for_us)
    :frozen =>
      is_named and is_frozen and operation is :move(_) | :delay(_) | :revise(_) | :remove(_)
    :frozen_preparation => not is_named and start != was.start and is_frozen
    :carried_too_far => operation is :move(_) and not (0 <= start <= 10_000_000_000)
    :delayed_too_far => operation is :delay(_) and start > 10_000_000_000
    :name_taken | :no_such_activity | :late_preparation | :plan_full => false
  }
}

// Nothing forbids the operation, and it turns `before` into `after`.
pub spec fn is_step(
  before: Activities,
  frozen_until: Int,
  team: Team,
  operation: Operation,
  after: Activities,
) -> Bool {
  (every refusal: Refusal { not forbids(refusal, before, frozen_until, team, operation) })
    and every name: Name { after.get(name) == outcome(before, team, operation, name) }
}

// The same for each of the operations in turn. Only one `after` can meet this.
pub spec fn are_steps(
  before: Activities,
  frozen_until: Int,
  team: Team,
  operations: [Operation],
  after: Activities,
) -> Bool {
  last = operations.last() else return identical(after, before)
  any draft: Activities {
    are_steps(before, frozen_until, team, operations[..operations.size - 1], draft)
      and is_step(draft, frozen_until, team, last, after)
  }
}

// Whether the refusal is a true reason not to end an edit with this plan.
pub spec fn forbids_ending(refusal: Refusal, after: Activities) -> Bool {
  match refusal.reason {
    :late_preparation => after.get(refusal.activity) is some(it)
      and it.prepares is some(name)
      and not (after.get(name) is some(target) and it.start + it.work.duration <= target.start)
    else => false
  }
}

// The refusal is true of the first operation that can't be done, or else of the plan at the end.
pub spec fn is_fair(
  refusal: Refusal,
  before: Activities,
  frozen_until: Int,
  team: Team,
  operations: [Operation],
) -> Bool {
  any done in 0..=operations.size {
    any draft: Activities {
      are_steps(before, frozen_until, team, operations[..done], draft)
        and if done < operations.size {
          forbids(refusal, draft, frozen_until, team, operations[done])
        } else {
          forbids_ending(refusal, draft)
        }
    }
  }
}
