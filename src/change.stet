// What the history records of an edit, which is how each activity differs after it.
import ./activity { Activity, Name, Second }
import ./plan { Plan }

// What an edit did to one activity. A side is none if the activity wasn't in the plan.
pub data Change { before: Activity?, after: Activity? }

// The activity that this one was linked to by the change, if any.
pub fn Change.new_target(self) -> Name? {
  if @before?.prepares != @after?.prepares { @after?.prepares } else { none }
}

// Whether it adds, removes, moves or revises the activity, and doesn't just change its link.
pub fn Change.alters_time_or_work(self) -> Bool {
  @before?.start != @after?.start or @before?.work != @after?.work
}

// Whether it does that to something that starts before this second.
pub fn Change.alters_before(self, until: Second) -> Bool {
  @alters_time_or_work()
    and [@before?.start, @after?.start].any(side => side is some(start) and start < until)
}

// Whether `found` has just what happened to this name.
pub spec fn is_listed(found: Map<Name, Change>, before: Plan, after: Plan, name: Name) -> Bool {
  (was, now) = (before.activities.get(name), after.activities.get(name))
  if found.get(name) is some(change) {
    was != now and change.before == was and change.after == now
  } else {
    was == now
  }
}

pub fn between(before: Plan, after: Plan) -> Map<Name, Change> {
  claim every name: Name { is_listed(result, before, after, name) }

  var found = Map<Name, Change>()
  for name, activity in before.activities {
    invariant every other: Name {
      if before.activities.has(other) and not _rest.has(other) {
        is_listed(found, before, after, other)
      } else {
        not found.has(other)
      }
    }

    now = after.activities.get(name)
    if now != activity { found[name] = Change { before: activity, after: now } }
  }

  for name, activity in after.activities {
    invariant every other: Name {
      if before.activities.has(other) or not _rest.has(other) {
        is_listed(found, before, after, other)
      } else {
        not found.has(other)
      }
    }

    if not before.activities.has(name) { found[name] = Change { before: none, after: activity } }
  }

  found
}
