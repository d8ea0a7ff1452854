// Follows the links from an activity to its preparations.
import ./activity { Activity, Name }

// Returns the activity, its preparations, their preparations and so on.
pub fn with_preparations(activities: Map<Name, Activity>, root: Name) -> Set<Name> {
  preparations = preparations_by_target(activities)
  var found = Set.of([root]), waiting: List<Name> = [root]
  while waiting.pop() is some(target) {
    for name in preparations.get(target) else continue {
      if found.add(name) { waiting.push(name) }
    }
  }

  found
}

fn preparations_by_target(activities: Map<Name, Activity>) -> Map<Name, List<Name>> {
  var found = Map<Name, List<Name>>()
  for name, activity in activities {
    if activity.prepares is some(target) { found.get_or_insert(target, []).push(name) }
  }

  found
}
