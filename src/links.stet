// Follows the links from an activity back to its preparations.
import ./activity { Activity, Name }

// For each activity, those that have been linked to it. A link that's undone stays listed, so each
// is checked against the plan when it's followed.
pub type Links { by_target: Map<Name, Set<Name>> = Map() }

pub fn Links.of(activities: Map<Name, Activity>) -> Links {
  var links = Links {}
  for name, activity in activities {
    if activity.prepares is some(target) { links.add(name, target) }
  }

  links
}

pub fn Links.add(edit self, name: Name, target: Name) {
  @by_target.get_or_insert(target, Set()).add(name)
}

pub fn Links.preparations_of(self, activities: Map<Name, Activity>, target: Name) -> List<Name> {
  listed = @by_target.get(target) else return []
  listed.keys().filter(name => activities.get(name)?.prepares == target)
}

// Returns the activity, its preparations, their preparations and so on.
pub fn Links.with_preparations(self, activities: Map<Name, Activity>, root: Name) -> Set<Name> {
  var found = Set.of([root]), waiting: List<Name> = [root]
  while waiting.pop() is some(target) {
    for name in @by_target.get(target) else continue {
      if activities.get(name)?.prepares == target and found.add(name) { waiting.push(name) }
    }
  }

  found
}
