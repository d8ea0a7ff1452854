// Follows the links from an activity back to its preparations.
import ./activity { Activity, Name }

// For each activity, those that have been linked to it. A link that's undone stays listed, so each
// is checked against the plan when it's followed.
pub type Links { by_target: Map<Name, Set<Name>> = Map() }

pub spec fn Links.lists(self, name: Name, target: Name) -> Bool {
  @by_target.get(target) is some(names) and names.has(name)
}

pub spec fn Links.covers(self, activities: Map<Name, Activity>) -> Bool {
  every name, activity in activities {
    if activity.prepares is some(target) { @lists(name, target) }
  }
}

pub fn Links.of(activities: Map<Name, Activity>) -> Links {
  claim result.covers(activities)

  var links = Links {}
  for name, activity in activities {
    if activity.prepares is some(target) { links.add(name, target) }
  }

  links
}

pub fn Links.add(edit self, name: Name, target: Name) {
  claim @lists(name, target)
  claim every other: Name {
    every to: Name {
      if (old self).lists(other, to) { @lists(other, to) }
    }
  }

  @by_target.get_or_insert(target, Set()).add(name)
}

pub fn Links.preparations_of(self, activities: Map<Name, Activity>, target: Name) -> List<Name> {
  proved require @covers(activities)
  claim every name: Name {
    result.has(name) == (activities.get(name)?.prepares == target)
  }

  listed = @by_target.get(target) else return []
  listed.keys().filter(name => activities.get(name)?.prepares == target)
}

spec fn prepares_one_of(activities: Map<Name, Activity>, name: Name, targets: Set<Name>) -> Bool {
  activities.get(name)?.prepares is some(target) and targets.has(target)
}

// Whether following exactly this many links from `name` ends at `root`.
spec fn leads_in(activities: Map<Name, Activity>, name: Name, root: Name, hops: Int) -> Bool {
  if hops <= 0 { return name == root }
  activities.get(name)?.prepares is some(target) and leads_in(activities, target, root, hops - 1)
}

// Whether it's `root`, or one of its preparations, or one of theirs, and so on.
pub spec fn leads_to(activities: Map<Name, Activity>, name: Name, root: Name) -> Bool {
  any hops: Size { leads_in(activities, name, root, hops) }
}

// Returns the `roots`, then their preparations, the preparations of those and so on.
pub fn Links.with_preparations(self, activities: Map<Name, Activity>, roots: [Name]) -> Set<Name> {
  proved require @covers(activities)
  claim every name: Name {
    result.has(name) == (roots.has(name) or prepares_one_of(activities, name, result))
  }

  claim every name: Name {
    result.has(name) == any root in roots { leads_to(activities, name, root) }
  }

  prove every root in roots { leads_in(activities, root, root, 0) }
  var found = Set.of(roots), waiting: List<Name> = copy roots
  while waiting.pop() is some(target) {
    invariant every root in roots { found.has(root) }
    invariant every name in waiting { found.has(name) }
    invariant every each in found {
      any root in roots {
        any hops in 0..found.size { leads_in(activities, each, root, hops) }
      }
    }

    invariant every name in found { roots.has(name) or prepares_one_of(activities, name, found) }
    invariant every name, activity in activities {
      if activity.prepares is some(to) and found.has(to) { found.has(name) or waiting.has(to) }
    }

    listed = @by_target.get(target) else continue
    for name in listed {
      invariant every root in roots { found.has(root) }
      invariant found.has(target) and every each in waiting { found.has(each) }
      invariant every each in found {
        any root in roots {
          any hops in 0..found.size { leads_in(activities, each, root, hops) }
        }
      }

      invariant every each in found { roots.has(each) or prepares_one_of(activities, each, found) }
      invariant every each, activity in activities {
        if activity.prepares is some(to) and found.has(to) {
          found.has(each) or waiting.has(to) or (to == target and _rest.has(each))
        }
      }

      if activities.get(name)?.prepares == target and found.add(name) { waiting.push(name) }
    }
  }

  prove every name: Name {
    every root in roots {
      every hops: Size {
        if leads_in(activities, name, root, hops) { found.has(name) }
      }
    }
  } by {
    misses_none(activities, found, name, root, hops)
  }

  found
}

proof fn misses_none(
  activities: Map<Name, Activity>,
  found: Set<Name>,
  name: Name,
  root: Name,
  hops: Int,
) {
  require found.has(root)
  require every each: Name {
    if prepares_one_of(activities, each, found) { found.has(each) }
  }

  claim if leads_in(activities, name, root, hops) { found.has(name) }
  decreases hops

  if hops > 0 and activities.get(name)?.prepares is some(target) {
    misses_none(activities, found, target, root, hops - 1)
  }
}
