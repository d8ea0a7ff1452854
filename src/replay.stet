// Replays a whole plan, and finds the first thing that goes wrong.
import ./activity { Activity }
import ./levels { Breach }
import ./modes { Fault }
import ./satellite { Equipment, Resource }

pub type Failure = breach(Breach) | fault(Fault)

// A level comes from the seconds that have passed, so it's read at a second's first instant.
pub fn Failure.instant(self) -> Int {
  match self {
    :breach(breach) => 3 * breach.second
    :fault(fault) => fault.instant
  }
}

pub spec fn is_sound_at(activities: [Activity], instant: Int) -> Bool {
  (every resource: Resource { levels.is_within_limits(activities, resource, instant / 3) })
    and every equipment: Equipment { modes.is_fine(activities, equipment, instant) }
}

// Every requirement is met for its whole duration, and both levels are always within their limits.
pub spec fn is_sound(activities: [Activity]) -> Bool {
  every instant: Int { instant < 0 or is_sound_at(activities, instant) }
}

pub spec fn Failure.is_true_of(self, activities: [Activity]) -> Bool {
  match self {
    :breach(Breach { resource, second, level }) => second > 0
      and level == levels.level(activities, resource, second)
      and not levels.is_within_limits(activities, resource, second)
    :fault(fault) => fault.is_true_of(activities)
      and fault.instant >= 0
      and not modes.is_fine(activities, fault.equipment, fault.instant)
  }
}

// Levels come before equipment, and each is in the order of its table.
spec fn Failure.wins_ties(self, activities: [Activity]) -> Bool {
  match self {
    :breach(breach) => every resource: Resource {
      Int(resource) >= Int(breach.resource)
        or levels.is_within_limits(activities, resource, breach.second)
    }
    :fault(fault) => (every resource: Resource {
      levels.is_within_limits(activities, resource, fault.instant / 3)
    })
      and every equipment: Equipment {
        Int(equipment) >= Int(fault.equipment)
          or modes.is_fine(activities, equipment, fault.instant)
      }
  }
}

pub fn first_failure(activities: [Activity]) -> Failure? {
  claim (result is none) == is_sound(activities)
  claim if result is some(failure) {
    failure.is_true_of(activities)
      and every instant in 0..failure.instant() { is_sound_at(activities, instant) }
  }

  claim if result is some(failure) { failure.wins_ties(activities) }

  var first: Failure? = none
  for resource in Resource.all {
    invariant if first is some(failure) { failure.is_true_of(activities) }

    if levels.first_breach(activities, resource) is some(breach) {
      first = earlier(first, :breach(breach))
    }
  }

  for equipment in Equipment.all {
    invariant every resource: Resource {
      every instant: Int {
        not is_before(instant, first) or levels.is_within_limits(activities, resource, instant / 3)
      }
    }

    if modes.first_fault(activities, equipment) is some(fault) {
      first = earlier(first, :fault(fault))
    }
  }

  prove if first is some(failure) { not is_sound_at(activities, failure.instant()) }
  first
}

spec fn is_before(instant: Int, failure: Failure?) -> Bool {
  instant >= 0 and match failure {
    none => true
    some(:breach(breach)) => instant < 3 * breach.second
    some(:fault(fault)) => instant < fault.instant
  }
}

fn earlier(known: Failure?, found: Failure) -> Failure {
  if known is some(first) and first.instant() <= found.instant() { first } else { found }
}

// The store and a plan keep their activities in different orders.
pub proof fn order_is_ignored(one: [Activity], other: [Activity]) {
  require is_permutation(one, other)
  claim is_sound(one) == is_sound(other)

  prove every instant: Int { is_sound_at(one, instant) == is_sound_at(other, instant) } by {
    prove every resource: Resource {
      levels.level(one, resource, instant / 3) == levels.level(other, resource, instant / 3)
    } by {
      levels.order_is_ignored(one, other, resource, instant / 3)
    }

    prove every equipment: Equipment {
      modes.is_fine(one, equipment, instant) == modes.is_fine(other, equipment, instant)
    } by {
      modes.order_is_ignored(one, other, equipment, instant)
    }
  }
}
