// Replays the mode of one piece of equipment.
//
// Each second has three instants. First the activities that end then make their switches, next
// those that start then make theirs, and last the requirements of those that start come into force.
// So one activity can follow another with no gap, and can switch on what it needs itself.
import ./activity { Activity }
import ./satellite { Equipment, Mode }

pub fn end_instant(activity: Activity) -> Int { 3 * activity.end() }
pub fn start_instant(activity: Activity) -> Int { 3 * activity.start + 1 }
pub fn first_needed_instant(activity: Activity) -> Int { 3 * activity.start + 2 }
pub fn second_of(instant: Int) -> Int { instant / 3 }

// The two instants at which an activity can switch the equipment, and the mode that it sets, if
// any.
pub fn switches(activity: Activity, equipment: Equipment) -> [(Int, Mode?); 2] {
  [
    (start_instant(activity), activity.work.on_start.of(equipment)),
    (end_instant(activity), activity.work.on_end.of(equipment)),
  ]
}

// The activity's last switch of the equipment, up to and including this instant.
pub fn last_switch(activity: Activity, equipment: Equipment, instant: Int) -> (Int, Mode)? {
  made = switches(activity, equipment)
  (at, mode) = try made.last_where(it => it.0 <= instant and it.1 is not none)
  (at, try mode)
}

// The claims use the definitions from here to `is_fine`.

spec fn sets(activity: Activity, equipment: Equipment, mode: Mode, instant: Int) -> Bool {
  Activity { start, work, .. } = activity
  (instant == 3 * start + 1 and work.on_start.of(equipment) == mode)
    or (instant == 3 * (start + work.duration) and work.on_end.of(equipment) == mode)
}

spec fn needs(activity: Activity, equipment: Equipment, mode: Mode, instant: Int) -> Bool {
  Activity { start, work, .. } = activity
  3 * start + 2 <= instant < 3 * (start + work.duration) and work.requires.of(equipment) == mode
}

spec fn is_set(activities: [Activity], equipment: Equipment, mode: Mode, instant: Int) -> Bool {
  (instant == 0 and mode == equipment.initial)
    or any activity in activities { sets(activity, equipment, mode, instant) }
}

spec fn is_needed(activities: [Activity], equipment: Equipment, mode: Mode, instant: Int) -> Bool {
  any activity in activities { needs(activity, equipment, mode, instant) }
}

// Whether the latest switch, up to this instant, was to this mode.
pub spec fn is_in(activities: [Activity], equipment: Equipment, mode: Mode, instant: Int) -> Bool {
  if instant < 0 { return false }
  if any each: Mode { is_set(activities, equipment, each, instant) } {
    is_set(activities, equipment, mode, instant)
  } else {
    is_in(activities, equipment, mode, instant - 1)
  }
}

// The equipment is in just one mode, and no activity needs another.
pub spec fn is_fine(activities: [Activity], equipment: Equipment, instant: Int) -> Bool {
  any mode: Mode {
    is_in(activities, equipment, mode, instant) and every other: Mode {
      other == mode
        or (not is_in(activities, equipment, other, instant)
          and not is_needed(activities, equipment, other, instant))
    }
  }
}

pub proof fn order_is_ignored(
  one: [Activity],
  other: [Activity],
  equipment: Equipment,
  instant: Int,
) {
  require is_permutation(one, other)
  claim every mode: Mode {
    is_in(one, equipment, mode, instant) == is_in(other, equipment, mode, instant)
  }

  claim is_fine(one, equipment, instant) == is_fine(other, equipment, instant)
  decreases instant + 1

  permutation_has_same_items(one, other)
  prove every mode: Mode {
    is_set(one, equipment, mode, instant) == is_set(other, equipment, mode, instant)
  }

  if instant >= 0 { order_is_ignored(one, other, equipment, instant - 1) }
}

// Nothing switches the equipment after `since`, up to and including `until`.
spec fn is_left_alone(
  activities: [Activity],
  equipment: Equipment,
  since: Int,
  until: Int,
) -> Bool {
  every at in since + 1..=until {
    every mode: Mode { not is_set(activities, equipment, mode, at) }
  }
}

// An activity needs one mode, but the latest switch, at the instant `since`, was to another.
pub data Unmet { needed: Mode, found: Mode, since: Int }

// In a clash, the equipment is switched to two modes at the same instant.
pub type Trouble = unmet(Unmet) | clash

pub data Fault { equipment: Equipment, instant: Int, trouble: Trouble }

pub spec fn Fault.is_true_of(self, activities: [Activity]) -> Bool {
  match @trouble {
    :unmet(Unmet { needed, found, since }) => needed != found
      and is_needed(activities, @equipment, needed, @instant)
      and is_in(activities, @equipment, found, @instant)
      and is_set(activities, @equipment, found, since)
      and since <= @instant
      and is_left_alone(activities, @equipment, since, @instant)
    :clash => any one: Mode {
      is_set(activities, @equipment, one, @instant) and any other: Mode {
        other != one and is_set(activities, @equipment, other, @instant)
      }
    }
  }
}

// A switch to a mode, or else a need for that mode, which lasts to just before `needed_until`.
data Event { instant: Int, mode: Mode, needed_until: Int? = none }

spec fn Event.sets(self, mode: Mode, instant: Int) -> Bool {
  @needed_until is none and @mode == mode and @instant == instant
}

spec fn Event.needs(self, mode: Mode, instant: Int) -> Bool {
  @needed_until is some(until) and @mode == mode and @instant <= instant < until
}

// A need never begins at an instant that can have a switch.
spec fn Event.is_well_timed(self) -> Bool {
  if @needed_until is some(until) {
    @instant % 3 == 2 and 0 < @instant < until
  } else {
    @instant % 3 != 2 and 0 < @instant
  }
}

// The events have all of the activities' switches and needs, and no others.
spec fn stand_for(events: [Event], activities: [Activity], equipment: Equipment) -> Bool {
  (every event in events { event.is_well_timed() }) and every mode: Mode {
    every instant: Int {
      (any event in events { event.sets(mode, instant) })
          == (any activity in activities { sets(activity, equipment, mode, instant) })
        and (any event in events { event.needs(mode, instant) })
          == is_needed(activities, equipment, mode, instant)
    }
  }
}

fn events_in_order(activities: [Activity], equipment: Equipment) -> List<Event> {
  claim stand_for(result, activities, equipment)
  claim every j in 0..result.size {
    every i in 0..j { result[i].instant <= result[j].instant }
  }

  var events = List<Event>()
  for done, activity in activities {
    invariant stand_for(events, activities[..done], equipment)

    if activity.work.on_start.of(equipment) is some(mode) {
      events.push(Event { instant: start_instant(activity), mode })
    }

    if activity.work.on_end.of(equipment) is some(mode) {
      events.push(Event { instant: end_instant(activity), mode })
    }

    if activity.work.requires.of(equipment) is some(mode) {
      needed_until = end_instant(activity)
      events.push(Event { instant: first_needed_instant(activity), mode, needed_until })
    }
  }

  events.sort_by_int(event => event.instant)
  events
}

// The mode once that second's switches have been made.
pub fn mode_at(activities: [Activity], equipment: Equipment, second: Size) -> Mode {
  claim is_in(activities, equipment, result, 3 * second + 2)

  events = events_in_order(activities, equipment)
  var mode = equipment.initial
  spec var since = 0
  for done, event in events {
    invariant 0 <= since <= 3 * second + 2 and is_set(activities, equipment, mode, since)
    invariant every i in 0..done {
      events[i].needed_until is not none or events[i].instant <= since
    }

    if second_of(event.instant) > second { break }
    if event.needed_until is none {
      mode = event.mode
      spec since = event.instant
    }
  }

  prove every at in since..=3 * second + 2 { is_in(activities, equipment, mode, at) }
  mode
}

pub fn first_fault(activities: [Activity], equipment: Equipment) -> Fault? {
  claim every instant: Int {
    instant < 0
      or is_fine(activities, equipment, instant)
      or (result is some(fault) and fault.instant <= instant)
  }

  claim if result is some(fault) {
    fault.equipment == equipment
      and fault.instant >= 0
      and not is_fine(activities, equipment, fault.instant)
  }

  claim if result is some(fault) { fault.is_true_of(activities) }

  events = events_in_order(activities, equipment)

  // Until something fails, every need is for the current mode, so only the longest one matters.
  var mode = equipment.initial, since = 0, held_until = 0
  for done, event in events {
    spec now = if done == 0 { 0 } else { events[done - 1].instant }

    invariant 0 <= since <= now and is_set(activities, equipment, mode, since)
    invariant every i in 0..done {
      if events[i].needed_until is some(until) {
        until <= held_until and (events[i].mode == mode or until <= since)
      } else {
        events[i].instant < since or (events[i].instant == since and events[i].mode == mode)
      }
    }

    invariant since > 0 or mode == equipment.initial
    invariant every at in now..held_until { is_needed(activities, equipment, mode, at) }
    invariant every at in 0..now { is_fine(activities, equipment, at) }

    prove every at in since..event.instant {
      every other: Mode { is_in(activities, equipment, other, at) == (other == mode) }
    }

    prove every at in now..event.instant { is_fine(activities, equipment, at) }

    instant = event.instant
    if event.needed_until is some(until) {
      if event.mode != mode {
        unmet = Unmet { needed: event.mode, found: mode, since }
        return Fault { equipment, instant, trouble: :unmet(unmet) }
      }

      held_until = max(held_until, until)
    } else {
      if event.mode != mode and instant == since {
        return Fault { equipment, instant, trouble: :clash }
      }

      if event.mode != mode and instant < held_until {
        unmet = Unmet { needed: mode, found: event.mode, since: instant }
        return Fault { equipment, instant, trouble: :unmet(unmet) }
      }

      mode = event.mode
      since = instant
    }
  }

  prove every at: Int { at < since or is_fine(activities, equipment, at) } by {
    if at >= since { stays(activities, equipment, mode, since, at) }
  }

  none
}

// Equipment stays in a mode until it's switched again.
proof fn stays(activities: [Activity], equipment: Equipment, mode: Mode, since: Int, until: Int) {
  require 0 <= since <= until
  require every other: Mode {
    is_set(activities, equipment, other, since) == (other == mode)
  }

  require is_left_alone(activities, equipment, since, until)
  claim every other: Mode {
    is_in(activities, equipment, other, until) == (other == mode)
  }

  decreases until - since

  if until > since { stays(activities, equipment, mode, since, until - 1) }
}
