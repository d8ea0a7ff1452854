// Finds the changes that put an activity in the way of a mode that's needed. Unlike a switch that's
// at fault, an activity may stay in the way as it's moved about.
import ./activity { Activity, Name }
import ./change { Change }
import ./modes
import ./rewind { Need }

// The wrong switches that count are those from the instant of the last right one. If there's no
// right one, they're those of the activities that made the last switch.
type Scope = from(Int) | made_by(Set<Name>)

// It has to be shown every change, from the newest to the oldest. `cleared` has the activities that
// one of those took out of the way.
pub type SpoilerTracer { need: Need, scope: Scope, cleared: Set<Name> = Set() }

// The scope comes from the refused plan, so every version of an activity is judged alike.
pub fn SpoilerTracer.new(need: Need, refused: [Activity], switched_by: [Name]) -> SpoilerTracer {
  scope: Scope = match last_right_switch(need, refused) {
    some(instant) => :from(instant)
    none => :made_by(Set.of(switched_by))
  }

  SpoilerTracer { need, scope }
}

// A switch counts here even if its own activity switched away again.
fn last_right_switch(need: Need, activities: [Activity]) -> Int? {
  var instants: List<Int> = if need.equipment.initial == need.mode { [0] } else { [] }
  for activity in activities {
    for (at, mode) in modes.switches(activity, need.equipment) {
      if mode == need.mode and at <= need.instant { instants.push(at) }
    }
  }

  instants.max()
}

fn SpoilerTracer.is_in_the_way(self, name: Name, version: Activity?) -> Bool {
  activity = version else return false
  (at, mode) = modes.last_switch(activity, @need.equipment, @need.instant) else return false
  mode != @need.mode and match @scope {
    :from(instant) => at >= instant
    :made_by(names) => names.has(name)
  }
}

// Whether the change put the activity in the way, and no later one has taken it out.
pub fn SpoilerTracer.put_in_the_way(edit self, name: Name, change: Change) -> Bool {
  if not @is_in_the_way(name, change.before) { return @has_stayed_in_the_way(name, change) }
  if not @is_in_the_way(name, change.after) { @cleared.add(name) }
  false
}

// Whether the change left the activity in the way, and no later one has taken it out.
pub fn SpoilerTracer.has_stayed_in_the_way(self, name: Name, change: Change) -> Bool {
  @is_in_the_way(name, change.after) and not @cleared.has(name)
}
