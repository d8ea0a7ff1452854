// Says which activities are in the way of a mode that's needed.
import ./activity { Activity, Name }
import ./modes
import ./rewind { Need }

// The wrong switches that count are those from the instant of the last right one. If there's no
// right one, they're those of the activities that made the last switch.
type Scope = from(Int) | made_by(Set<Name>)

// It's worked out from the refused plan, and judges every version of an activity alike.
pub type Spoilers { pub readonly need: Need, scope: Scope }

pub fn Spoilers.new(need: Need, refused: [Activity], switched_by: [Name]) -> Spoilers {
  scope: Scope = match last_right_switch(need, refused) {
    some(instant) => :from(instant)
    none => :made_by(Set.of(switched_by))
  }

  Spoilers { need, scope }
}

// A switch counts here even if its own activity switched away again.
fn last_right_switch(need: Need, activities: [Activity]) -> Int? {
  var instants: List<Int> = if need.equipment.initial == need.mode { [0] } else { [] }
  for activity in activities {
    for (at, mode) in modes.switches(activity, need.equipment) {
      if mode == need.mode and at <= need.instant { instants.push(at) }
    }
  }

  instants.max()
}

pub fn Spoilers.is_in_the_way(self, name: Name, version: Activity?) -> Bool {
  activity = version else return false
  (at, mode) = modes.last_switch(activity, @need.equipment, @need.instant) else return false
  mode != @need.mode and match @scope {
    :from(instant) => at >= instant
    :made_by(names) => names.has(name)
  }
}
