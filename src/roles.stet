// Says what part an activity has in an equipment's fault, at the very instants that are at fault.
import ./activity { Activity, Name }
import ./change { Change }
import ./modes { Fault }
import ./plan { Plan }
import ./satellite { Mode }

// A `remedy` is a switch that would have prevented the fault.
type Role = need | switch(Mode) | remedy

const every_role: List<Role> = [Role.need, :remedy] + Mode.all.map(mode => Role.switch(mode))

fn plays(fault: Fault, role: Role, version: Activity?) -> Bool {
  activity = version else return false
  Fault { equipment, instant, trouble } = fault
  made = modes.switches(activity, equipment)
  match (trouble, role) {
    (:clash, :switch(mode)) => made.has((instant, mode))
    (:clash, :need | :remedy) => false
    (:unmet(unmet), :switch(mode)) => mode == unmet.found and made.has((unmet.since, mode))
    (:unmet(unmet), :remedy) => modes.last_switch(activity, equipment, instant) is some((at, mode))
      and at > unmet.since
      and mode == unmet.needed
    (:unmet(unmet), :need) => activity.work.requires.of(equipment) == unmet.needed
      and modes.first_needed_instant(activity) <= instant < modes.end_instant(activity)
  }
}

// A fault, and the refused plan's activities that have its need or make its switches, by name.
pub data Parties { fault: Fault, needed_by: List<Name>, switched_by: List<Name> }

pub fn Parties.new(fault: Fault, refused: Plan) -> Parties {
  needing = refused.activities.filter((_, each) => plays(fault, :need, each))
  switching = refused.activities.filter((_, each) => {
    Mode.all.any(mode => plays(fault, :switch(mode), each))
  })

  Parties { fault, needed_by: needing.keys().sorted(), switched_by: switching.keys().sorted() }
}

// It has to be shown every change, from the newest to the oldest. `mended` has the roles in which
// one of those has undone some harm.
pub type RoleTracer { fault: Fault, mended: Set<(Name, Role)> = Set() }

pub fn RoleTracer.new(fault: Fault) -> RoleTracer { RoleTracer { fault } }

// Whether the change added a need or a switch that's at fault, or took away a remedy, and no later
// change has undone that.
pub fn RoleTracer.did_lasting_harm(edit self, name: Name, change: Change) -> Bool {
  var did_harm = false
  for role in every_role {
    (played, now_plays) = (plays(@fault, role, change.before), plays(@fault, role, change.after))
    if played == now_plays { continue }
    is_harm = if role is :remedy { played } else { now_plays }
    if not is_harm {
      @mended.add((name, role))
    } else if not @mended.has((name, role)) {
      did_harm = true
    }
  }

  did_harm
}
