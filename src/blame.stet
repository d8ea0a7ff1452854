// Finds the edits behind a failure.
//
// An activity can have a share in a failure, and an edit is behind the failure if it raised such a
// share and later edits haven't taken all of that back. So removing a warm-up or a charge counts,
// just as adding a switch-off or a drain does.
import ./activity { Activity, Name }
import ./history { Matches }
import ./levels { Breach }
import ./modes { Fault }
import ./plan { Change }
import ./replay { Failure }
import ./state { State }

// The ways to have a share in a failure. A `remedy` is a switch that would have prevented it, so
// its share is negative.
pub type Part = level | need | switch | remedy

pub fn share(failure: Failure, part: Part, activity: Activity?) -> Int {
  present = activity else return 0
  match failure {
    :breach(breach) => if part is :level { share_of_breach(breach, present) } else { 0 }
    :fault(fault) => if not plays(fault, part, present) {
      0
    } else if part is :remedy {
      -1
    } else {
      1
    }
  }
}

// How far the activity has pushed the level toward the limit that it passed.
fn share_of_breach(breach: Breach, activity: Activity) -> Int {
  added = levels.added_by(activity, breach.resource, breach.second)
  if breach.level < breach.resource.lowest { -added } else { added }
}

fn plays(fault: Fault, part: Part, activity: Activity) -> Bool {
  Fault { equipment, instant, trouble } = fault
  switches = modes.switches(activity, equipment)
  match (trouble, part) {
    (:clash, :switch) => switches.any(((at, mode)) => at == instant and mode is not none)
    (:unmet(unmet), :switch) =>
      switches.any(((at, mode)) => at == unmet.since and mode == unmet.found)
    (:unmet(unmet), :remedy) =>
      switches.any(((at, mode)) => unmet.since < at <= instant and mode == unmet.needed)
    (:unmet(unmet), :need) => activity.work.requires.of(equipment) == unmet.needed
      and modes.first_needed_instant(activity) <= instant < modes.end_instant(activity)
    (:clash, :need | :remedy) | (_, :level) => false
  }
}

// It's shown changes from the newest to the oldest. `lowest` has the least that each share has been
// since then.
type Tracer { failure: Failure, lowest: Map<(Name, Part), Int> = Map() }

fn Tracer.is_behind(edit self, name: Name, change: Change) -> Bool {
  var is_behind = false
  for part in Part.all {
    (before, after) = (share(@failure, part, change.before), share(@failure, part, change.after))
    if before == after { continue }
    edit lowest = @lowest.get_or_insert((name, part), after)
    lowest = min(lowest, after)
    if lowest > before { is_behind = true }
  }

  is_behind
}

// The activities of the refused edit that are behind its failure, and the accepted edits that are.
pub data Blame { proposed: List<Name>, accepted: Matches }

pub fn find(saved: State, proposed: Map<Name, Change>, failure: Failure) -> Blame {
  var tracer = Tracer { failure }
  names = proposed.filter((name, change) => tracer.is_behind(name, change)).keys().sorted()
  accepted = history.search(saved, 0, (name, change) => tracer.is_behind(name, change))
  Blame { proposed: names, accepted }
}
