// Finds the edits behind a failure.
//
// An activity can have a share in a failure, and an edit is behind the failure if it raised such a
// share and later edits haven't taken all of that back. So removing a warm-up or a charge counts,
// just as adding a switch-off or a drain does. For a level, what's left of those rises is the
// edit's amount.
//
// So is the edit that took away a mode that's needed, even if a later switch has taken its share.
//
// An edit that the author hadn't seen is also behind the failure if it altered what their own edit
// does, as by unlinking a preparation that they expected to carry.
import ./activity { Activity, Name }
import ./history { Matches }
import ./levels { Breach }
import ./modes { Fault }
import ./plan { Change }
import ./ranking
import ./replay { Failure }
import ./rewind { Need, Rewind }
import ./satellite { Mode }
import ./state { Revision, State }

// The ways to have a share in a failure. A `remedy` is a switch that would have prevented it, so
// its share is negative.
type Part = level | need | switch(Mode) | remedy

const parts: List<Part> = all_parts()

fn all_parts() -> List<Part> {
  [Part.level, :need, :remedy] + Mode.all.map(mode => Part.switch(mode))
}

pub fn needs(failure: Failure, activity: Activity) -> Bool { share(failure, :need, activity) > 0 }

pub fn switches(failure: Failure, activity: Activity) -> Bool {
  Mode.all.any(mode => share(failure, :switch(mode), activity) > 0)
}

fn share(failure: Failure, part: Part, activity: Activity?) -> Int {
  present = activity else return 0
  match failure {
    :breach(breach) => if part is :level { share_of_breach(breach, present) } else { 0 }
    :fault(fault) => if not plays(fault, part, present) {
      0
    } else if part is :remedy {
      -1
    } else {
      1
    }
  }
}

// How far the activity has pushed the level toward the limit that it passed.
fn share_of_breach(breach: Breach, activity: Activity) -> Int {
  added = levels.added_by(activity, breach.resource, breach.second)
  if breach.level < breach.resource.lowest { -added } else { added }
}

fn plays(fault: Fault, part: Part, activity: Activity) -> Bool {
  Fault { equipment, instant, trouble } = fault
  made = modes.switches(activity, equipment)
  match (trouble, part) {
    (:clash, :switch(mode)) => made.has((instant, mode))
    (:unmet(unmet), :switch(mode)) => mode == unmet.found and made.has((unmet.since, mode))
    (:unmet(unmet), :remedy) => modes.last_switch(activity, equipment, instant) is some((at, mode))
      and at > unmet.since
      and mode == unmet.needed
    (:unmet(unmet), :need) => activity.work.requires.of(equipment) == unmet.needed
      and modes.first_needed_instant(activity) <= instant < modes.end_instant(activity)
    (:clash, :need | :remedy) | (_, :level) => false
  }
}

// It's shown changes from the newest to the oldest. `lowest` has the least that each share has been
// since then.
type Tracer { failure: Failure, lowest: Map<(Name, Part), Int> = Map() }

// How far the change raised a share, less what has been taken back since.
fn Tracer.lasting_rise(edit self, name: Name, part: Part, change: Change) -> Int {
  (before, after) = (share(@failure, part, change.before), share(@failure, part, change.after))
  if before == after { return 0 }
  edit lowest = @lowest.get_or_insert((name, part), after)
  lowest = min(lowest, after)
  max(lowest - before, 0)
}

fn Tracer.is_behind(edit self, name: Name, change: Change) -> Bool {
  var is_behind = false
  for part in parts {
    if @lasting_rise(name, part, change) > 0 { is_behind = true }
  }

  is_behind
}

// The activities of the refused edit that are behind its failure, and the accepted edits that are.
pub data Blame { proposed: List<Name>, accepted: Matches }

pub fn find(saved: State, base: Revision, proposed: Map<Name, Change>, failure: Failure) -> Blame {
  var tracer = Tracer { failure }
  names = proposed.filter((name, change) => tracer.is_behind(name, change)).keys().sorted()
  if failure is :breach(_) {
    ranked = ranking.search(saved, (revision, name, change) => {
      rise = tracer.lasting_rise(name, :level, change)
      if rise > 0 or (revision > base and redirects(name, change, proposed)) { rise } else { none }
    })

    return Blame { proposed: names, accepted: ranked }
  }

  var rewind = unmet_need(failure).map(need => Rewind(need, saved.activities.all().values()))
  accepted = history.search(saved, 0, (revision, changes) => {
    takers = if edit rewind is some(it) { it.undo(changes) } else { Set<Name>() }
    behind = changes.filter(((name, change)) => {
      tracer.is_behind(name, change)
        or takers.has(name)
        or (revision > base and redirects(name, change, proposed))
    })

    behind.map(it => it.0)
  })

  Blame { proposed: names, accepted }
}

fn unmet_need(failure: Failure) -> Need? {
  :fault(Fault { equipment, instant, trouble: :unmet(unmet) }) = failure else return none
  Need { equipment, mode: unmet.needed, instant }
}

// Whether a change was to an activity that the refused edit changes too, or to a link to one.
fn redirects(name: Name, change: Change, proposed: Map<Name, Change>) -> Bool {
  targets = [change.before?.prepares, change.after?.prepares]
  proposed.has(name)
    or (targets[0] != targets[1]
      and targets.any(end => end is some(target) and proposed.has(target)))
}
