// Finds the edits behind a failure.
//
// An activity can have a share in a failure, and an edit is behind the failure if it raised such a
// share and later edits haven't taken all of that back. So removing a warm-up or a charge counts,
// just as adding a switch-off or a drain does. For a level, the share is the activity's push, and
// what's left of those rises is the edit's amount.
//
// So is the edit that took away a mode that's needed, even if a later switch has taken its share.
// But it answers for a wrong switch only while that stays in the way.
//
// An edit that the author hadn't seen is also behind the failure if it altered what their own edit
// does, as by unlinking a preparation that they expected to carry. And where rates taper, it may
// have brought a level to its limit without pushing it at all, as by filling the battery earlier.
import ./activity { Activity, Name }
import ./history { Matches }
import ./levels { Breach }
import ./modes { Fault }
import ./plan { Change, Plan }
import ./pushes { Span }
import ./ranking
import ./replay { Failure }
import ./rewind { Need, Rewind }
import ./satellite { Mode, Resource }
import ./spoilers { Spoilers }
import ./state { Revision, State }

// The ways to have a share in a failure. A `remedy` is a switch that would have prevented it, so
// its share is negative. A `switch` is one at the very instant that's at fault, while an activity
// may stay `in_the_way` as it's moved about.
type Part = level | need | switch(Mode) | remedy | in_the_way

const fault_parts: List<Part> = all_fault_parts()

fn all_fault_parts() -> List<Part> {
  [Part.need, :remedy] + Mode.all.map(mode => Part.switch(mode))
}

pub fn needs(failure: Failure, activity: Activity) -> Bool {
  failure is :fault(fault) and plays(fault, :need, activity)
}

pub fn switches(failure: Failure, activity: Activity) -> Bool {
  failure is :fault(fault) and Mode.all.any(mode => plays(fault, :switch(mode), activity))
}

fn share(fault: Fault, part: Part, activity: Activity?) -> Int {
  if not plays(fault, part, activity else return 0) { return 0 }
  if part is :remedy { -1 } else { 1 }
}

fn plays(fault: Fault, part: Part, activity: Activity) -> Bool {
  Fault { equipment, instant, trouble } = fault
  made = modes.switches(activity, equipment)
  match (trouble, part) {
    (:clash, :switch(mode)) => made.has((instant, mode))
    (:unmet(unmet), :switch(mode)) => mode == unmet.found and made.has((unmet.since, mode))
    (:unmet(unmet), :remedy) => modes.last_switch(activity, equipment, instant) is some((at, mode))
      and at > unmet.since
      and mode == unmet.needed
    (:unmet(unmet), :need) => activity.work.requires.of(equipment) == unmet.needed
      and modes.first_needed_instant(activity) <= instant < modes.end_instant(activity)
    (:clash, :need | :remedy) | (_, :level | :in_the_way) => false
  }
}

// It's shown changes from the newest to the oldest. `lowest` has the least that each share has been
// since then.
type Tracer { lowest: Map<(Name, Part), Int> = Map() }

// How far the change raised a share, less what has been taken back since.
fn Tracer.lasting_rise(edit self, name: Name, part: Part, before: Int, after: Int) -> Int {
  if before == after { return 0 }
  edit lowest = @lowest.get_or_insert((name, part), after)
  lowest = min(lowest, after)
  max(lowest - before, 0)
}

fn Tracer.lasting_push(edit self, span: Span, name: Name, change: Change) -> Int {
  @lasting_rise(name, :level, span.push(change.before), span.push(change.after))
}

fn Tracer.put_in_the_way(edit self, spoilers: Spoilers, name: Name, change: Change) -> Bool {
  before = Int(spoilers.is_in_the_way(name, change.before))
  after = Int(spoilers.is_in_the_way(name, change.after))
  @lasting_rise(name, :in_the_way, before, after) > 0
}

// Whether the change left the activity in the way, and no later one has taken it out.
fn Tracer.has_stayed_in_the_way(self, spoilers: Spoilers, name: Name, change: Change) -> Bool {
  spoilers.is_in_the_way(name, change.after) and @lowest.get((name, :in_the_way)) != 0
}

fn Tracer.is_behind(
  edit self,
  fault: Fault,
  spoilers: Spoilers?,
  name: Name,
  change: Change,
) -> Bool {
  var is_behind = spoilers is some(it) and @put_in_the_way(it, name, change)
  for part in fault_parts {
    (before, after) = (share(fault, part, change.before), share(fault, part, change.after))
    if @lasting_rise(name, part, before, after) > 0 { is_behind = true }
  }

  is_behind
}

// The activities of the refused edit that are behind its failure, and the accepted edits that are.
// If a level failed, their pushes count from `since`.
pub data Blame { proposed: List<Name>, accepted: Matches, since: Size = 0 }

// `proposed` has the changes that turn the `latest` plan into the `refused` one, and `moved` has
// the activities that were moved on the way.
pub fn find(
  saved: State,
  base: Revision,
  latest: Plan,
  refused: Plan,
  proposed: Map<Name, Change>,
  moved: Set<Name>,
  failure: Failure,
) -> Blame {
  proved require every name: Name { plan.is_listed(proposed, latest, refused, name) }
  proved require failure.is_true_of(refused.activities.values())
  proved require every instant in 0..failure.instant() {
    replay.is_sound_at(refused.activities.values(), instant)
  }

  // A refusal for a level always names an activity of the refused edit.
  claim if failure is :breach(_) and replay.is_sound(latest.activities.values()) {
    result.proposed.size > 0
  }

  claim if failure is :breach(breach) {
    result.since < breach.second
      and Span { breach, since: result.since }.is_between(
        latest.activities.values(),
        refused.activities.values(),
      )
  }

  match failure {
    :breach(breach) => {
      span = Span(breach, latest.activities.values(), refused.activities.values())
      prove if replay.is_sound(latest.activities.values()) {
        any name: Name {
          span.pushed(refused.activities.get(name)) > span.pushed(latest.activities.get(name))
        }
      } by {
        prove replay.is_sound_at(refused.activities.values(), 3 * span.since)
        prove replay.is_sound_at(latest.activities.values(), 3 * breach.second)
        pushes.some_push_rose(span, latest.activities, refused.activities)
      }

      of_breach(saved, base, proposed, moved, span)
    }
    :fault(fault) => of_fault(saved, base, refused, proposed, moved, fault)
  }
}

fn of_breach(
  saved: State,
  base: Revision,
  proposed: Map<Name, Change>,
  moved: Set<Name>,
  span: Span,
) -> Blame {
  claim result.since == span.since
  claim every name: Name {
    result.proposed.has(name)
      == (proposed.get(name) is some(change)
        and span.pushed(change.after) > span.pushed(change.before))
  }

  names = proposed.filter((_, change) => span.push(change.after) > span.push(change.before)).keys()

  lists_unseen_rates = base < saved.revision()
    and pushes.is_past_taper_limit(span.breach)
    and has_tapered(saved, proposed, span.breach.resource)

  // What the refused edit takes back doesn't count against an earlier one.
  var tracer = Tracer {}
  for name, change in proposed { _ = tracer.lasting_push(span, name, change) }
  ranked = ranking.search(saved, (revision, name, change) => {
    rise = tracer.lasting_push(span, name, change)
    is_unseen_cause = revision > base
      and (redirects(name, change, proposed, moved)
        or (lists_unseen_rates and alters_rates(change, span.breach)))
    if rise > 0 or is_unseen_cause { rise } else { none }
  })

  Blame { proposed: names.sorted(), accepted: ranked, since: span.since }
}

// Whether any activity in the history or the refused edit has a tapering rate for this resource.
// Each change's `before` is an earlier one's `after`, so one side is enough.
fn has_tapered(saved: State, proposed: Map<Name, Change>, resource: Resource) -> Bool {
  proposed.any((_, change) => change.after is some(it) and it.is_tapering(resource))
    or saved.changes.all().any(row => row.value().after is some(it) and it.is_tapering(resource))
}

// Whether a change added, removed, moved or revised something that had a rate before the breach.
fn alters_rates(change: Change, breach: Breach) -> Bool {
  Change { before, after } = change
  (before?.start != after?.start or before?.work != after?.work) and [before, after].any(side => {
    side is some(it) and it.rate(breach.resource) != 0 and it.start < breach.second
  })
}

fn of_fault(
  saved: State,
  base: Revision,
  refused: Plan,
  proposed: Map<Name, Change>,
  moved: Set<Name>,
  fault: Fault,
) -> Blame {
  spoilers = spoilers_of(fault, refused)
  var tracer = Tracer {}
  names = proposed.filter((name, change) => tracer.is_behind(fault, spoilers, name, change)).keys()
  var rewind = spoilers.map(it => Rewind(it.need, saved.activities.all().values()))
  accepted = history.search(saved, 0, (revision, changes) => {
    takers = if edit rewind is some(it) and spoilers is some(known) {
      it.undo(changes, (name, change) => tracer.has_stayed_in_the_way(known, name, change))
    } else {
      Set<Name>()
    }

    behind = changes.filter(((name, change)) => {
      tracer.is_behind(fault, spoilers, name, change)
        or takers.has(name)
        or (revision > base and redirects(name, change, proposed, moved))
    })

    behind.map(it => it.0)
  })

  Blame { proposed: names.sorted(), accepted }
}

// A clash has none.
fn spoilers_of(fault: Fault, refused: Plan) -> Spoilers? {
  Fault { equipment, instant, trouble: :unmet(unmet) } = fault else return none
  switched_by = refused.activities.filter((_, each) => switches(:fault(fault), each)).keys()
  Spoilers(
    Need { equipment, mode: unmet.needed, instant },
    refused.activities.values(),
    switched_by,
  )
}

// Whether a change was to an activity that the refused edit changes too, or to a link to one that
// it changes or moves. A link can carry back what an earlier operation moved, and then neither of
// its ends shows a change.
fn redirects(name: Name, change: Change, proposed: Map<Name, Change>, moved: Set<Name>) -> Bool {
  targets = [change.before?.prepares, change.after?.prepares]
  proposed.has(name)
    or (targets[0] != targets[1]
      and targets.any(end => end is some(target) and (proposed.has(target) or moved.has(target))))
}
