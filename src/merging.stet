// An edit is written against one revision, its base, and is applied to the latest. That's safe
// unless it would overwrite something that was accepted in between.
import ./activity { Activity, Name, Team }
import ./change { Change }
import ./history { Matches }
import ./meaning
import ./operation { Operation, Refusal }
import ./plan { Plan }
import ./state { Revision, State }

// NOTES.md's rule for merging. `unseen` is a change that was made to `name` after the base.
spec fn conflicts_with(team: Team, operation: Operation, name: Name, unseen: Change) -> Bool {
  Change { before, after } = unseen
  is_relinked = before?.prepares != after?.prepares
  match operation {
    :add(add) => add.name == name and after is none
    :move(move) => move.name == name and before?.start != after?.start
    :delay(_) => (before?.team == team or after?.team == team) and before?.start != after?.start
    :revise(revise) => revise.name == name and before?.work != after?.work
    :remove(removed) => removed.name == name or (is_relinked and after?.prepares == removed.name)
    :link(link) => (link.name == name and (is_relinked or after is none))
      or (link.prepares == name and after is none)
    :unlink(unlinked) => unlinked.name == name and (is_relinked or after is none)
  }
}

pub spec fn is_clear(saved: State, base: Revision, team: Team, operations: [Operation]) -> Bool {
  every key: (Revision, Name) {
    if key.0 > base and saved.changes.row(key) is some(unseen) {
      every operation in operations { not conflicts_with(team, operation, key.1, unseen) }
    }
  }
}

// Returns the edits since `base` that these operations would overwrite, if there are any.
pub fn conflicts(saved: State, base: Revision, team: Team, operations: [Operation]) -> Matches? {
  claim (result is none) == is_clear(saved, base, team, operations)

  by_name = operations.group_by(operation => operation.name())

  // Once an activity has been removed, its name may mean another one.
  link_targets = Set.of(operations.filter_map(operation => operation.link_target()))

  // What a delay moves depends on when all of the team's activities start.
  has_delay = operations.any(it => it is :delay(_))

  // A removal unlinks the activity's preparations.
  removed = Set.of(operations.filter(it => it is :remove(_)).map(it => it.name()))
  prove every name, ours in by_name {
    every operation in ours { operation.name() == name and operations.has(operation) }
  }

  prove every name in link_targets {
    any operation in operations { operation.link_target() == name }
  }

  prove every name in removed {
    any operation in operations { operation is :remove(it) and it.name == name }
  }

  history.conflicting_edits(saved, base, (name, unseen) => {
    (by_name.get(name) is some(ours) and ours.any(operation => overwrites(operation, unseen)))
      or (has_delay and reschedules(team, unseen))
      or (unseen.after is none and link_targets.has(name))
      or (unseen.new_target() is some(target) and removed.has(target))
  })
}

// Whether the change added, removed or moved one of this team's activities.
fn reschedules(team: Team, change: Change) -> Bool {
  Change { before, after } = change
  before?.start != after?.start and (before?.team == team or after?.team == team)
}

// `unseen` is a change to the activity that the operation names. Its time, its work and its link
// are merged separately, so one person can move it while another revises it.
fn overwrites(operation: Operation, unseen: Change) -> Bool {
  Change { before, after } = unseen
  match operation {
    :add(_) => after is none
    :move(_) => before?.start != after?.start
    :delay(_) => false  // Its conflicts go by team, and not by name.
    :revise(_) => before?.work != after?.work
    :link(_) | :unlink(_) => after is none or before?.prepares != after?.prepares
    :remove(_) => true
  }
}

spec fn is_linked_by(operations: [Operation], name: Name) -> Bool {
  any operation in operations { operation is :link(link) and link.name == name }
}

// Rule 5, from the side of whoever made the change. What they removed stays out of the plan. What's
// in the plan stays there, with the work and the link that they gave it, unless an edit in between
// has replaced those. It's at their time too, unless it's been carried along as a preparation. A
// delay may also move an activity of its own team that has since taken the name, which isn't the
// one that they changed.
spec fn is_kept(
  name: Name,
  theirs: Change,
  before: Map<Name, Activity>,
  operations: [Operation],
  after: Map<Name, Activity>,
) -> Bool {
  was = before.get(name) else return theirs.after is not none or not after.has(name)
  now = after.get(name) else return false
  is_preparation = was.prepares is not none or is_linked_by(operations, name)
  is_namesake = theirs.before?.team != was.team and theirs.after?.team != was.team
  now.team == was.team
    and (theirs.after?.work == theirs.before?.work or now.work == was.work)
    and (theirs.after?.prepares == theirs.before?.prepares
      or theirs.after?.prepares != was.prepares
      or now.prepares == was.prepares)
    and (theirs.after?.start == theirs.before?.start
      or is_preparation
      or (is_namesake and plan.has_delay(operations))
      or (now.start == was.start and now.prepares is none))
}

pub spec fn keeps_unseen(
  saved: State,
  base: Revision,
  before: Map<Name, Activity>,
  operations: [Operation],
  after: Map<Name, Activity>,
) -> Bool {
  every key: (Revision, Name) {
    if key.0 > base and saved.changes.row(key) is some(theirs) {
      is_kept(key.1, theirs, before, operations, after)
    }
  }
}

// An edit that has no conflicts overwrites nothing that was accepted after its base.
pub proof fn overwrites_nothing(
  saved: State,
  base: Revision,
  before: Plan,
  team: Team,
  operations: [Operation],
  after: Map<Name, Activity>,
) {
  require is_clear(saved, base, team, operations)
  require meaning.are_steps(before.activities, before.frozen_until, team, operations, after)
  claim keeps_unseen(saved, base, before.activities, operations, after)

  prove every key: (Revision, Name) {
    if key.0 > base and saved.changes.row(key) is some(theirs) {
      is_kept(key.1, theirs, before.activities, operations, after)
    }
  } by {
    if key.0 > base and saved.changes.row(key) is some(theirs) {
      keeps_one(key.1, theirs, before, team, operations, after)
    }
  }
}

proof fn keeps_one(
  name: Name,
  theirs: Change,
  before: Plan,
  team: Team,
  operations: [Operation],
  after: Map<Name, Activity>,
) {
  require every operation in operations { not conflicts_with(team, operation, name, theirs) }
  claim if meaning.are_steps(before.activities, before.frozen_until, team, operations, after) {
    is_kept(name, theirs, before.activities, operations, after)
  }

  decreases operations.size

  if operations.size > 0 {
    (earlier, last) = (operations[..operations.size - 1], operations[operations.size - 1])
    prove every draft: Map<Name, Activity> {
      if meaning.are_steps(before.activities, before.frozen_until, team, earlier, draft)
          and meaning.is_step(draft, before.frozen_until, team, last, after) {
        is_kept(name, theirs, before.activities, operations, after)
      }
    } by {
      keeps_one(name, theirs, before, team, earlier, draft)
      if meaning.is_step(draft, before.frozen_until, team, last, after) {
        step_keeps(name, theirs, draft, before.frozen_until, team, last, after)
      }
    }
  }
}

proof fn step_keeps(
  name: Name,
  theirs: Change,
  before: Map<Name, Activity>,
  frozen_until: Int,
  team: Team,
  operation: Operation,
  after: Map<Name, Activity>,
) {
  require not conflicts_with(team, operation, name, theirs)
  require meaning.is_step(before, frozen_until, team, operation, after)
  claim is_kept(name, theirs, before, [operation], after)

  // So a delay begins with the team's own activities.
  prove not meaning.forbids(
    Refusal { reason: :not_yours, activity: operation.name() },
    before,
    frozen_until,
    team,
    operation,
  )

  // So it isn't replaced by an `add`, or lost by being carried out of range.
  prove not meaning.forbids(
    Refusal { reason: :name_taken, activity: name },
    before,
    frozen_until,
    team,
    operation,
  )
  prove not meaning.forbids(
    Refusal {
      reason: if operation is :delay(_) { :delayed_too_far } else { :carried_too_far },
      activity: name,
    },
    before,
    frozen_until,
    team,
    operation,
  )
}
