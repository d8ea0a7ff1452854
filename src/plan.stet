// The plan, and the operations that an edit is made of.
import format { Flat }
import json { Json }
import ./activity { Activity, Name, Second, Team, Work }
import ./links { Links }
import ./meaning

// Every edit replays the whole plan, so this keeps edits quick.
pub const max_activities = 20_000

// An activity is frozen, as a whole, if it starts before `frozen_until`.
pub data Plan { activities: Map<Name, Activity> = Map(), frozen_until: Second = 0 }

pub type Lateness = Int where 1 <= it <= 10_000_000_000

pub data Add { name: Name, start: Second, work: Flat<Work> }
pub data Move { name: Name, start: Second }
pub data Delay { name: Name, by: Lateness }
pub data Revise { name: Name, work: Flat<Work> }
pub data Link { name: Name, prepares: Name }
pub data Named { name: Name }

pub type Operation =
  | add(Add)
  | move(Move)
  | delay(Delay)
  | revise(Revise)
  | remove(Named)
  | link(Link)
  | unlink(Named)

pub Operation is Json { tag = :member("op") }

// The activity that an operation names.
pub fn Operation.name(self) -> Name {
  match self {
    :add(Add { name, .. }) | :move(Move { name, .. }) | :revise(Revise { name, .. }) => name
    :delay(Delay { name, .. }) => name
    :remove(Named { name }) | :link(Link { name, .. }) | :unlink(Named { name }) => name
  }
}

pub fn Operation.link_target(self) -> Name? {
  if self is :link(link) { link.prepares } else { none }
}

pub table Reason     | words: Str {
  name_taken         | "is already in the plan"
  no_such_activity   | "isn't in the plan"
  not_yours          | "belongs to another team"
  frozen             | "is in the frozen portion, or would be"
  frozen_preparation | "is a preparation, and carrying it along would alter the frozen portion"
  out_of_range       | "is a preparation, and would be carried outside the sequence's times"
  delayed_too_far    | "would be delayed past the last of the sequence's times"
  late_preparation   | "has to end before the activity that it prepares starts"
  plan_full          | "doesn't fit, since the plan has as many activities as it can"
}

// The `error` that a client is sent.
pub fn Reason.code(self) -> Text {
  if self is :delayed_too_far { "out_of_range" } else { @name }
}

// Why an operation can't be done, and the activity that's in its way.
pub data Refusal { reason: Reason, activity: Name }

// Whatever starts before `until` in either plan is in the other too, with the same time and work.
spec fn same_before(until: Int, one: Map<Name, Activity>, other: Map<Name, Activity>) -> Bool {
  every name: Name {
    (a, b) = (one.get(name), other.get(name))
    if (a is some(it) and it.start < until) or (b is some(it) and it.start < until) {
      a?.start == b?.start and a?.work == b?.work and a?.team == b?.team
    }
  }
}

// How far an activity has moved. One that isn't in both plans hasn't.
pub spec fn shift(before: Map<Name, Activity>, after: Map<Name, Activity>, name: Name?) -> Int {
  if name is some(it) and before.get(it) is some(was) and after.get(it) is some(now) {
    now.start - was.start
  } else {
    0
  }
}

// The activity has moved just as far as the one that it prepares, or not at all if there's none.
// The one exception is that the team whose activity it prepared has let it go.
pub spec fn follows(
  team: Team,
  before: Map<Name, Activity>,
  after: Map<Name, Activity>,
  name: Name,
) -> Bool {
  was = before.get(name) else return false
  now = after.get(name) else return false
  target = was.prepares else return now.prepares is none and now.start == was.start
  if now.prepares is none { return before.get(target)?.team == team }
  now.prepares == target
    and after.get(target)?.team == before.get(target)?.team
    and shift(before, after, name) == shift(before, after, target)
}

// Other teams' activities are still there and do the same work, and only a linked one has moved.
// None has a new link. Any activity that's new is this team's.
pub spec fn keeps_others(
  team: Team,
  before: Map<Name, Activity>,
  after: Map<Name, Activity>,
) -> Bool {
  every name: Name {
    if before.get(name) is some(was) and was.team != team {
      after.get(name) is some(now)
        and now.team == was.team
        and now.work == was.work
        and (was.prepares is not none or now == was)
        and (now.prepares is none or now.prepares == was.prepares)
    } else {
      after.get(name) is none or after.get(name)?.team == team
    }
  }
}

pub spec fn has_delay(operations: [Operation]) -> Bool {
  any operation in operations { operation is :delay(_) }
}

// Whether the team itself sets this activity's time or its link, or removes it. A delay may set the
// time of any of them, so `Draft.delay` has the claim that their preparations follow.
pub spec fn is_placed_by(operations: [Operation], name: Name) -> Bool {
  has_delay(operations)
    or any operation in operations { operation.name() == name and operation is not :revise(_) }
}

// Every activity follows, except the team's own that it has placed itself. This leaves out one
// that's linked to something that isn't in the plan, which no edit can leave behind.
pub spec fn carries_the_rest(
  team: Team,
  operations: [Operation],
  before: Map<Name, Activity>,
  after: Map<Name, Activity>,
) -> Bool {
  every name: Name {
    if before.get(name) is some(was) and not (was.team == team and is_placed_by(operations, name)) {
      follows(team, before, after, name)
        or (was.prepares is some(target) and not before.has(target))
    }
  }
}

proof fn carries_on(
  team: Team,
  operations: [Operation],
  done: Int,
  first: Map<Name, Activity>,
  second: Map<Name, Activity>,
  third: Map<Name, Activity>,
) {
  require 0 <= done < operations.size
  require keeps_others(team, first, second)
  require carries_the_rest(team, operations[..done], first, second)
  require carries_the_rest(team, [operations[done]], second, third)
  claim carries_the_rest(team, operations[..done + 1], first, third)
}

// `moved` has each activity that an operation moved, delayed or carried, even if a later one put it
// back.
pub data Edited { plan: Plan, moved: Set<Name> }

// Returns the plan as it is after the operations, in order. It has yet to be replayed, and only
// that result has to be sound, so one operation may break what a later one mends.
pub fn Plan.edited(self, team: Team, operations: [Operation]) -> Edited {
  claim if succeeds {
    meaning.are_steps(@activities, @frozen_until, team, operations, result.plan.activities)
  }

  claim if fails refusal {
    meaning.is_fair(refusal, @activities, @frozen_until, team, operations)
  }

  claim if succeeds { result.plan.frozen_until == @frozen_until }
  claim if succeeds {
    same_before(@frozen_until, @activities, result.plan.activities)
  }

  claim if succeeds { keeps_others(team, @activities, result.plan.activities) }
  claim if succeeds {
    carries_the_rest(team, operations, @activities, result.plan.activities)
  }

  claim if succeeds {
    every _, activity in result.plan.activities {
      if activity.prepares is some(name) {
        result.plan.activities.get(name) is some(target)
          and activity.start + activity.work.duration <= target.start
      }
    }
  }

  var draft = Draft {
    activities: @activities,
    frozen_until: @frozen_until,
    links: Links.of(@activities),
  }

  for done, operation in operations {
    invariant meaning.are_steps(
      @activities,
      @frozen_until,
      team,
      operations[..done],
      draft.activities,
    )
    invariant same_before(@frozen_until, @activities, draft.activities)
    invariant keeps_others(team, @activities, draft.activities)
    invariant carries_the_rest(team, operations[..done], @activities, draft.activities)

    spec earlier = draft.activities
    draft.apply(team, operation)
    proof carries_on(team, operations, done, @activities, earlier, draft.activities)
  }

  draft.check_links()

  plan = Plan { activities: take draft.activities, frozen_until: @frozen_until }
  Edited { plan, moved: take draft.moved }
}

// A plan in the middle of an edit.
type Draft {
  activities: Map<Name, Activity>,
  frozen_until: Second,
  links: Links,
  moved: Set<Name> = Set(),
}
  claim @links.covers(@activities)

fn Draft.apply(edit self, team: Team, operation: Operation) {
  claim if succeeds {
    meaning.is_step(old @activities, @frozen_until, team, operation, @activities)
  }

  claim if fails refusal {
    meaning.forbids(refusal, old @activities, @frozen_until, team, operation)
  }

  claim if succeeds { same_before(@frozen_until, old @activities, @activities) }
  claim if succeeds { keeps_others(team, old @activities, @activities) }
  claim if succeeds {
    carries_the_rest(team, [operation], old @activities, @activities)
  }

  // `moved` gains just what the operation moves, and loses nothing.
  claim if succeeds {
    every name: Name {
      @moved.has(name)
        == ((old @moved).has(name) or meaning.distance(old @activities, operation, name) != 0)
    }
  }

  match operation {
    :add(Add { name, start, work }) => @add(team, name, start, work.value)
    :move(Move { name, start }) => @move(team, name, start)
    :delay(Delay { name, by }) => @delay(team, name, by)
    :revise(Revise { name, work }) => @revise(team, name, work.value)
    :remove(Named { name }) => @remove(team, name)
    :link(Link { name, prepares }) => @link(team, name, prepares)
    :unlink(Named { name }) => @unlink(team, name)
  }
}

fn Draft.find(self, name: Name) -> Activity {
  @activities.get(name) else fail Refusal { reason: :no_such_activity, activity: name }
}

fn Draft.owned(self, team: Team, name: Name) -> Activity {
  activity = @find(name)
  if activity.team != team { fail Refusal { reason: :not_yours, activity: name } }
  activity
}

// Returns the activity, if this team may change it.
fn Draft.editable(self, team: Team, name: Name) -> Activity {
  activity = @owned(team, name)
  @check_open(name, activity.start)
  activity
}

fn Draft.check_open(self, name: Name, start: Second) {
  if start < @frozen_until { fail Refusal { reason: :frozen, activity: name } }
}

fn Draft.add(edit self, team: Team, name: Name, start: Second, work: Work) {
  if @activities.has(name) { fail Refusal { reason: :name_taken, activity: name } }
  @check_open(name, start)
  if @activities.size >= max_activities { fail Refusal { reason: :plan_full, activity: name } }
  @activities[name] = Activity { team, start, work }
}

spec fn differ_only_in_times(before: Map<Name, Activity>, after: Map<Name, Activity>) -> Bool {
  every name: Name {
    (was, now) = (before.get(name), after.get(name))
    was?.team == now?.team and was?.work == now?.work and was?.prepares == now?.prepares
  }
}

fn Draft.move(edit self, team: Team, name: Name, start: Second) {
  spec asked = Operation.move(Move { name, start })
  claim if succeeds {
    meaning.is_step(old @activities, @frozen_until, team, asked, @activities)
  }

  claim if fails refusal {
    meaning.forbids(refusal, old @activities, @frozen_until, team, asked)
  }

  claim if succeeds { @activities.get(name)?.start == start }

  // Each other activity moves just as far as the one that it prepares, or else stays put.
  claim if succeeds {
    every other, was in old @activities {
      other == name
        or shift(old @activities, @activities, other)
          == shift(old @activities, @activities, was.prepares)
    }
  }

  claim differ_only_in_times(old @activities, @activities)
  claim same_before(@frozen_until, old @activities, @activities)
  claim keeps_others(team, old @activities, @activities)

  distance = start - @editable(team, name).start
  @check_open(name, start)
  if distance == 0 { return }
  carried = @links.with_preparations(@activities, [name])
  for each in carried {
    invariant differ_only_in_times(old @activities, @activities)
    invariant same_before(@frozen_until, old @activities, @activities)
    invariant every other: Name {
      shift(old @activities, @activities, other)
        == if carried.has(other) and not _rest.has(other) { distance } else { 0 }
    }

    @carry(each, distance, if_outside: :out_of_range)
  }

  @moved.add_all(carried)
}

fn Draft.delay(edit self, team: Team, name: Name, by: Lateness) {
  spec asked = Operation.delay(Delay { name, by })
  claim if succeeds {
    meaning.is_step(old @activities, @frozen_until, team, asked, @activities)
  }

  claim if fails refusal {
    meaning.forbids(refusal, old @activities, @frozen_until, team, asked)
  }

  // The team's activities from the named one on go exactly `by` seconds. Each other activity moves
  // just as far as the one that it prepares, or else stays put.
  claim if succeeds {
    (old @activities).get(name) is some(first) and every other, was in old @activities {
      shift(old @activities, @activities, other)
        == if was.team == team and was.start >= first.start {
          by
        } else {
          shift(old @activities, @activities, was.prepares)
        }
    }
  }

  // Nothing goes twice, and no preparation is left behind.
  claim if succeeds {
    every other, was in old @activities {
      gone = shift(old @activities, @activities, other)
      gone == by or (gone == 0 and shift(old @activities, @activities, was.prepares) == 0)
    }
  }

  claim differ_only_in_times(old @activities, @activities)
  claim same_before(@frozen_until, old @activities, @activities)
  claim keeps_others(team, old @activities, @activities)

  from = @editable(team, name).start
  delayed = @activities.filter_map((each, it) => if it.team == team and it.start >= from {
    some(each)
  } else {
    none
  })

  moved = @links.with_preparations(@activities, delayed)
  for each in moved {
    invariant differ_only_in_times(old @activities, @activities)
    invariant same_before(@frozen_until, old @activities, @activities)
    invariant every other: Name {
      shift(old @activities, @activities, other)
        == if moved.has(other) and not _rest.has(other) { by } else { 0 }
    }

    @carry(each, by, if_outside: :delayed_too_far)
  }

  @moved.add_all(moved)
}

fn Draft.carry(edit self, name: Name, distance: Int, if_outside: Reason) {
  edit activity = @activities[name]
  start = Second.of(activity.start + distance)
    else fail Refusal { reason: if_outside, activity: name }
  if min(start, activity.start) < @frozen_until {
    fail Refusal { reason: :frozen_preparation, activity: name }
  }

  activity.start = start
}

fn Draft.revise(edit self, team: Team, name: Name, work: Work) {
  @activities[name] = Activity { ..@editable(team, name), work }
}

fn Draft.remove(edit self, team: Team, name: Name) {
  spec asked = Operation.remove(Named { name })
  claim if succeeds {
    meaning.is_step(old @activities, @frozen_until, team, asked, @activities)
  }

  claim if fails refusal {
    meaning.forbids(refusal, old @activities, @frozen_until, team, asked)
  }

  _ = @editable(team, name)
  @activities.swap_remove(name)
  spec rest = @activities
  preparations = @links.preparations_of(@activities, name)
  for done, each in preparations {
    invariant every other: Name {
      @activities.get(other)
        == if rest.get(other) is some(was) and preparations[..done].has(other) {
          some(Activity { ..was, prepares: none })
        } else {
          rest.get(other)
        }
    }

    @activities[each].prepares = none
  }
}

// A link lets another team carry the preparation about, so only the preparation's team makes one.
fn Draft.link(edit self, team: Team, name: Name, prepares: Name) {
  preparation = @owned(team, name)
  _ = @find(prepares)
  @links.add(name, prepares)
  @activities[name] = Activity { ..preparation, prepares }
}

// The team at either end may undo a link.
fn Draft.unlink(edit self, team: Team, name: Name) {
  preparation = @find(name)
  is_for_us = preparation.prepares is some(target) and @activities.get(target)?.team == team
  if not is_for_us { _ = @owned(team, name) }
  @activities[name] = Activity { ..preparation, prepares: none }
}

// Since time only goes forward, this also rules out a circle of links.
fn Draft.check_links(self) {
  for name, activity in @activities {
    target = activity.prepares else continue
    if not (@activities.get(target) is some(prepared) and activity.end() <= prepared.start) {
      fail Refusal { reason: :late_preparation, activity: name }
    }
  }
}

// What an edit did to one activity. A side is none if the activity wasn't in the plan.
pub data Change { before: Activity?, after: Activity? }

// The activity that this one was linked to by the change, if any.
pub fn Change.new_target(self) -> Name? {
  if @before?.prepares != @after?.prepares { @after?.prepares } else { none }
}

// Whether it adds, removes, moves or revises the activity, and doesn't just change its link.
pub fn Change.alters_time_or_work(self) -> Bool {
  @before?.start != @after?.start or @before?.work != @after?.work
}

// Whether it does that to something that starts before this second.
pub fn Change.alters_before(self, until: Second) -> Bool {
  @alters_time_or_work()
    and [@before?.start, @after?.start].any(side => side is some(start) and start < until)
}

// Whether `found` has just what happened to this name.
pub spec fn is_listed(found: Map<Name, Change>, before: Plan, after: Plan, name: Name) -> Bool {
  (was, now) = (before.activities.get(name), after.activities.get(name))
  if found.get(name) is some(change) {
    was != now and change.before == was and change.after == now
  } else {
    was == now
  }
}

pub fn changes(before: Plan, after: Plan) -> Map<Name, Change> {
  claim every name: Name { is_listed(result, before, after, name) }

  var found = Map<Name, Change>()
  for name, activity in before.activities {
    invariant every other: Name {
      if before.activities.has(other) and not _rest.has(other) {
        is_listed(found, before, after, other)
      } else {
        not found.has(other)
      }
    }

    now = after.activities.get(name)
    if now != activity { found[name] = Change { before: activity, after: now } }
  }

  for name, activity in after.activities {
    invariant every other: Name {
      if before.activities.has(other) or not _rest.has(other) {
        is_listed(found, before, after, other)
      } else {
        not found.has(other)
      }
    }

    if not before.activities.has(name) { found[name] = Change { before: none, after: activity } }
  }

  found
}
