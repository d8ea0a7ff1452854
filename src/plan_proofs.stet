// The definitions and the lemma that the claims about an edit use. None of this runs.
part of plan

// Whatever starts before `until` in either plan is in the other too, with the same time and work.
spec fn same_before(until: Int, one: Map<Name, Activity>, other: Map<Name, Activity>) -> Bool {
  every name: Name {
    (a, b) = (one.get(name), other.get(name))
    if (a is some(it) and it.start < until) or (b is some(it) and it.start < until) {
      a?.start == b?.start and a?.work == b?.work and a?.team == b?.team
    }
  }
}

spec fn differ_only_in_times(before: Map<Name, Activity>, after: Map<Name, Activity>) -> Bool {
  every name: Name {
    (was, now) = (before.get(name), after.get(name))
    was?.team == now?.team and was?.work == now?.work and was?.prepares == now?.prepares
  }
}

// How far an activity has moved. One that isn't in both plans hasn't.
pub spec fn shift(before: Map<Name, Activity>, after: Map<Name, Activity>, name: Name?) -> Int {
  if name is some(it) and before.get(it) is some(was) and after.get(it) is some(now) {
    now.start - was.start
  } else {
    0
  }
}

// The activity has moved just as far as the one that it prepares, or not at all if there's none.
// The one exception is that the team whose activity it prepared has let it go.
pub spec fn follows(
  team: Team,
  before: Map<Name, Activity>,
  after: Map<Name, Activity>,
  name: Name,
) -> Bool {
  was = before.get(name) else return false
  now = after.get(name) else return false
  target = was.prepares else return now.prepares is none and now.start == was.start
  if now.prepares is none { return before.get(target)?.team == team }
  now.prepares == target
    and after.get(target)?.team == before.get(target)?.team
    and shift(before, after, name) == shift(before, after, target)
}

// Other teams' activities are still there and do the same work, and only a linked one has moved.
// None has a new link. Any activity that's new is this team's.
pub spec fn keeps_others(
  team: Team,
  before: Map<Name, Activity>,
  after: Map<Name, Activity>,
) -> Bool {
  every name: Name {
    if before.get(name) is some(was) and was.team != team {
      after.get(name) is some(now)
        and now.team == was.team
        and now.work == was.work
        and (was.prepares is not none or now == was)
        and (now.prepares is none or now.prepares == was.prepares)
    } else {
      after.get(name) is none or after.get(name)?.team == team
    }
  }
}

pub spec fn has_delay(operations: [Operation]) -> Bool {
  any operation in operations { operation is :delay(_) }
}

// Whether the team itself sets this activity's time or its link, or removes it. A delay may set the
// time of any of them, so `Draft.delay` has the claim that their preparations follow.
pub spec fn is_placed_by(operations: [Operation], name: Name) -> Bool {
  has_delay(operations)
    or any operation in operations { operation.name() == name and operation is not :revise(_) }
}

// Every activity follows, except the team's own that it has placed itself. This leaves out one
// that's linked to something that isn't in the plan, which no edit can leave behind.
pub spec fn carries_the_rest(
  team: Team,
  operations: [Operation],
  before: Map<Name, Activity>,
  after: Map<Name, Activity>,
) -> Bool {
  every name: Name {
    if before.get(name) is some(was) and not (was.team == team and is_placed_by(operations, name)) {
      follows(team, before, after, name)
        or (was.prepares is some(target) and not before.has(target))
    }
  }
}

proof fn carries_on(
  team: Team,
  operations: [Operation],
  done: Int,
  first: Map<Name, Activity>,
  second: Map<Name, Activity>,
  third: Map<Name, Activity>,
) {
  require 0 <= done < operations.size
  require keeps_others(team, first, second)
  require carries_the_rest(team, operations[..done], first, second)
  require carries_the_rest(team, [operations[done]], second, third)
  claim carries_the_rest(team, operations[..done + 1], first, third)
}
