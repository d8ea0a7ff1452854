// Does an edit's operations, one at a time.
part of plan

// A plan in the middle of an edit.
type Draft {
  activities: Map<Name, Activity>,
  frozen_until: Second,
  links: Links,
  moved: Set<Name> = Set(),
}
  claim @links.covers(@activities)

fn Draft.apply(edit self, team: Team, operation: Operation) {
  claim if succeeds {
    meaning.is_step(old @activities, @frozen_until, team, operation, @activities)
  }

  claim if fails refusal {
    meaning.forbids(refusal, old @activities, @frozen_until, team, operation)
  }

  claim if succeeds { same_before(@frozen_until, old @activities, @activities) }
  claim if succeeds { keeps_others(team, old @activities, @activities) }
  claim if succeeds {
    carries_the_rest(team, [operation], old @activities, @activities)
  }

  // `moved` gains just what the operation moves, and loses nothing.
  claim if succeeds {
    every name: Name {
      @moved.has(name)
        == ((old @moved).has(name) or meaning.distance(old @activities, operation, name) != 0)
    }
  }

  match operation {
    :add(Add { name, start, work }) => @add(team, name, start, work.value)
    :move(Move { name, start }) => @move(team, name, start)
    :delay(Delay { name, by }) => @delay(team, name, by)
    :revise(Revise { name, work }) => @revise(team, name, work.value)
    :remove(Named { name }) => @remove(team, name)
    :link(Link { name, prepares }) => @link(team, name, prepares)
    :unlink(Named { name }) => @unlink(team, name)
  }
}

fn Draft.find(self, name: Name) -> Activity {
  @activities.get(name) else fail Refusal { reason: :no_such_activity, activity: name }
}

fn Draft.owned(self, team: Team, name: Name) -> Activity {
  activity = @find(name)
  if activity.team != team { fail Refusal { reason: :not_yours, activity: name } }
  activity
}

// Returns the activity, if this team may change it.
fn Draft.editable(self, team: Team, name: Name) -> Activity {
  activity = @owned(team, name)
  @check_open(name, activity.start)
  activity
}

fn Draft.check_open(self, name: Name, start: Second) {
  if start < @frozen_until { fail Refusal { reason: :frozen, activity: name } }
}

fn Draft.add(edit self, team: Team, name: Name, start: Second, work: Work) {
  if @activities.has(name) { fail Refusal { reason: :name_taken, activity: name } }
  @check_open(name, start)
  if @activities.size >= max_activities { fail Refusal { reason: :plan_full, activity: name } }
  @activities[name] = Activity { team, start, work }
}

fn Draft.move(edit self, team: Team, name: Name, start: Second) {
  spec asked = Operation.move(Move { name, start })
  claim if succeeds {
    meaning.is_step(old @activities, @frozen_until, team, asked, @activities)
  }

  claim if fails refusal {
    meaning.forbids(refusal, old @activities, @frozen_until, team, asked)
  }

  claim if succeeds { @activities.get(name)?.start == start }

  // Each other activity moves just as far as the one that it prepares, or else stays put.
  claim if succeeds {
    every other, was in old @activities {
      other == name
        or shift(old @activities, @activities, other)
          == shift(old @activities, @activities, was.prepares)
    }
  }

  claim differ_only_in_times(old @activities, @activities)
  claim same_before(@frozen_until, old @activities, @activities)
  claim keeps_others(team, old @activities, @activities)

  distance = start - @editable(team, name).start
  @check_open(name, start)
  if distance != 0 { @shift_all([name], distance, if_outside: :carried_too_far) }
}

fn Draft.delay(edit self, team: Team, name: Name, by: Lateness) {
  spec asked = Operation.delay(Delay { name, by })
  claim if succeeds {
    meaning.is_step(old @activities, @frozen_until, team, asked, @activities)
  }

  claim if fails refusal {
    meaning.forbids(refusal, old @activities, @frozen_until, team, asked)
  }

  // The team's activities from the named one on go exactly `by` seconds. Each other activity moves
  // just as far as the one that it prepares, or else stays put.
  claim if succeeds {
    (old @activities).get(name) is some(first) and every other, was in old @activities {
      shift(old @activities, @activities, other)
        == if was.team == team and was.start >= first.start {
          by
        } else {
          shift(old @activities, @activities, was.prepares)
        }
    }
  }

  // Nothing goes twice, and no preparation is left behind.
  claim if succeeds {
    every other, was in old @activities {
      gone = shift(old @activities, @activities, other)
      gone == by or (gone == 0 and shift(old @activities, @activities, was.prepares) == 0)
    }
  }

  claim differ_only_in_times(old @activities, @activities)
  claim same_before(@frozen_until, old @activities, @activities)
  claim keeps_others(team, old @activities, @activities)

  from = @editable(team, name).start
  delayed = @activities.filter_map((each, it) => if it.team == team and it.start >= from {
    some(each)
  } else {
    none
  })

  @shift_all(delayed, by, if_outside: :delayed_too_far)
}

// Moves these activities, their preparations, the preparations of those and so on, each just once.
fn Draft.shift_all(edit self, roots: [Name], distance: Int, if_outside: Reason) {
  claim if succeeds {
    every name: Name {
      @moved.has(name)
        == ((old @moved).has(name)
          or any root in roots { links.leads_to(old @activities, name, root) })
    }
  }

  carried = @links.with_preparations(@activities, roots)
  for each in carried {
    invariant differ_only_in_times(old @activities, @activities)
    invariant same_before(@frozen_until, old @activities, @activities)
    invariant every other: Name {
      shift(old @activities, @activities, other)
        == if carried.has(other) and not _rest.has(other) { distance } else { 0 }
    }

    @carry(each, distance, if_outside)
  }

  @moved.add_all(carried)
}

fn Draft.carry(edit self, name: Name, distance: Int, if_outside: Reason) {
  edit activity = @activities[name]
  start = Second.of(activity.start + distance)
    else fail Refusal { reason: if_outside, activity: name }
  if min(start, activity.start) < @frozen_until {
    fail Refusal { reason: :frozen_preparation, activity: name }
  }

  activity.start = start
}

fn Draft.revise(edit self, team: Team, name: Name, work: Work) {
  @activities[name] = Activity { ..@editable(team, name), work }
}

fn Draft.remove(edit self, team: Team, name: Name) {
  spec asked = Operation.remove(Named { name })
  claim if succeeds {
    meaning.is_step(old @activities, @frozen_until, team, asked, @activities)
  }

  claim if fails refusal {
    meaning.forbids(refusal, old @activities, @frozen_until, team, asked)
  }

  _ = @editable(team, name)
  @activities.swap_remove(name)
  spec rest = @activities
  preparations = @links.preparations_of(@activities, name)
  for done, each in preparations {
    invariant every other: Name {
      @activities.get(other)
        == if rest.get(other) is some(was) and preparations[..done].has(other) {
          some(Activity { ..was, prepares: none })
        } else {
          rest.get(other)
        }
    }

    @activities[each].prepares = none
  }
}

// A link lets another team carry the preparation about, so only the preparation's team makes one.
fn Draft.link(edit self, team: Team, name: Name, prepares: Name) {
  preparation = @owned(team, name)
  _ = @find(prepares)
  @links.add(name, prepares)
  @activities[name] = Activity { ..preparation, prepares }
}

// The team at either end may undo a link.
fn Draft.unlink(edit self, team: Team, name: Name) {
  preparation = @find(name)
  is_for_us = preparation.prepares is some(target) and @activities.get(target)?.team == team
  if not is_for_us { _ = @owned(team, name) }
  @activities[name] = Activity { ..preparation, prepares: none }
}

// Since time only goes forward, this also rules out a circle of links.
fn Draft.check_links(self) {
  for name, activity in @activities {
    target = activity.prepares else continue
    if not (@activities.get(target) is some(prepared) and activity.end() <= prepared.start) {
      fail Refusal { reason: :late_preparation, activity: name }
    }
  }
}
