fn add(name: Name, start: Second) -> Operation {
  :add(Add { name, start, work: Flat(Work { duration: 10 }) })
}

fn move(name: Name, start: Second) -> Operation { :move(Move { name, start }) }
fn remove(name: Name) -> Operation { :remove(Named { name }) }

fn lengthen(name: Name, duration: activity.Length) -> Operation {
  :revise(Revise { name, work: Flat(Work { duration }) })
}

// Describes the plan after an edit, or else the refusal.
fn outcome(plan: Plan, team: Team, operations: [Operation]) -> Text {
  after = plan.edited(team, operations) catch refusal {
    return "{refusal.activity}: {refusal.reason}"
  }

  after.activities.map((name, each) => "{name} {each.start}-{each.end()}").sorted().join(", ")
}

test "operations take effect in order" {
  plan = Plan {}.edited(:imaging, [add("a", 0), add("b", 50)])
  expect outcome(plan, :imaging, [move("a", 5), lengthen("a", 20)]) == "a 5-25, b 50-60"
  expect outcome(plan, :imaging, [remove("a"), add("a", 7), remove("b")]) == "a 7-17"
  expect outcome(plan, :imaging, [remove("a"), move("a", 5)]) == "a: no_such_activity"
  expect outcome(plan, :power, [add("b", 0)]) == "b: name_taken"
}

test "a team can't edit another's activity" {
  plan = Plan {}.edited(:imaging, [add("a", 0)])
  expect outcome(plan, :power, [each(move("a", 5), lengthen("a", 20), remove("a"))])
    == "a: not_yours"
}

test "a full plan takes an activity only in place of another" {
  plan = Plan {}.edited(:power, List.filled_by(max_activities, i => add("a{i}", 0)))
  expect outcome(plan, :power, [add("b", 0)]) == "b: plan_full"
  expect plan.edited(:power, [remove("a0"), add("b", 0)]).activities.size == max_activities
}

test "changes lists what differs, and nothing else" {
  before = Plan {}.edited(:power, [add("a", 0), add("b", 0), add("c", 0)])
  after = before.edited(:power, [move("a", 0), move("b", 1), remove("c"), add("d", 4)])
  starts = changes(before, after).map((name, it) => (name, it.before?.start, it.after?.start))
  expect starts == [("b", 0, 1), ("c", 0, none), ("d", none, 4)]
}

test "nothing is changed in the frozen portion, or put there" {
  open = Plan {}.edited(:power, [add("sent", 99), add("next", 100)])
  plan = Plan { ..open, frozen_until: 100 }
  expect outcome(plan, :power, [each(move("sent", 200), lengthen("sent", 20), remove("sent"))])
    == "sent: frozen"

  expect outcome(plan, :power, [move("next", 99)]) == "next: frozen"
  expect outcome(plan, :power, [add("late", 99)]) == "late: frozen"
  expect outcome(plan, :power, [remove("next"), add("late", 100)]) == "late 100-110, sent 99-109"
}
