import format { Flat }
import ./change

fn add(name: Name, start: Second) -> Operation {
  :add(Add { name, start, work: Flat(Work { duration: 10 }) })
}

fn move(name: Name, start: Second) -> Operation { :move(Move { name, start }) }
fn remove(name: Name) -> Operation { :remove(Named { name }) }
fn link(name: Name, prepares: Name) -> Operation { :link(Link { name, prepares }) }
fn unlink(name: Name) -> Operation { :unlink(Named { name }) }

fn lengthen(name: Name, duration: activity.Length) -> Operation {
  :revise(Revise { name, work: Flat(Work { duration }) })
}

// Describes the plan after an edit, or else the refusal.
fn outcome(plan: Plan, team: Team, operations: [Operation]) -> Text {
  after = plan.edited(team, operations) catch refusal {
    return "{refusal.activity}: {refusal.reason}"
  }

  after.plan.activities.map((name, each) => "{name} {each.start}-{each.end()}").sorted().join(", ")
}

test "operations take effect in order" {
  plan = Plan {}.edited(:imaging, [add("a", 0), add("b", 50)]).plan
  expect outcome(plan, :imaging, [move("a", 5), lengthen("a", 20)]) == "a 5-25, b 50-60"
  expect outcome(plan, :imaging, [remove("a"), add("a", 7), remove("b")]) == "a 7-17"
  expect outcome(plan, :imaging, [remove("a"), move("a", 5)]) == "a: no_such_activity"
  expect outcome(plan, :power, [add("b", 0)]) == "b: name_taken"
}

test "a team can't edit another's activity" {
  plan = Plan {}.edited(:imaging, [add("a", 0)]).plan
  expect outcome(plan, :power, [each(move("a", 5), lengthen("a", 20), remove("a"))])
    == "a: not_yours"
}

test "a full plan takes an activity only in place of another" {
  plan = Plan {}.edited(:power, List.filled_by(max_activities, i => add("a{i}", 0))).plan
  expect outcome(plan, :power, [add("b", 0)]) == "b: plan_full"
  expect plan.edited(:power, [remove("a0"), add("b", 0)]).plan.activities.size == max_activities
}

test "the changes between two plans are what differs, and nothing else" {
  before = Plan {}.edited(:power, [add("a", 0), add("b", 0), add("c", 0)]).plan
  after = before.edited(:power, [move("a", 0), move("b", 1), remove("c"), add("d", 4)]).plan
  starts =
    change.between(before, after).map((name, it) => (name, it.before?.start, it.after?.start))
  expect starts == [("b", 0, 1), ("c", 0, none), ("d", none, 4)]
}

test "nothing is changed in the frozen portion, or put there" {
  open = Plan {}.edited(:power, [add("sent", 99), add("next", 100)]).plan
  plan = Plan { ..open, frozen_until: 100 }
  expect outcome(plan, :power, [each(move("sent", 200), lengthen("sent", 20), remove("sent"))])
    == "sent: frozen"

  expect outcome(plan, :power, [move("next", 99)]) == "next: frozen"
  expect outcome(plan, :power, [add("late", 99)]) == "late: frozen"
  expect outcome(plan, :power, [remove("next"), add("late", 100)]) == "late 100-110, sent 99-109"
}

// Power warms up for imaging's focusing, which prepares its photo.
fn linked_plan(frozen_until: Second) -> Plan {
  plan = Plan {}
    .edited(:imaging, [
      add("focus", 70),
      add("photo", 100),
      add("spare", 70),
      link("focus", "photo"),
    ]).plan
    .edited(:power, [add("warm", 50), link("warm", "focus")]).plan

  Plan { ..plan, frozen_until }
}

test "a move carries its preparations and theirs, but not what it prepares" {
  expect outcome(linked_plan(0), :imaging, [move("photo", 300)])
    == "focus 270-280, photo 300-310, spare 70-80, warm 250-260"

  expect outcome(linked_plan(0), :imaging, [move("focus", 20)])
    == "focus 20-30, photo 100-110, spare 70-80, warm 0-10"

  expect outcome(linked_plan(0), :imaging, [move("focus", 19)]) == "warm: carried_too_far"
}

test "a preparation isn't carried out of the frozen portion, or into it" {
  expect outcome(linked_plan(51), :imaging, [move("photo", 300)]) == "warm: frozen_preparation"
  expect outcome(linked_plan(50), :imaging, [move("photo", 99)]) == "warm: frozen_preparation"
  expect linked_plan(51).edited(:imaging, [move("photo", 100)]).plan == linked_plan(51)
  expect outcome(linked_plan(51), :imaging, [unlink("warm"), move("photo", 300)])
    == "focus 270-280, photo 300-310, spare 70-80, warm 50-60"
}

test "a preparation ends before its activity starts, so links can't go round" {
  plan = linked_plan(0)
  expect plan.edited(:power, [lengthen("warm", 20)]) succeeds
  expect outcome(plan, :power, [each(lengthen("warm", 21), move("warm", 61))])
    == "warm: late_preparation"
  expect outcome(plan, :imaging, [link("spare", "spare")]) == "spare: late_preparation"
  expect outcome(plan, :imaging, [link("photo", "focus"), move("photo", 200)])
    == "photo: late_preparation"
  expect outcome(plan, :imaging, [link("spare", "ghost")]) == "ghost: no_such_activity"
}

test "only a preparation's team links it, and a third team can't unlink it" {
  expect outcome(linked_plan(0), :imaging, [link("warm", "photo")]) == "warm: not_yours"
  expect outcome(linked_plan(0), :communications, [unlink("warm")]) == "warm: not_yours"
}

test "a link lets the other team move a preparation, even by move, unlink and move back" {
  start = linked_plan(0).activities["focus"].start
  operations = [move("focus", start - 30), unlink("warm"), move("focus", start)]
  plan = linked_plan(0).edited(:imaging, operations).plan
  expect plan.activities["warm"].start == 20 and plan.activities["focus"].start == start
}

test "removing an activity leaves its preparations, unlinked" {
  plan = linked_plan(51).edited(:imaging, [remove("focus")]).plan
  expect plan.activities["warm"].start == 50 and plan.activities["warm"].prepares is none
}

test "a move goes by the links as they are at that point in the edit" {
  expect outcome(linked_plan(0), :imaging, [
    move("spare", 90),
    link("focus", "spare"),
    move("spare", 200),
    move("photo", 5),
  ]) == "focus 180-190, photo 5-15, spare 200-210, warm 160-170"
}

// No edit stores such a link, but nothing checks the links when the data is opened.
test "a plan with a broken link takes only an edit that mends it" {
  var plan = linked_plan(0)
  plan.activities["warm"].prepares = each("ghost", "warm")
  expect outcome(plan, :imaging, [move("photo", 300)]) == "warm: late_preparation"
  expect plan.edited(:power, [unlink("warm")]) succeeds
}
