// A slow, plain version of the service, written from SPEC.md, README.md and NOTES.md. It shares no
// code with the real one. Its other parts are model_replay.tests and model_blame.tests.

// A mode for each piece of equipment that's named.
pub type Modes = Map<Text, Text>

// `rates` has one for the battery and one for storage.
pub data Job {
  duration: Int,
  needs: Modes,
  on_start: Modes,
  on_end: Modes,
  rates: Map<Text, Int>,
  tapers: Bool = false,
}

pub data Item { team: Text, start: Int, job: Job, prepares: Text? = none }
pub type Items = Map<Text, Item>

pub fn Item.end(self) -> Int { @start + @job.duration }

pub type Step =
  | add(Text, Int, Job)
  | move(Text, Int)
  | delay(Text, Int)
  | revise(Text, Job)
  | remove(Text)
  | link(Text, Text)
  | unlink(Text)

fn leads_to(items: Items, name: Text, target: Text) -> Bool {
  var at = copy name
  for _ in 0..=items.size {
    if at == target { return true }
    at = items[at].prepares else return false
  }

  false
}

// Each is a status, a code and an activity, as in "409 frozen photo". If several activities are
// in the way, a refusal may give any of them.
pub data Refused { answers: List<Text> }

fn refused(code: Str, name: Str) -> Refused {
  Refused { answers: ["{if code == "not_yours" { 403 } else { 409 }} {code} {name}"] }
}

fn check_own(items: Items, team: Str, name: Text) {
  item = items.get(name) else fail refused("no_such_activity", name)
  if item.team != team { fail refused("not_yours", name) }
}

fn check_step(items: Items, frozen_until: Int, team: Str, step: Step) {
  match step {
    :add(name, start, _) => {
      if items.has(name) { fail refused("name_taken", name) }
      if start < frozen_until { fail refused("frozen", name) }
    }
    :move(name, start) => {
      check_own(items, team, name)
      if min(start, items[name].start) < frozen_until { fail refused("frozen", name) }
    }
    :delay(name, _) | :revise(name, _) | :remove(name) => {
      check_own(items, team, name)
      if items[name].start < frozen_until { fail refused("frozen", name) }
    }
    :link(name, target) => {
      check_own(items, team, name)
      if not items.has(target) { fail refused("no_such_activity", target) }
    }
    :unlink(name) => {
      if items.get(name)?.prepares is some(target) and items[target].team == team { return }
      check_own(items, team, name)
    }
  }
}

fn after_step(before: Items, team: Str, step: Step) -> Items {
  var items = copy before
  match step {
    :add(name, start, job) => items[name] = Item { team, start, job }
    :move(name, start) => for other, _ in before {
      if leads_to(before, other, name) { items[other].start += start - before[name].start }
    }
    :delay(name, by) => {
      later = before.filter((_, it) => it.team == team and it.start >= before[name].start).keys()
      for other, _ in before {
        if later.any(delayed => leads_to(before, other, delayed)) { items[other].start += by }
      }
    }
    :revise(name, job) => items[name].job = job
    :remove(name) => {
      for other, item in before {
        if item.prepares == name { items[other].prepares = none }
      }

      items.swap_remove(name)
    }
    :link(name, target) => items[name].prepares = target
    :unlink(name) => items[name].prepares = none
  }

  items
}

fn check_carried(before: Items, after: Items, frozen_until: Int) {
  var answers = List<Text>()
  for name, was in before {
    now = after.get(name) else continue
    if now.start == was.start { continue }
    if not (0 <= now.start <= 10_000_000_000) {
      answers += refused("out_of_range", name).answers
    } else if was.start < frozen_until or now.start < frozen_until {
      answers += refused("frozen_preparation", name).answers
    }
  }

  if not answers.is_empty() { fail Refused { answers } }
}

pub fn apply(before: Items, frozen_until: Int, team: Str, steps: [Step]) -> Items {
  var items = copy before
  for step in steps {
    check_step(items, frozen_until, team, step)
    next = after_step(items, team, step)
    check_carried(items, next, frozen_until)
    items = next
  }

  late = items.filter((_, it) => it.prepares is some(target) and it.end() > items[target].start)
  answers = late.keys().flat_map(name => refused("late_preparation", name).answers)
  if not answers.is_empty() { fail Refused { answers } }
  items
}

// The activities that any one of these steps moves, delays or carries.
pub fn moved(before: Items, team: Str, steps: [Step]) -> List<Text> {
  var items = copy before, names = List<Text>()
  for step in steps {
    next = after_step(items, team, step)
    names += items
      .filter((name, was) => next.get(name) is some(now) and now.start != was.start)
      .keys()
    items = next
  }

  names
}

// The activities that differ between two plans, in order of name.
pub fn changed(was: Items, now: Items) -> List<Text> {
  Set.of(was.keys() + now.keys()).keys().filter(name => was.get(name) != now.get(name)).sorted()
}

// Whether the team's step would overwrite what happened to `name` in the edit that turned `was`
// into `now`.
pub fn overwrites(team: Text, step: Step, name: Text, was: Items, now: Items) -> Bool {
  (before, after) = (was.get(name), now.get(name))
  is_relinked = before?.prepares != after?.prepares
  match step {
    :add(ours, _, _) => ours == name and was.has(name) and not now.has(name)
    :move(ours, _) => ours == name and before?.start != after?.start
    :delay(_, _) => [before, after].any(side => side?.team == team)
      and (before is none or after is none or before?.start != after?.start)
    :revise(ours, _) => ours == name and before?.job != after?.job
    :remove(ours) => ours == name or (is_relinked and after?.prepares == ours)
    :link(ours, target) =>
      (ours == name and (is_relinked or after is none)) or (target == name and after is none)
    :unlink(ours) => ours == name and (is_relinked or after is none)
  }
}

// What the spacecraft is sent of this plan.
pub fn sent(items: Items, until: Int) -> Map<Text, (Int, Job)> {
  Map.of_pairs(
    items.filter((_, it) => it.start < until).map((name, it) => (name, (it.start, it.job)))
  )
}
