// A slow, plain version of the service, written from SPEC.md and NOTES.md. It shares no code with
// the real one. To keep things colliding, it has only a heater and a battery.

pub data Job { duration: Int, needs: Text?, on_start: Text?, on_end: Text?, rate: Int }
pub data Item { team: Text, start: Int, job: Job, prepares: Text? = none }
pub type Items = Map<Text, Item>

pub type Step =
  | add(Text, Int, Job)
  | move(Text, Int)
  | revise(Text, Job)
  | remove(Text)
  | link(Text, Text)
  | unlink(Text)

// Steps through every second, and returns the first in which something is wrong.
pub fn first_bad_second(items: Items) -> Int? {
  all = items.values()
  var battery = 400_000, heater = "off"
  for now in 0..=(all.map(it => it.start + it.job.duration).max() else 0) {
    if not (100_000 <= battery <= 500_000) { return now }
    ending = all.filter(it => it.start + it.job.duration == now).filter_map(it => it.job.on_end)
    starting = all.filter(it => it.start == now).filter_map(it => it.job.on_start)
    running = all.filter(it => it.start <= now < it.start + it.job.duration)
    for (switches, users) in [(ending, running.filter(it => it.start < now)), (starting, running)] {
      for mode in switches { heater = mode }
      if switches.any(mode => mode != heater) { return now }
      if users.any(it => it.job.needs is some(mode) and mode != heater) { return now }
    }

    battery += running.sum(it => it.job.rate)
  }

  none
}

fn leads_to(items: Items, name: Text, target: Text) -> Bool {
  var at = copy name
  for _ in 0..=items.size {
    if at == target { return true }
    at = items[at].prepares else return false
  }

  false
}

// Returns none if a step isn't allowed.
pub fn apply(before: Items, frozen_until: Int, team: Str, steps: [Step]) -> Items? {
  var items = copy before
  for step in steps {
    was = copy items
    match step {
      :add(name, start, job) => {
        if items.has(name) or start < frozen_until { return none }
        items[name] = Item { team, start, job }
      }
      :move(name, _) | :revise(name, _) | :remove(name)
        if not (items.get(name) is some(it) and it.team == team and it.start >= frozen_until) =>
          return none
      :move(name, start) => for other, item in was {
        if not leads_to(was, other, name) or start == was[name].start { continue }
        items[other].start += start - was[name].start
        if item.start < frozen_until or items[other].start < frozen_until { return none }
      }
      :revise(name, job) => items[name].job = job
      :remove(name) => {
        for other, item in was {
          if item.prepares == name { items[other].prepares = none }
        }

        items.swap_remove(name)
      }
      :link(name, target) => {
        if items.get(name)?.team != team or not items.has(target) { return none }
        items[name].prepares = target
      }
      :unlink(name) => {
        item = try was.get(name)
        if item.team != team and was[try item.prepares].team != team { return none }
        items[name].prepares = none
      }
    }
  }

  is_late = items.values().any(it => {
    it.prepares is some(target) and it.start + it.job.duration > items[target].start
  })

  if is_late { none } else { items }
}

// Whether the step would overwrite the edit that turned `was` into `now`.
pub fn overwrites(step: Step, was: Items, now: Items) -> Bool {
  match step {
    :add(_, _, _) => false
    :move(name, _) => was.get(name)?.start != now.get(name)?.start
    :revise(name, _) => was.get(name)?.job != now.get(name)?.job
    :remove(name) => was.get(name) != now.get(name)
    :link(name, target) =>
      overwrites(:unlink(name), was, now) or (was.has(target) and not now.has(target))
    :unlink(name) =>
      (was.has(name) and not now.has(name)) or was.get(name)?.prepares != now.get(name)?.prepares
  }
}

// What the spacecraft is sent of this plan.
pub fn sent(items: Items, until: Int) -> Map<Text, (Int, Job)> {
  Map.of_pairs(
    items.filter((_, it) => it.start < until).map((name, it) => (name, (it.start, it.job)))
  )
}
