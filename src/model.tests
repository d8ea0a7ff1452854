// A slow, plain version of the service, written from SPEC.md and NOTES.md. It shares no code with
// the real one. model_replay.tests has the rest of it.

// A mode for each piece of equipment that's named.
pub type Modes = Map<Text, Text>

// `rates` has one for the battery and one for storage.
pub data Job { duration: Int, needs: Modes, on_start: Modes, on_end: Modes, rates: Map<Text, Int> }
pub data Item { team: Text, start: Int, job: Job, prepares: Text? = none }
pub type Items = Map<Text, Item>

pub fn Item.end(self) -> Int { @start + @job.duration }

pub type Step =
  | add(Text, Int, Job)
  | move(Text, Int)
  | revise(Text, Job)
  | remove(Text)
  | link(Text, Text)
  | unlink(Text)

fn leads_to(items: Items, name: Text, target: Text) -> Bool {
  var at = copy name
  for _ in 0..=items.size {
    if at == target { return true }
    at = items[at].prepares else return false
  }

  false
}

// Returns none if a step isn't allowed.
pub fn apply(before: Items, frozen_until: Int, team: Str, steps: [Step]) -> Items? {
  var items = copy before
  for step in steps {
    was = copy items
    match step {
      :add(name, start, job) => {
        if items.has(name) or start < frozen_until { return none }
        items[name] = Item { team, start, job }
      }
      :move(name, _) | :revise(name, _) | :remove(name)
        if not (items.get(name) is some(it) and it.team == team and it.start >= frozen_until) =>
          return none
      :move(name, start) => for other, item in was {
        if not leads_to(was, other, name) or start == was[name].start { continue }
        items[other].start += start - was[name].start
        if item.start < frozen_until or items[other].start < frozen_until { return none }
      }
      :revise(name, job) => items[name].job = job
      :remove(name) => {
        for other, item in was {
          if item.prepares == name { items[other].prepares = none }
        }

        items.swap_remove(name)
      }
      :link(name, target) => {
        if items.get(name)?.team != team or not items.has(target) { return none }
        items[name].prepares = target
      }
      :unlink(name) => {
        item = try was.get(name)
        if item.team != team and was[try item.prepares].team != team { return none }
        items[name].prepares = none
      }
    }
  }

  is_late = items.values().any(it => {
    it.prepares is some(target) and it.start + it.job.duration > items[target].start
  })

  if is_late { none } else { items }
}

// Whether the step would overwrite the edit that turned `was` into `now`.
pub fn overwrites(step: Step, was: Items, now: Items) -> Bool {
  match step {
    :add(_, _, _) => false
    :move(name, _) => was.get(name)?.start != now.get(name)?.start
    :revise(name, _) => was.get(name)?.job != now.get(name)?.job
    :remove(name) => was.get(name) != now.get(name)
    :link(name, target) =>
      overwrites(:unlink(name), was, now) or (was.has(target) and not now.has(target))
    :unlink(name) =>
      (was.has(name) and not now.has(name)) or was.get(name)?.prepares != now.get(name)?.prepares
  }
}

// What the spacecraft is sent of this plan.
pub fn sent(items: Items, until: Int) -> Map<Text, (Int, Job)> {
  Map.of_pairs(
    items.filter((_, it) => it.start < until).map((name, it) => (name, (it.start, it.job)))
  )
}
