// The model's replay, which looks at every moment of the plan.
import json
import ./model { Item, Items }

// These are in the order of README.md's table, and a piece of equipment starts in its first mode.
pub const equipment: List<(Text, List<Text>)> = [
  ("heater", ["off", "on"]),
  ("camera", ["off", "on"]),
  ("radio", ["off", "on"]),
  ("pointing", ["sun", "target", "ground", "slewing"]),
]

data Gauge { resource: Text, lowest: Int, initial: Int, highest: Int }

const gauges: List<Gauge> = [
  Gauge { resource: "battery", lowest: 100_000, initial: 400_000, highest: 500_000 },
  Gauge { resource: "storage", lowest: 0, initial: 0, highest: 64_000 },
]

// A second, and one of its three phases.
pub type When = (Int, Int)

const ends = 0
const starts = 1
const needs = 2

pub data Unmet { needed: Text, found: Text, since: When }
pub data Breach { level: Int, limit: Int, since: Int = 0 }
pub type Kind = unmet(Unmet) | clash | breach(Breach)

// `part` is a piece of equipment or a resource.
pub data Failure { when: When, part: Text, kind: Kind }

pub fn switches(item: Item, part: Str) -> List<(When, Text)> {
  var made = List<(When, Text)>()
  if item.job.on_start.get(part) is some(mode) { made.push(((item.start, starts), mode)) }
  if item.job.on_end.get(part) is some(mode) { made.push(((item.end(), ends), mode)) }
  made
}

pub fn need(item: Item, part: Str, when: When) -> Text? {
  if (item.start, needs) <= when < (item.end(), ends) { item.job.needs.get(part) } else { none }
}

// The rate as it's written, in the second that starts at `second`.
pub fn rate(item: Item, resource: Str, second: Int) -> Int {
  if item.start <= second < item.end() { item.job.rates[resource] } else { 0 }
}

pub fn is_tapering(item: Item, resource: Str) -> Bool {
  written = item.job.rates[resource]
  item.job.tapers and if resource == "battery" { written > 0 } else { written < 0 }
}

// `held_until` is the end of the latest second in which something was held back.
pub data Tally { level: Int, unused: Int = 0, held_until: Int = 0 }

// A resource once `until` seconds have passed.
pub fn tally(items: [Item], resource: Str, until: Int) -> Tally {
  tallies(items, resource, until)[until]
}

// The same for each second from 0 to `until`.
fn tallies(items: [Item], resource: Str, until: Int) -> List<Tally> {
  gauge = gauges.first_where(it => it.resource == resource) else panic("there's no such resource")
  tapering = items.filter(it => is_tapering(it, resource))
  ordinary = items.filter(it => not is_tapering(it, resource))
  var now = Tally { level: gauge.initial }
  var all: List<Tally> = [now]
  for second in 0..until {
    now.level += ordinary.sum(it => rate(it, resource, second))
    offered = tapering.sum(it => rate(it, resource, second)).abs()
    room = if resource == "battery" { 500_000 - now.level } else { now.level }
    given = min(offered, max(room, 0))
    now.level += if resource == "battery" { given } else { -given }
    now.unused += offered - given
    if given < offered { now.held_until = second + 1 }
    all.push(now)
  }

  all
}

fn Gauge.breach(self, level: Int) -> Kind? {
  limit = level.clamp(@lowest, @highest)
  if level == limit { none } else { :breach(Breach { level, limit }) }
}

// Every switch up to this moment, beginning with the first mode.
pub fn switches_until(items: [Item], part: Str, when: When) -> List<(When, Text)> {
  (_, modes) = equipment.first_where(it => it.0 == part) else panic("there's no such part")
  [((0, ends), modes[0])] + items.flat_map(it => switches(it, part)).filter(it => it.0 <= when)
}

// When the equipment was last switched, and to which modes.
pub fn latest_switches(items: [Item], part: Str, when: When) -> (When, Set<Text>) {
  made = switches_until(items, part, when)
  since = made.map(it => it.0).max() else panic("it has a first mode")
  (since, Set.of(made.filter(it => it.0 == since).map(it => it.1)))
}

// All that's wrong with one part at one moment, whatever went wrong before.
pub fn failures_at(items: [Item], part: Str, when: When) -> List<Kind> {
  if gauges.first_where(it => it.resource == part) is some(gauge) {
    return [gauge.breach(tally(items, part, when.0).level) else return []]
  }

  (since, found_modes) = latest_switches(items, part, when)
  var wrong = List<Kind>()
  if found_modes.size > 1 and since == when { wrong.push(:clash) }
  for needed in items.filter_map(it => need(it, part, when)) {
    for found in found_modes {
      if found != needed { wrong.push(:unmet(Unmet { needed, found, since })) }
    }
  }

  wrong
}

// One piece of equipment can fail in several ways at once, and a refusal may give any of them.
pub fn first_failures(items: Items) -> List<Failure> {
  all = items.values()
  last = all.map(it => it.end()).max() else 0
  levels = gauges.map(it => tallies(all, it.resource, last))

  // Equipment that nothing needs or switches can't fail.
  parts = equipment.map(it => it.0).filter(part => {
    all.any(it => it.job.needs.has(part) or not switches(it, part).is_empty())
  })

  for second in 0..=last {
    for index, gauge in gauges {
      kind = gauge.breach(levels[index][second].level) else continue
      return [Failure { when: (second, ends), part: gauge.resource, kind }]
    }

    for phase in [ends, starts, needs] {
      for part in parts {
        kinds = failures_at(all, part, (second, phase))
        if not kinds.is_empty() {
          return kinds.map(kind => Failure { when: (second, phase), part, kind })
        }
      }
    }
  }

  []
}

// Whether it's an overcharge, or storage below 0.
pub fn Failure.is_overdone(self) -> Bool { @kind is :breach(Breach { limit: 500_000 | 0, .. }) }

// The end of the latest second before the failing one in which this plan holds something back.
pub fn Failure.held_until(self, items: Items) -> Int {
  tally(items.values(), @part, @when.0 - 1).held_until
}

// Fills in a level's `since`, which may depend on the plan that the edit was made to.
pub fn Failure.dated(self, accepted: Items, refused: Items) -> Failure {
  :breach(breach) = @kind else return self
  since = @held_until(if @is_overdone() { accepted } else { refused })
  Failure { ..self, kind: :breach(Breach { ..breach, since }) }
}

pub fn Failure.is_needed_by(self, item: Item) -> Bool {
  @kind is :unmet(unmet) and need(item, @part, @when) == unmet.needed
}

// The modes that this activity switches to, of the switches that are at fault.
pub fn Failure.switched_to(self, item: Item) -> List<Text> {
  switches(item, @part).filter_map(((when, mode)) => {
    is_at_fault = match @kind {
      :unmet(unmet) => when == unmet.since and mode == unmet.found
      :clash => when == @when
      :breach(_) => false
    }

    if is_at_fault { mode } else { none }
  })
}

// A refusal's `failure` field.
pub fn Failure.json(self, items: Items) -> Text {
  needed_by = items.filter((_, it) => @is_needed_by(it)).keys().sorted()
  switched_by = items.filter((_, it) => not @switched_to(it).is_empty()).keys().sorted()
  kind = match @kind {
    :unmet(_) => "unmet_requirement"
    :clash => "clash"
    :breach(breach) => if breach.level < breach.limit { "too_low" } else { "too_high" }
  }

  head = json.object().put("kind", kind).put("at", @when.0)
  match @kind {
    :unmet(unmet) => head
      .put("equipment", @part)
      .put("needed", unmet.needed)
      .put("found", unmet.found)
      .put("since", unmet.since.0)
      .put("needed_by", needed_by)
      .put("switched_by", switched_by)
      .finish()
    :clash => head.put("equipment", @part).put("switched_by", switched_by).finish()
    :breach(Breach { level, limit, since }) => head
      .put("resource", @part)
      .put("level", level)
      .put("limit", limit)
      .put("since", since)
      .finish()
  }
}
