import ./activity { Work }
import ./satellite { Mode, Modes, Power }

// With few times and modes, generated activities often overlap and tie.
type Start = Int where 0 <= it <= 8
type Span = Int where 1 <= it <= 12
type Draw = Int where -3 <= it <= 3

data Sketch {
  start: Start,
  duration: Span,
  is_radio: Bool,
  requires: Power?,
  on_start: Power?,
  on_end: Power?,
  battery: Draw,
  storage: Draw,
  tapers: Bool,
}

fn Sketch.modes(self, mode: Power?) -> Modes {
  if @is_radio { Modes { radio: mode } } else { Modes { heater: mode } }
}

fn Sketch.activity(self) -> Activity {
  work = Work {
    duration: @duration,
    requires: @modes(@requires),
    on_start: @modes(@on_start),
    on_end: @modes(@on_end),
    battery_rate: @battery * 3000,
    storage_rate: @storage * 3000,
    tapers: @tapers,
  }

  Activity { team: :power, start: @start, work }
}

// Steps through every second, and returns the first in which something is wrong.
fn slow_replay(sketches: [Sketch]) -> Int? {
  var battery = 400_000, storage = 0, states: [Mode; 2] = [:off, :off]
  for now in 0..=20 {
    if not (100_000 <= battery <= 500_000 and 0 <= storage <= 64_000) { return now }
    for index, is_radio in [false, true] {
      ours = sketches.filter(each => each.is_radio == is_radio)
      ended = ours.filter(each => each.start + each.duration == now).filter_map(each => each.on_end)
      began = ours.filter(each => each.start == now).filter_map(each => each.on_start)
      going_on = ours.filter(each => each.start < now < each.start + each.duration)
      starting = ours.filter(each => each.start == now)
      for (switches, users) in [(ended, going_on), (began, going_on + starting)] {
        for mode in switches { states[index] = mode }
        if switches.any(mode => mode != states[index]) { return now }
        if users.any(each => each.requires is some(mode) and mode != states[index]) { return now }
      }
    }

    var charge = 0, downlink = 0
    for each in sketches.filter(each => each.start <= now < each.start + each.duration) {
      (joules, megabytes) = (each.battery * 3000, each.storage * 3000)
      if each.tapers and joules > 0 { charge += joules } else { battery += joules }
      if each.tapers and megabytes < 0 { downlink -= megabytes } else { storage += megabytes }
    }

    if battery < 500_000 { battery = min(battery + charge, 500_000) }
    if storage > 0 { storage = max(storage - downlink, 0) }
  }

  none
}

test "the replay agrees with stepping through every second" (sketches: List<Sketch>) {
  failure = first_failure(sketches.map(sketch => sketch.activity()))
  expect failure.map(found => modes.second_of(found.instant())) == slow_replay(sketches)
}

test "the earliest failure is returned, whatever its kind" {
  needy = Work { duration: 5, requires: Modes { pointing: :ground } }
  drain = Activity { team: :power, start: 0, work: Work { duration: 99, battery_rate: -10_000 } }
  expect first_failure([drain, Activity { team: :communications, start: 30, work: needy }])
    is some(:fault(Fault { equipment: :pointing, .. }))

  expect first_failure([drain, Activity { team: :communications, start: 31, work: needy }])
    is some(:breach(Breach { resource: :battery, second: 31, level: 90_000 }))
}
