import ./activity { Length, Second, Work }
import ./satellite { Modes, Power }

fn switch(start: Second, heater: Power) -> Activity {
  Activity { team: :power, start, work: Work { duration: 1, on_start: Modes { heater } } }
}

fn heating(start: Second, duration: Length) -> Activity {
  work = Work { duration, on_start: Modes { heater: :on }, on_end: Modes { heater: :off } }
  Activity { team: :power, start, work }
}

fn photo(start: Second, duration: Length) -> Activity {
  Activity { team: :imaging, start, work: Work { duration, requires: Modes { heater: :on } } }
}

fn heater_fault(activities: [Activity]) -> Text {
  fault = first_fault(activities, :heater) else return "fine"
  match fault.trouble {
    :unmet(unmet) => "{unmet.found} at {second_of(fault.instant)}, since {second_of(unmet.since)}"
    :clash => "clash at {second_of(fault.instant)}"
  }
}

test "a requirement has to hold from an activity's start to its end" {
  expect heater_fault([]) == "fine"
  expect heater_fault([photo(10, 5)]) == "off at 10, since 0"
  expect heater_fault([photo(10, 5), heating(10, 5)]) == "fine"
  expect heater_fault([photo(10, 5), heating(11, 5)]) == "off at 10, since 0"
  expect heater_fault([photo(10, 5), heating(10, 4)]) == "off at 14, since 14"
  expect heater_fault([photo(10, 5), heating(2, 8)]) == "off at 10, since 10"
}

test "a failure dates from the latest switch, even one that changed nothing" {
  expect heater_fault([switch(2, :off), switch(6, :off), switch(20, :off), photo(10, 5)])
    == "off at 10, since 6"
}

test "a short activity doesn't hide a longer one's need" {
  expect heater_fault([switch(0, :on), photo(1, 50), photo(2, 1), switch(30, :off)])
    == "off at 30, since 30"
}

test "switching off and straight back on interrupts an activity, but not one that starts then" {
  expect heater_fault([heating(0, 10), heating(10, 10), photo(5, 10)]) == "off at 10, since 10"
  expect heater_fault([heating(0, 10), heating(10, 10), photo(0, 10), photo(10, 10)]) == "fine"
}

test "two switches at once have to agree" {
  expect heater_fault([switch(7, :on), switch(7, :on)]) == "fine"
  expect heater_fault([switch(7, :on), switch(7, :off)]) == "clash at 7"
  expect heater_fault([switch(7, :off), switch(7, :on)]) == "clash at 7"
  expect heater_fault([switch(0, :on)]) == "fine"
}

test "other equipment isn't affected" { expect first_fault([photo(10, 5)], :camera) is none }
