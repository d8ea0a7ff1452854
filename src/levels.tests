fn drawing(start: activity.Second, duration: activity.Length, battery_rate: Rate) -> Activity {
  Activity { team: :power, start, work: Work { duration, battery_rate } }
}

fn battery_breach(activities: [Activity]) -> (Int, Int)? {
  first_breach(activities, :battery).map(breach => (breach.second, breach.level))
}

test "a level may reach a limit, but not pass it" {
  expect battery_breach([]) is none
  expect battery_breach([drawing(10, 300, -1000)]) is none
  expect battery_breach([drawing(10, 301, -1000)]) == (311, 99_000)
  expect battery_breach([drawing(0, 100, 1000)]) is none
  expect battery_breach([drawing(0, 100, 1000), drawing(500, 1, 1)]) == (501, 500_001)
}

test "a dip is found even if a later charge makes up for it" {
  expect battery_breach([drawing(50, 1000, 700), drawing(0, 70, -7000)]) == (43, 99_000)
}

test "activities that overlap add up, in any order" {
  expect battery_breach([drawing(0, 1000, -900), drawing(0, 1000, 900)]) is none
  expect battery_breach([drawing(100, 200, -1000), drawing(0, 300, -1000)]) == (201, 98_000)
}

test "the largest times and rates don't overflow" {
  long = [
    drawing(10_000_000_000, 100_000_000, 10_000),
    drawing(10_000_000_000, 99_999_000, -10_000),
  ]
  expect battery_breach(long) == (10_099_999_011, 510_000)
}

test "storage starts empty, so there's nothing to send down" {
  downlink = Activity {
    team: :communications,
    start: 5,
    work: Work { duration: 9, storage_rate: -1 },
  }

  expect first_breach([downlink], :storage) == Breach { resource: :storage, second: 6, level: -1 }
  expect first_breach([downlink], :battery) is none
}

fn tapering(start: activity.Second, duration: activity.Length, battery_rate: Rate) -> Activity {
  Activity { team: :power, start, work: Work { duration, battery_rate, tapers: true } }
}

test "tapering rates share what room there is, and give part of a second's worth" {
  both = [tapering(0, 100, 1000), tapering(0, 100, 2000)]
  expect battery_breach(both) is none
  expect [33, 34, 35, 101].map(at => reading_at(both, :battery, at).level)
    == [499_000, 500_000, 500_000, 500_000]
}

test "a tapering charge makes up for a drain while it runs, but keeps nothing for later" {
  sun = tapering(0, 1000, 1000)
  expect reading_at([sun, drawing(500, 100, -1000)], :battery, 600).level == 500_000
  expect reading_at([sun, drawing(500, 100, -1500)], :battery, 600).level == 450_000
  expect battery_breach([sun, drawing(1000, 400, -1000)]) is none
  expect battery_breach([sun, drawing(1000, 401, -1000)]) == (1401, 99_000)
}

test "an ordinary charge still overcharges, and a drain never tapers" {
  expect battery_breach([tapering(0, 100, 2000), drawing(0, 100, 1000)]) == (35, 501_000)
  expect battery_breach([tapering(0, 100, 1000), drawing(0, 100, 2000)]) == (34, 501_000)
  expect battery_breach([tapering(10, 301, -1000)]) == (311, 99_000)
}
