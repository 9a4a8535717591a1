import ./units { watt, watt_hour }

// Lives through days on which the panel gives the same from one hour of the clock until another.
fn Sun.live(edit self, days: Int, solar: panel.Output, from: Int = 0, until: Int = 24) {
  for _ in 0..days {
    for minute in 0..calendar.minutes_per_day {
      @observe(minute, if from <= minute / 60 < until { solar } else { 0 })
    }
  }
}

test "sun is counted on only after seven days of it, and a sunless day starts the wait again" {
  var sun = Sun()
  for _ in 0..2 {
    sun.live(days: 6, 20 * watt)
    expect sun.counted(12 * 60 - 1) == 0
    sun.live(days: 1, 20 * watt)
    expect sun.counted(12 * 60 - 1) == 90 * watt_hour
    sun.live(days: 1, 0)
  }
}

test "the present hour counts by its minutes left, and sun at night doesn't count" {
  var sun = Sun()
  sun.live(days: 7, 60 * watt)
  expect sun.counted(6 * 60) == 719 * watt_hour * 3 / 4
  expect sun.counted(9 * 60 + 20) == (39 + 8 * 60) * watt_hour * 3 / 4
  expect sun.counted(18 * 60 - 2) == watt_hour * 3 / 4
  for minute in [18 * 60 - 1, 18 * 60, 0, 6 * 60 - 1] { expect sun.counted(minute) == 0 }
}

test "the dullest day is the one that gave least in all of the time left, not hour by hour" {
  var sun = Sun()
  sun.live(days: 1, 20 * watt, until: 12)
  sun.live(days: 6, 10 * watt, from: 12)
  expect sun.counted(7 * 60 - 1) == 45 * watt_hour
  expect sun.counted(10 * 60 - 1) == 30 * watt_hour
  expect sun.counted(12 * 60 - 1) == 0
}

test "fractions are rounded down" {
  var sun = Sun()
  sun.live(days: 7, 1)
  expect sun.counted(18 * 60 - 2) == 0 and sun.counted(18 * 60 - 6) == 3
}
