import ./helpers { asking, Home }
import ./units { watt, watt_hour }

test "a day that was saved with the coarser gauge keeps all of its figures but its discharge" {
  saved = DayV1 {
    minutes: 1,
    solar: 2,
    used: 3,
    unmet: 4,
    lowest_gauge: 5,
    highest_gauge: 6,
    cutoffs: [7; outlet_count],
    clean_solar: 8,
    discharged: 9,
    gauge_fall: 250,
  }

  expect Day.upgrade(saved) == Day {
    minutes: 1,
    solar: 2,
    used: 3,
    unmet: 4,
    lowest_gauge: 5,
    highest_gauge: 6,
    cutoffs: [7; outlet_count],
    clean_solar: 8,
    discharged: 0,
    gauge_fall: 0,
  }
}

test "a new battery isn't called worn on the day of an upgrade from the coarser gauge" {
  // Release fc1d50f saves this for twelve hours of a radio, with a cloud every other minute.
  saved = DayV1 {
    minutes: 720,
    solar: 240 * watt_hour,
    used: 48 * watt_hour,
    lowest_gauge: 999,
    highest_gauge: 1000,
    clean_solar: 240 * watt_hour,
    discharged: 24 * watt_hour,
    gauge_fall: 360,
  }

  var home = Home { clock: 18 * 60 }
  home.history.days.put(calendar.date_of(home.clock), Day.upgrade(saved))
  home.live(300, Conditions { sunshine: 0, demands: asking(lamp1: 3 * watt, tv: 60 * watt) })

  evidence = home.health().battery else panic("most of the battery was used")
  expect not evidence.is_worn() and units.format_energy(evidence.capacity()) == "240.0"
}

type DayFall = Int where 0 <= it <= calendar.minutes_per_day * 1000
type DayEnergy = Int where 0 <= it <= 2000 * watt_hour
data Measured { discharged: DayEnergy, gauge_fall: DayFall }
type Minutes = Int where 0 <= it <= 300

test "whatever the coarser gauge measured in the last week, the evidence is as without it" (
  week: [Measured; 7],
  minutes: Minutes,
) {
  dusk = 6 * calendar.minutes_per_day + 18 * 60
  var upgraded = Home { clock: dusk }, without = Home { clock: dusk }
  for index, measured in week {
    date = time.Date.from_day_number(index)
    day = DayV1 { solar: 30 * watt_hour, clean_solar: 40 * watt_hour }
    saved = DayV1 { ..day, discharged: measured.discharged, gauge_fall: measured.gauge_fall }
    upgraded.history.days.put(date, Day.upgrade(saved))
    without.history.days.put(date, Day { solar: day.solar, clean_solar: day.clean_solar })
  }

  evening = Conditions { sunshine: 0, demands: asking(lamp1: 30 * watt) }
  upgraded.live(minutes, evening)
  without.live(minutes, evening)
  expect upgraded.health() == without.health()
}
