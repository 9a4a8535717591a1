import ./controller { Controller }
import ./health
import ./units { watt, watt_hour }

test "a day that was saved with the coarser gauge keeps its figures" {
  saved = DayV1 {
    minutes: 1,
    solar: 2,
    used: 3,
    unmet: 4,
    lowest_gauge: 5,
    highest_gauge: 6,
    cutoffs: [7; outlet_count],
    clean_solar: 8,
    discharged: 9,
    gauge_fall: 250,
  }

  expect Day.upgrade(saved) == Day {
    minutes: 1,
    solar: 2,
    used: 3,
    unmet: 4,
    lowest_gauge: 5,
    highest_gauge: 6,
    cutoffs: [7; outlet_count],
    clean_solar: 8,
    discharged: 9,
    gauge_fall: full_gauge / 4,
  }
}

type Home { controller: Controller = Controller(), history: History = History(), clock: Minute }

fn Home.live(edit self, minutes: Int, conditions: Conditions) {
  for _ in 0..minutes {
    @history.add_minute(@clock, conditions, @controller.step(@clock, conditions, [:normal; 6]))
    @clock += 1
  }
}

fn Home.health(self) -> health.Health { health.examine(@history, calendar.date_of(@clock)) }

test "a new battery isn't called worn on the day of an upgrade from the coarser gauge" {
  // Release fc1d50f saves this for twelve hours of a radio, with a cloud every other minute.
  saved = DayV1 {
    minutes: 720,
    solar: 240 * watt_hour,
    used: 48 * watt_hour,
    lowest_gauge: 999,
    highest_gauge: 1000,
    clean_solar: 240 * watt_hour,
    discharged: 24 * watt_hour,
    gauge_fall: 360,
  }

  var home = Home { clock: 18 * 60 }
  home.history.days.put(calendar.date_of(home.clock), Day.upgrade(saved))
  home.live(300, Conditions { sunshine: 0, demands: [3 * watt, 0, 0, 0, 60 * watt, 0] })

  evidence = home.health().battery else panic("most of the battery was used")
  expect not evidence.is_worn() and units.format_energy(evidence.capacity()) == "240.0"
}
