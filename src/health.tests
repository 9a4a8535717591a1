import ./calendar { minutes_per_day }
import ./controller { Conditions, Controller }
import ./units { Sunshine, watt }

type Home { controller: Controller = Controller(), history: History = History(), days: Size = 0 }

// Each day has eight hours of sunshine, and then four of a lamp and the television.
fn Home.live(edit self, days: Int, sunshine: Sunshine = 800) {
  for minute in @days * minutes_per_day..(@days + days) * minutes_per_day {
    hour = minute / 60 % 24
    conditions = Conditions {
      sunshine: if 8 <= hour < 16 { sunshine } else { 0 },
      demands: if 18 <= hour < 22 { [3 * watt, 0, 0, 0, 30 * watt, 0] } else { [0; 6] },
    }

    @history.add_minute(minute, conditions, @controller.step(minute, conditions, [:normal; 6]))
  }

  @days += days
}

fn Home.health(self) -> Health { examine(@history, time.Date.from_day_number(@days)) }

test "with no sunshine or use, there's no verdict" {
  var home = Home {}
  expect home.health() == Health { panel: none, battery: none }
  home.live(days: 10, sunshine: 0)
  expect home.health() == Health { panel: none, battery: none }
}

test "a cloudy week isn't taken for dust" {
  var home = Home {}
  home.live(days: 7, sunshine: 100)
  expect home.health().panel?.is_dusty() == false
}

test "a panel is dusty once it has lost 15%, and clean the day that it's wiped" {
  var home = Home {}
  home.live(days: 38)
  expect home.health().panel?.is_dusty() == false
  home.live(days: 1)
  expect home.health().panel?.is_dusty() == true

  home.controller.wipe_panel()
  home.live(days: 1)
  expect home.health().panel?.percent() == 100
}

test "the measured capacity stays within 1% of the true one, and shows the wear in two years" {
  set_time_limit(120s)
  var home = Home {}
  for month in 1..=24 {
    home.live(days: 30)
    evidence = home.health().battery else panic("the battery is used every night")
    true_capacity = home.controller.battery.capacity
    expect (evidence.capacity() - true_capacity).abs() <= true_capacity / 100
    if month <= 18 { expect not evidence.is_worn() }
  }

  expect home.health().battery?.is_worn() == true
}
