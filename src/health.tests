import ./calendar { minutes_per_day }
import ./controller { Conditions, Controller }
import ./helpers { asking }
import ./units { Sunshine, watt }

type Home { controller: Controller = Controller(), history: History = History(), days: Size = 0 }

// Each day has eight hours of sunshine, and then four of a lamp and the television.
fn Home.live(edit self, days: Int, sunshine: Sunshine = 800) {
  for minute in @days * minutes_per_day..(@days + days) * minutes_per_day {
    hour = minute / 60 % 24
    conditions = Conditions {
      sunshine: if 8 <= hour < 16 { sunshine } else { 0 },
      demands: if 18 <= hour < 22 { asking(lamp1: 3 * watt, tv: 30 * watt) } else { [0; 6] },
    }

    @history.add_minute(minute, conditions, @controller.step(minute, conditions, [:normal; 6]))
  }

  @days += days
}

fn Home.health(self) -> Health { examine(@history, time.Date.from_day_number(@days)) }

test "with no sunshine or use, there's no verdict" {
  var home = Home {}
  expect home.health() == Health { panel: none, battery: none }
  home.live(days: 10, sunshine: 0)
  expect home.health() == Health { panel: none, battery: none }
}

test "a cloudy week isn't taken for dust" {
  var home = Home {}
  home.live(days: 7, sunshine: 100)
  expect home.health().panel?.is_dusty() == false
}

test "a panel is dusty once it has lost 15%, and clean the day that it's wiped" {
  var home = Home {}
  home.live(days: 38)
  expect home.health().panel?.is_dusty() == false
  home.live(days: 1)
  expect home.health().panel?.is_dusty() == true

  home.controller.wipe_panel()
  home.live(days: 1)
  expect home.health().panel?.percent() == 100
}

test "the measured capacity stays within 1% of the true one, and shows the wear in two years" {
  set_time_limit(120s)
  var home = Home {}
  for month in 1..=24 {
    home.live(days: 30)
    evidence = home.health().battery else panic("the battery is used every night")
    true_capacity = home.controller.battery.capacity
    expect (evidence.capacity() - true_capacity).abs() <= true_capacity / 100
    if month <= 18 { expect not evidence.is_worn() }
  }

  expect home.health().battery?.is_worn() == true
}

// A spell of sun or cloud, and what a phone asks for meanwhile.
type SpellMinutes = Int where 1 <= it <= 10
type Milliwatts = Int where 0 <= it <= 20 * watt
data Spell { minutes: SpellMinutes, is_sunny: Bool, phone: Milliwatts }

test "the measured capacity is the true one, however the day's use is broken up" (
  spells: [Spell; 4],
) {
  var home = Home {}
  pattern = spells.flat_map(spell => List.filled(spell.minutes, Conditions {
    sunshine: if spell.is_sunny { 1000 } else { 0 },
    demands: asking(phone: spell.phone),
  }))

  // The evening's lamp takes enough for a verdict, if the day didn't.
  evening = Conditions { sunshine: 0, demands: asking(lamp1: 15 * watt) }
  for minute in 6 * 60..22 * 60 {
    conditions = if minute < 18 * 60 { pattern[minute % pattern.size] } else { evening }
    step = home.controller.step(minute, conditions, [:normal; 6])
    home.history.add_minute(minute, conditions, step)
  }

  evidence = home.health().battery else panic("a quarter of the battery was used")
  expect (evidence.capacity() - home.controller.battery.capacity).abs() <= watt_hour / 100
}

test "the battery's evidence is what it gave in the last seven days, without the panel's share" {
  var home = Home {}
  half_from_sun = Conditions { sunshine: 100, demands: asking(tv: 10 * watt) }
  for minute in 0..8 * minutes_per_day {
    conditions = if minute % minutes_per_day < 4 * 60 {
      half_from_sun
    } else {
      Conditions { sunshine: 1000, demands: [0; 6] }
    }

    home.controller.wipe_panel()
    home.history.add_minute(
      minute,
      conditions,
      home.controller.step(minute, conditions, [:normal; 6]),
    )
  }

  evidence = examine(home.history, time.Date.from_day_number(7)).battery else panic("it was used")
  expect evidence.since.day_number() == 1 and evidence.gave == 7 * 20 * watt_hour
}

test "the panel is judged over the fewest days that should have given 100 Wh" {
  // A clean panel would give 50 Wh a day at 125 W/m².
  (sunshine, first_day) = each((125, 3), (124, 2))
  var home = Home {}
  home.live(days: 5, sunshine: Sunshine.of(sunshine) else panic("it's in range"))
  expect home.health().panel?.since.day_number() == first_day
}

test "a battery is worn only under 80% of its first capacity" {
  (gave, is_worn) = each((192 * watt_hour, false), (192 * watt_hour - 1, true))
  since = time.Date.from_day_number(0)
  expect BatteryEvidence { since, gave, gauge_fall: full_gauge }.is_worn() == is_worn
}
