import ./controller { Conditions, idle }
import ./helpers { asking, Home }
import ./units { Sunshine, watt }

// Each day has eight hours of sunshine from 08:00, and four of a lamp and the television from
// 18:00.
fn Home.live_days(edit self, days: Int, sunshine: Sunshine = 800) {
  for _ in 0..days {
    @live(8 * 60, idle)
    @live(8 * 60, Conditions { ..idle, sunshine })
    @live(2 * 60, idle)
    @live(4 * 60, Conditions { ..idle, demands: asking(lamp1: 3 * watt, tv: 30 * watt) })
    @live(2 * 60, idle)
  }
}

test "with no sunshine or use, there's no verdict" {
  var home = Home {}
  expect home.health() == Health { panel: none, battery: none }
  home.live_days(10, sunshine: 0)
  expect home.health() == Health { panel: none, battery: none }
}

test "a cloudy week isn't taken for dust" {
  var home = Home {}
  home.live_days(7, sunshine: 100)
  expect home.health().panel?.is_dusty() == false
}

test "a panel is dusty once it has lost 15%, and clean the day that it's wiped" {
  var home = Home {}
  home.live_days(38)
  expect home.health().panel?.is_dusty() == false
  home.live_days(1)
  expect home.health().panel?.is_dusty() == true

  home.controller.wipe_panel()
  home.live_days(1)
  expect home.health().panel?.percent() == 100
}

test "the measured capacity stays within 1% of the true one, and shows the wear in two years" {
  set_time_limit(120s)
  var home = Home {}
  for month in 1..=24 {
    home.live_days(30)
    evidence = home.health().battery else panic("the battery is used every night")
    true_capacity = home.controller.battery.capacity
    expect (evidence.capacity() - true_capacity).abs() <= true_capacity / 100
    if month <= 18 { expect not evidence.is_worn() }
  }

  expect home.health().battery?.is_worn() == true
}

// A spell of sun or cloud, and what a phone asks for meanwhile.
type SpellMinutes = Int where 1 <= it <= 10
type Milliwatts = Int where 0 <= it <= 20 * watt
data Spell { minutes: SpellMinutes, is_sunny: Bool, phone: Milliwatts }

test "the measured capacity is the true one, however the day's use is broken up" (
  spells: [Spell; 4],
) {
  var home = Home { clock: 6 * 60 }
  pattern = spells.flat_map(spell => List.filled(spell.minutes, Conditions {
    sunshine: if spell.is_sunny { 1000 } else { 0 },
    demands: asking(phone: spell.phone),
  }))

  for minute in 6 * 60..18 * 60 { home.live(1, pattern[minute % pattern.size]) }

  // The evening's lamp takes enough for a verdict, if the day didn't.
  home.live(4 * 60, Conditions { sunshine: 0, demands: asking(lamp1: 15 * watt) })

  evidence = home.health().battery else panic("a quarter of the battery was used")
  expect (evidence.capacity() - home.controller.battery.capacity).abs() <= watt_hour / 100
}

test "the battery's evidence is what it gave in the last seven days, without the panel's share" {
  var home = Home {}
  half_from_sun = Conditions { sunshine: 100, demands: asking(tv: 10 * watt) }
  for _ in 0..8 {
    home.controller.wipe_panel()
    home.live(4 * 60, half_from_sun)
    home.live(20 * 60, Conditions { ..idle, sunshine: 1000 })
  }

  evidence = examine(home.history, time.Date.from_day_number(7)).battery else panic("it was used")
  expect evidence.since.day_number() == 1 and evidence.gave == 7 * 20 * watt_hour
}

test "the panel is judged over the fewest days that should have given 100 Wh" {
  // A clean panel would give 50 Wh a day at 125 W/m².
  (sunshine, first_day) = each((125, 3), (124, 2))
  var home = Home {}
  home.live_days(5, sunshine: Sunshine.of(sunshine) else panic("it's in range"))
  expect home.health().panel?.since.day_number() == first_day
}

test "a battery is worn only under 80% of its first capacity" {
  (gave, is_worn) = each((192 * watt_hour, false), (192 * watt_hour - 1, true))
  since = time.Date.from_day_number(0)
  expect BatteryEvidence { since, gave, gauge_fall: full_gauge }.is_worn() == is_worn
}
