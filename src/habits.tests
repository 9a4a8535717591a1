import ./helpers { asking, with_spare }
import ./units { watt }

// Lives through nights on which one lamp burns 5 W for some hours from dusk.
fn Habits.live(edit self, nights: Int, lamp_hours: Int, outlet: Outlet = :lamp1) {
  demands = per_outlet<Demand>(each_outlet => if each_outlet == outlet { 5 * watt } else { 0 })
  for _ in 0..nights {
    for minute in 0..calendar.minutes_per_day {
      @observe(18 * 60 + minute, if minute < lamp_hours * 60 { demands } else { [0; outlet_count] })
    }
  }
}

// The reserve comes from `lighting_need`, and `held` from `need`. As a night begins, they agree.
fn Habits.lights_at_dusk(self) -> Energy {
  expect @need(lamps, 0) == @lighting_need(0)
  @lighting_need(0)
}

test "a new box keeps energy for two lamps, and less as they use it" {
  var habits = Habits()
  expect habits.lights_at_dusk() == with_spare(36)

  demands = asking(lamp1: 3 * watt, lamp2: 3 * watt)
  for minute in 18 * 60..21 * 60 { habits.observe(minute, demands) }
  expect habits.lighting_need(3) == with_spare(18)
  for minute in 21 * 60..23 * 60 { habits.observe(minute, demands) }
  expect habits.lighting_need(11) == with_spare(6)
}

test "light that isn't used stays in the reserve, but what's held falls by the hour" {
  (hour, by_the_hour) = each((3, 18), (11, 6))
  habits = Habits()
  expect habits.lighting_need(hour) == with_spare(36)
  expect habits.need(lamps, hour) == with_spare(by_the_hour)
}

test "a greater need is learned in two nights, so one party changes nothing" {
  var habits = Habits()
  habits.live(nights: 1, lamp_hours: 12)
  expect habits.lights_at_dusk() == with_spare(36)
  habits.live(nights: 1, lamp_hours: 10)
  expect habits.lights_at_dusk() == with_spare(50)
}

test "a smaller need is learned in six nights" {
  var habits = Habits()
  habits.live(nights: 5, lamp_hours: 2)
  expect habits.lights_at_dusk() == with_spare(36)
  habits.live(nights: 1, lamp_hours: 2)
  expect habits.lights_at_dusk() == with_spare(10)

  // Nothing is usually used after 20:00, but none of the light has been used yet.
  expect habits.need(lamps, 2) == 0 and habits.lighting_need(2) == with_spare(10)
}

test "a month away doesn't erase the habits" {
  var habits = Habits()
  habits.live(nights: 7, lamp_hours: 4)
  habits.live(nights: 30, lamp_hours: 1, outlet: :fan)
  expect habits.lights_at_dusk() == with_spare(20)
}

// In one minute of a night, someone uses a lamp and a radio. Three of these take under 2 Wh of
// light.
type NightMinute = Int where 0 <= it < 12 * 60
type Glimmer = Int where 0 <= it < 40 * watt
data Visit { at: NightMinute, is_first_lamp: Bool, lamp: Glimmer, radio: Demand }

test "however visitors use under 2 Wh of light a night, the family finds its habits as they were" (
  nights_away: [[Visit; 3]; 8],
) {
  var habits = Habits()
  habits.live(nights: 7, lamp_hours: 4)
  at_home = copy habits
  for visits in nights_away {
    for elapsed in 0..12 * 60 {
      var demands: PerOutlet<Demand> = [0; outlet_count]
      for visit in visits.filter(visit => visit.at == elapsed) {
        demands[if visit.is_first_lamp { 0 } else { 1 }] += visit.lamp
        demands[Int(Outlet.radio)] = visit.radio
      }

      habits.observe(18 * 60 + elapsed, demands)
    }

    expect habits == at_home
  }
}

test "it doesn't matter which lamp is used on which night" {
  var habits = Habits()
  habits.live(nights: 1, lamp_hours: 10, outlet: :lamp1)
  habits.live(nights: 1, lamp_hours: 10, outlet: :lamp2)
  habits.live(nights: 5, lamp_hours: 1)
  expect habits.lights_at_dusk() == with_spare(50)
}

test "a lamp that's left on all day counts only for the night" {
  var habits = Habits()
  habits.live(nights: 2, lamp_hours: 24)
  expect habits.lights_at_dusk() == with_spare(60)
}

test "what's been used of this hour is no longer needed, but using more takes nothing from later" {
  var habits = Habits()
  demands = asking(lamp1: 6 * watt)
  for minute in 0..20 { habits.observe(18 * 60 + minute, demands) }
  expect habits.need(lamps, 0) == with_spare(34) and habits.lighting_need(0) == with_spare(34)
  for minute in 20..59 { habits.observe(18 * 60 + minute, demands) }
  expect habits.need(lamps, 0) == with_spare(33) and habits.lighting_need(0) == with_spare(33)
}
