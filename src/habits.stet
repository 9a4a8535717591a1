// Learns what a household usually needs at night. It goes by what was asked for and not by what was
// delivered, or each cutoff would teach the box that less is needed.
import server/store
import ./calendar { Minute, night_hours, NightHour }
import ./outlets { for_both_lamps, lamps, Outlet, outlet_count, per_outlet, PerOutlet }
import ./units { Demand, Energy, watt_hour }
import ./week { Week }

part proofs/habits

// A night with less light than this is taken for one on which nobody was at home.
const min_light = 2 * watt_hour

// What each outlet asked for in each hour.
data Night { hours: [PerOutlet<Energy>; night_hours] = [[0; outlet_count]; night_hours] }

// A new box assumes 3 W for each lamp, until 23:00 and again from 05:00.
fn factory_night() -> Night {
  var night = Night {}
  for hour in [0, 1, 2, 3, 4, 11] {
    night.hours[hour] = per_outlet(outlet => if outlet.is_lamp { 3 * watt_hour } else { 0 })
  }

  night
}

// What's still to come if tonight goes as this night did. Leaving out what's been used of this hour
// makes the need fall smoothly. In hourly steps, it would switch outlets back on every hour.
fn Night.need(self, included: PerOutlet<Bool>, from: NightHour, tonight: Night) -> Energy {
  claim result == still_to_come(self, included, from, tonight)

  var total: Energy = 0
  for hour in from..night_hours {
    for index, energy in @hours[hour] {
      if included[index] { total += max(energy - tonight.hours[hour][index], 0) }
    }
  }

  total
}

spec fn still_to_come(
  night: Night,
  included: PerOutlet<Bool>,
  from: NightHour,
  tonight: Night,
) -> Int {
  opaque
  range_list(from, night_hours).sum(hour => range_list(0, outlet_count).sum(index => {
    if included[index] {
      max(night.hours[hour][index] - tonight.hours[hour][index], 0)
    } else {
      0
    }
  }))
}

// All that both lamps asked for.
fn Night.light(self) -> Energy {
  claim result == light_of(self)

  @hours.sum(hour => hour[Int(Outlet.lamp1)] + hour[Int(Outlet.lamp2)])
}

spec fn light_of(night: Night) -> Int { night.hours.sum(hour => for_both_lamps(hour)) }

pub type Habits { nights: Week<Night>, tonight: Night = Night {} }

pub Habits is store.Row

pub fn Habits.new() -> Habits { Habits { nights: week.all_like(factory_night()) } }

pub fn Habits.observe(edit self, minute: Minute, demands: PerOutlet<Demand>) {
  claim @has_learned(old self, minute, demands)
  claim if 6 <= minute / 60 % 24 < 18 { self == old self }

  hour = calendar.night_hour(minute) else return
  for index, demand in demands { @tonight.hours[hour][index] += demand }
  if calendar.ends_night(minute) { @end_night() }
}

// Whether these are the habits `before`, with one minute's demands added to that hour of tonight.
// After 05:59 a new night begins, and tonight replaces the oldest one if it had 2 Wh of light.
pub spec fn Habits.has_learned(
  self,
  before: Habits,
  minute: Minute,
  demands: PerOutlet<Demand>,
) -> Bool {
  opaque
  if minute % (24 * 60) != 5 * 60 + 59 {
    @nights == before.nights and is_one_minute_on(@tonight, before.tonight, minute, demands)
  } else if light_of(before.tonight) + for_both_lamps(demands) < 2 * watt_hour {
    @tonight == Night {} and @nights == before.nights
  } else {
    @tonight == Night {}
      and @nights[..6] == before.nights[1..]
      and is_one_minute_on(@nights[6], before.tonight, minute, demands)
  }
}

spec fn is_one_minute_on(
  after: Night,
  before: Night,
  minute: Minute,
  demands: PerOutlet<Demand>,
) -> Bool {
  every hour in 0..night_hours {
    every index in 0..outlet_count {
      after.hours[hour][index] - before.hours[hour][index]
        == if (18 + hour) % 24 == minute / 60 % 24 { demands[index] } else { 0 }
    }
  }
}

// A dim night is forgotten, so that a family back from a week away still has a reserve.
fn Habits.end_night(edit self) {
  night = replace(edit @tonight, Night {})
  if night.light() >= min_light { week.remember(edit @nights, night) }
}

// The energy to keep for the `included` outlets from now, which is in the hour `from`, until dawn.
// It has a tenth to spare.
pub fn Habits.need(self, included: PerOutlet<Bool>, from: NightHour) -> Energy {
  claim @is_usual_need(result, included, from)
  claim if included == [false; outlet_count] { result == 0 }

  // Nothing is ahead of the most important outlets of each kind, so this saves much of the work.
  if included == [false; outlet_count] {
    proof no_outlets_need_nothing(self, from)
    return 0
  }

  week.usual_need(@nights, night => night.need(included, from, @tonight))
}

// The same for the lamps, whose light stays reserved if it wasn't used in its usual hours.
pub fn Habits.lighting_need(self, from: NightHour) -> Energy {
  claim @is_usual_lighting_need(result, from)

  asked_tonight = @tonight.light()
  week.usual_need(@nights, night => {
    max(night.need(lamps, from, @tonight), night.light() - asked_tonight)
  })
}

// Whether `kept` is what the `included` outlets usually need until dawn, going by the hour.
pub spec fn Habits.is_usual_need(
  self,
  kept: Int,
  included: PerOutlet<Bool>,
  from: NightHour,
) -> Bool {
  opaque
  week.is_usual_need(kept, @nights, night => still_to_come(night, included, from, @tonight))
}

// The same for the lamps, whose need on each night is `light_to_come`.
pub spec fn Habits.is_usual_lighting_need(self, kept: Int, from: NightHour) -> Bool {
  opaque
  week.is_usual_need(kept, @nights, night => light_to_come(night, from, @tonight))
}

spec fn light_to_come(night: Night, from: NightHour, tonight: Night) -> Int {
  by_the_hour = still_to_come(night, per_outlet(outlet => outlet is :lamp1 | :lamp2), from, tonight)
  max(by_the_hour, light_of(night) - light_of(tonight))
}

// Whether the lamps asked for at least this much on two of the seven nights.
pub spec fn Habits.is_usual_light(self, light: Int) -> Bool {
  @nights.count(night => light_of(night) >= light) >= 2
}

pub spec fn Habits.light_tonight(self) -> Int { light_of(@tonight) }
