// Learns what the lamps usually need from 06:00 to 08:00. As at night, it goes by what was asked
// for.
import server/store
import ./calendar { Minute, morning_hours, MorningHour }
import ./outlets { lamps, Outlet, outlet_count, PerOutlet }
import ./units { Demand, Energy }
import ./week { Week }

// What each lamp asked for in each hour. The other outlets stay at 0.
data Morning { hours: [PerOutlet<Energy>; morning_hours] = [[0; outlet_count]; morning_hours] }

// What's still to come if today goes as this morning did.
fn Morning.need(self, from: MorningHour, today: Morning) -> Energy {
  claim result == still_to_come(self, from, today)

  var total: Energy = 0
  for hour in from..morning_hours {
    for index, energy in @hours[hour] { total += max(energy - today.hours[hour][index], 0) }
  }

  total
}

spec fn still_to_come(morning: Morning, from: MorningHour, today: Morning) -> Int {
  opaque
  range_list(from, morning_hours).sum(hour => range_list(0, outlet_count).sum(index => {
    max(morning.hours[hour][index] - today.hours[hour][index], 0)
  }))
}

pub type Mornings { past: Week<Morning> = week.all_like(Morning {}), today: Morning = Morning {} }

pub Mornings is store.Row

pub fn Mornings.new() -> Mornings { Mornings {} }

pub fn Mornings.observe(edit self, minute: Minute, demands: PerOutlet<Demand>) {
  claim @has_learned(old self, minute, demands)
  claim if not (6 <= minute / 60 % 24 < 8) { self == old self }

  hour = calendar.morning_hour(minute) else return
  for index, demand in demands {
    if lamps[index] { @today.hours[hour][index] += demand }
  }

  if calendar.ends_morning(minute) { week.remember(edit @past, replace(edit @today, Morning {})) }
}

// Whether these are the mornings `before`, with what the lamps asked for in one minute added to
// that hour of today's. After 07:59, today's replaces the oldest, whatever it asked for.
pub spec fn Mornings.has_learned(
  self,
  before: Mornings,
  minute: Minute,
  demands: PerOutlet<Demand>,
) -> Bool {
  opaque
  if minute % (24 * 60) != 7 * 60 + 59 {
    @past == before.past and is_one_minute_on(@today, before.today, minute, demands)
  } else {
    @today == Morning {}
      and @past[..6] == before.past[1..]
      and is_one_minute_on(@past[6], before.today, minute, demands)
  }
}

spec fn is_one_minute_on(
  after: Morning,
  before: Morning,
  minute: Minute,
  demands: PerOutlet<Demand>,
) -> Bool {
  every hour in 0..morning_hours {
    every index in 0..outlet_count {
      is_lamp = index == Int(Outlet.lamp1) or index == Int(Outlet.lamp2)
      after.hours[hour][index] - before.hours[hour][index]
        == if 6 + hour == minute / 60 % 24 and is_lamp { demands[index] } else { 0 }
    }
  }
}

// The energy to keep for a whole morning's lights.
pub fn Mornings.whole_need(self) -> Energy {
  claim @is_usual_whole(result)

  @need(0, Morning {})
}

// The energy to keep for the rest of this morning's lights.
pub fn Mornings.need_left(self, minute: Minute) -> Energy {
  claim @is_usual_rest(result, minute)

  hour = calendar.morning_hour(minute) else return 0
  @need(hour, @today)
}

fn Mornings.need(self, from: MorningHour, today: Morning) -> Energy {
  claim @is_usual_need(result, from, today)

  week.usual_need(@past, morning => morning.need(from, today))
}

pub spec fn Mornings.is_usual_whole(self, kept: Int) -> Bool { @is_usual_need(kept, 0, Morning {}) }

pub spec fn Mornings.is_usual_rest(self, kept: Int, minute: Minute) -> Bool {
  match minute / 60 % 24 {
    6 => @is_usual_need(kept, 0, @today)
    7 => @is_usual_need(kept, 1, @today)
    else => kept == 0
  }
}

// Whether `kept` is what the lamps usually need from that hour until 08:00.
spec fn Mornings.is_usual_need(self, kept: Int, from: MorningHour, today: Morning) -> Bool {
  opaque
  week.is_usual_need(kept, @past, morning => still_to_come(morning, from, today))
}
