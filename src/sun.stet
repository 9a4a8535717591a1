// Learns how much sun the box can count on. It goes by what the panel gave, including what a full
// battery spilled, so nothing that the outlets do can change it.
import server/store
import ./calendar { day_hours, DayHour, Minute }
import ./panel
import ./units { Energy }
import ./week { Week }

// What the panel gave in each hour.
data Daylight { hours: [Energy; day_hours] = [0; day_hours] }

// What this day gave after a minute that's in `hour`. That hour counts by its minutes left.
fn Daylight.after(self, hour: DayHour, minute: Minute) -> Energy {
  claim if 6 + hour == minute / 60 % 24 { result == in_time_left(self, minute) }

  @hours[hour] * (59 - minute % 60) / 60 + @hours[hour + 1..].sum()
}

pub type Sun { past: Week<Daylight> = week.all_like(Daylight {}), today: Daylight = Daylight {} }

pub Sun is store.Row

pub fn Sun.new() -> Sun { Sun {} }

pub fn Sun.observe(edit self, minute: Minute, solar: panel.Output) {
  claim @has_learned(old self, minute, solar)

  hour = calendar.day_hour(minute) else return
  @today.hours[hour] += solar
  if calendar.ends_daylight(minute) { week.remember(edit @past, replace(edit @today, Daylight {})) }
}

// Whether these are the days `before`, with what the panel gave in one minute added to that hour of
// today. After 17:59, today replaces the oldest, whatever it gave.
pub spec fn Sun.has_learned(self, before: Sun, minute: Minute, solar: Int) -> Bool {
  opaque
  if minute % (24 * 60) != 17 * 60 + 59 {
    @past == before.past and is_one_minute_on(@today, before.today, minute, solar)
  } else {
    @today == Daylight {}
      and @past[..6] == before.past[1..]
      and is_one_minute_on(@past[6], before.today, minute, solar)
  }
}

spec fn is_one_minute_on(after: Daylight, before: Daylight, minute: Minute, solar: Int) -> Bool {
  every hour in 0..day_hours {
    after.hours[hour] - before.hours[hour] == if 6 + hour == minute / 60 % 24 { solar } else { 0 }
  }
}

// The sun to count on, from the end of a minute until dusk.
pub fn Sun.counted(self, minute: Minute) -> Energy {
  claim @is_counted(result, minute)

  hour = calendar.day_hour(minute) else return 0
  gave = week.figures(@past, day => day.after(hour, minute))
  least = gave.min() else panic("seven days are remembered")
  least * 3 / 4
}

// Whether `counted` is 0 at night, and by day is the most that isn't over three quarters of what
// any remembered day gave in the time left.
pub spec fn Sun.is_counted(self, counted: Int, minute: Minute) -> Bool {
  opaque
  if 6 <= minute / 60 % 24 < 18 {
    @past.all(day => 4 * counted <= 3 * in_time_left(day, minute))
      and @past.any(day => 4 * (counted + 1) > 3 * in_time_left(day, minute))
  } else {
    counted == 0
  }
}

// Each hour counts by those of its minutes that come after this one.
spec fn in_time_left(day: Daylight, minute: Minute) -> Int {
  opaque
  range_list(0, day_hours).sum(hour => {
    if 6 + hour < minute / 60 % 24 {
      0
    } else if 6 + hour > minute / 60 % 24 {
      day.hours[hour]
    } else {
      day.hours[hour] * (60 - (minute % 60 + 1)) / 60
    }
  })
}
