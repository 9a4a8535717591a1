// The box's clock, which counts minutes of the household's local time. Kenya has no summer time.
import time

pub const minutes_per_day = 24 * 60

// From the start of 1970 to the end of 9999.
pub const last_minute = time.max_millis / 60_000
pub type Minute = Int where 0 <= it <= last_minute

// A count of the minutes that the box has run. Unlike the clock, it's known before the first.
pub type MinutesRun = Int where 0 <= it

// Near the equator, it's dark from about 18:00 to 06:00 all year.
const dusk_hour = 18
pub const night_hours = 12

// The hours since dusk.
pub type NightHour = Int where 0 <= it < night_hours

// Returns none in daylight.
pub fn night_hour(minute: Minute) -> NightHour? {
  spec hour = minute % minutes_per_day / 60
  claim result
    == if hour >= 18 { some(hour - 18) } else if hour < 6 { some(hour + 6) } else { none }

  NightHour.of((minute / 60 - dusk_hour).floor_mod(24))
}

// Whether this is 18:00.
pub fn begins_night(minute: Minute) -> Bool { minute % minutes_per_day == dusk_hour * 60 }

// Whether this is 05:59.
pub fn ends_night(minute: Minute) -> Bool {
  night_hour(minute) == night_hours - 1 and minute % 60 == 59
}

const dawn_hour = 6
pub const day_hours = dusk_hour - dawn_hour

// The hours since dawn.
pub type DayHour = Int where 0 <= it < day_hours

// Returns none at night.
pub fn day_hour(minute: Minute) -> DayHour? { DayHour.of(minute / 60 % 24 - dawn_hour) }

// Whether this is 17:59.
pub fn ends_daylight(minute: Minute) -> Bool { minute % minutes_per_day == dusk_hour * 60 - 1 }

// Lamps are still used in the first hours after dawn.
pub const morning_hours = 2
pub type MorningHour = Int where 0 <= it < morning_hours

// Returns none before 06:00, and from 08:00.
pub fn morning_hour(minute: Minute) -> MorningHour? { MorningHour.of(minute / 60 % 24 - dawn_hour) }

// Whether this is 07:59.
pub fn ends_morning(minute: Minute) -> Bool {
  minute % minutes_per_day == (dawn_hour + morning_hours) * 60 - 1
}

pub fn ends_day(minute: Minute) -> Bool { minute % minutes_per_day == minutes_per_day - 1 }

pub fn date_of(minute: Minute) -> time.Date { time.Date.from_day_number(minute / minutes_per_day) }

// Reads a time such as 2027-01-06T18:30.
pub fn parse(text: Str) -> Minute? {
  (date_text, rest) = text.cut('T')
  date = try time.Date.parse(date_text)
  clock_text = try rest
  if clock_text.size != "18:30".size { return none }
  clock = try time.TimeOfDay.parse(clock_text)
  Minute.of(date.day_number() * minutes_per_day + clock.hour * 60 + clock.minute)
}

pub fn format(minute: Minute) -> Text {
  "{date_of(minute)}T{(minute / 60 % 24).zero_pad(2)}:{(minute % 60).zero_pad(2)}"
}

expect parse("1970-01-02T01:05") == 1505
expect ends_night(6 * 60 - 1) and not ends_night(6 * 60) and not ends_night(5 * 60 - 1)

test "a time is read back as it's written" (minute: Minute) {
  expect parse(format(minute)) == minute
}

test "a time that's out of range or in another form is refused" {
  text = each(
    "1969-12-31T23:59",
    "2027-02-29T10:00",
    "2027-01-06T24:00",
    "2027-01-06T10:00:30",
    "2027-01-06",
  )
  expect parse(text) is none
}
