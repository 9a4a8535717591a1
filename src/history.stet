// A summary of each day, from midnight to midnight.
import time
import server/store
import ./battery { full_gauge }
import ./calendar { Minute }
import ./controller { Conditions, Step }
import ./outlets { outlet_count, PerOutlet }
import ./panel
import ./units { Energy, Permille }

pub data Day {
  minutes: Size = 0,  // how much of the day has been run
  solar: Energy = 0,  // what the panel gave, including what a full battery spilled
  used: Energy = 0,
  unmet: Energy = 0,  // what was asked of outlets that were off
  lowest_gauge: Permille = 1000,
  highest_gauge: Permille = 0,
  cutoffs: PerOutlet<Size> = [0; outlet_count],

  // The evidence of dust and wear.
  clean_solar: Energy = 0,  // what a clean panel would have given
  discharged: Energy = 0,
  gauge_fall: Size = 0,  // in the gauge's units, while it discharged
}

const gauge_per_mille = full_gauge / 1000

pub Day is store.Row {
  version = 2
  fn upgrade(take old: DayV1) -> Day {
    Day {
      minutes: old.minutes,
      solar: old.solar,
      used: old.used,
      unmet: old.unmet,
      lowest_gauge: old.lowest_gauge,
      highest_gauge: old.highest_gauge,
      cutoffs: old.cutoffs,
      clean_solar: old.clean_solar,

      // That gauge counted each small dip as more than it was, so neither figure is evidence.
      discharged: 0,
      gauge_fall: 0,
    }
  }
}

// A day that was saved with its `gauge_fall` in thousandths, of which a minute added at most 1,000.
data DayV1 {
  minutes: Size = 0,
  solar: Energy = 0,
  used: Energy = 0,
  unmet: Energy = 0,
  lowest_gauge: Permille = 1000,
  highest_gauge: Permille = 0,
  cutoffs: PerOutlet<Size> = [0; outlet_count],
  clean_solar: Energy = 0,
  discharged: Energy = 0,
  gauge_fall: Size = 0,
} where gauge_fall <= calendar.minutes_per_day * 1000

pub DayV1 is store.Row

fn Day.add_minute(edit self, conditions: Conditions, step: Step) {
  @minutes += 1
  @solar += step.solar
  @used += step.delivered.sum()
  @unmet += conditions.demands.sum() - step.delivered.sum()
  @lowest_gauge = min(@lowest_gauge, min(step.gauge_before, step.gauge_after) / gauge_per_mille)
  @highest_gauge = max(@highest_gauge, max(step.gauge_before, step.gauge_after) / gauge_per_mille)
  for index, switching in step.switchings {
    if switching is some(:cut(_)) { @cutoffs[index] += 1 }
  }

  @clean_solar += panel.clean_output(conditions.sunshine)
  if step.delivered.sum() > step.solar {
    @discharged += step.delivered.sum() - step.solar
    @gauge_fall += step.gauge_before - step.gauge_after
  }
}

pub type History { days: store.Table<time.Date, Day> = store.Table() }

pub History is store.Tables

pub fn History.new() -> History { History {} }

pub fn History.add_minute(edit self, minute: Minute, conditions: Conditions, step: Step) {
  date = calendar.date_of(minute)
  var day = @days.get(date) else Day {}
  day.add_minute(conditions, step)
  @days.put(date, day)
}

// Returns the days up to and including a date, newest first.
pub fn History.latest(self, through: time.Date, limit: Size) -> List<(time.Date, Day)> {
  @days.all().through(through).reversed().limit(limit).to_list()
}

// `before` is the history as this change began.
pub fn History.is_unchanged_since(self, before: History) -> Bool {
  @days.all_changes(before.days, (_, _, _) => false)
}
