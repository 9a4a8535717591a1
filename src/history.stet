// A summary of each day, from midnight to midnight.
import time
import server/store
import ./calendar { Minute }
import ./controller { Conditions, Step }
import ./outlets { outlet_count, PerOutlet }
import ./panel
import ./units { Energy, Permille }

pub data Day {
  minutes: Size = 0,  // how much of the day has been run
  solar: Energy = 0,  // what the panel gave, including what a full battery spilled
  used: Energy = 0,
  unmet: Energy = 0,  // what was asked of outlets that were off
  lowest_gauge: Permille = 1000,
  highest_gauge: Permille = 0,
  cutoffs: PerOutlet<Size> = [0; outlet_count],

  // The evidence of dust and wear.
  clean_solar: Energy = 0,  // what a clean panel would have given
  discharged: Energy = 0,
  gauge_fall: Size = 0,  // in thousandths, while it discharged
}

fn Day.add_minute(edit self, conditions: Conditions, step: Step) {
  @minutes += 1
  @solar += step.solar
  @used += step.delivered.sum()
  @unmet += conditions.demands.sum() - step.delivered.sum()
  @lowest_gauge = min(@lowest_gauge, min(step.gauge_before, step.gauge_after))
  @highest_gauge = max(@highest_gauge, max(step.gauge_before, step.gauge_after))
  for index, switching in step.switchings {
    if switching is some(:cut(_)) { @cutoffs[index] += 1 }
  }

  @clean_solar += panel.clean_output(conditions.sunshine)
  if step.delivered.sum() > step.solar {
    @discharged += step.delivered.sum() - step.solar
    @gauge_fall += step.gauge_before - step.gauge_after
  }
}

pub type History { days: store.Table<time.Date, Day> = store.Table() }

pub History is store.Tables

pub fn History.new() -> History { History {} }

pub fn History.add_minute(edit self, minute: Minute, conditions: Conditions, step: Step) {
  date = calendar.date_of(minute)
  var day = @days.get(date) else Day {}
  day.add_minute(conditions, step)
  @days.put(date, day)
}

// Returns the days up to and including a date, newest first.
pub fn History.latest(self, through: time.Date, limit: Size) -> List<(time.Date, Day)> {
  @days.all().through(through).reversed().limit(limit).to_list()
}

// `before` is the history as this change began.
pub fn History.is_unchanged_since(self, before: History) -> Bool {
  @days.all_changes(before.days, (_, _, _) => false)
}
