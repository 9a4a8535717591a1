// Looks for a dusty panel or a worn battery. It goes only by what a real box could measure.
import time
import ./battery { full_gauge }
import ./history { Day, History }
import ./units { Energy, watt_hour }

const days_considered = 7

// Less than this says too little.
const min_clean_solar = 100 * watt_hour
const min_gauge_fall = full_gauge / 5

const dusty_below_percent = 85
const worn_below_percent = 80

// What the panel gave since a date, beside what a clean one would have in the same sunshine.
pub data PanelEvidence { since: time.Date, gave: Energy, expected: Energy } where expected > 0

pub fn PanelEvidence.percent(self) -> Int { @gave * 100 / @expected }

pub fn PanelEvidence.is_dusty(self) -> Bool { @percent() < dusty_below_percent }

// What the battery gave since a date, and how far its gauge fell meanwhile.
pub data BatteryEvidence { since: time.Date, gave: Energy, gauge_fall: Int } where gauge_fall > 0

pub fn BatteryEvidence.capacity(self) -> Energy { @gave * full_gauge / @gauge_fall }

pub fn BatteryEvidence.percent(self) -> Int { @capacity() * 100 / battery.new_capacity }

pub fn BatteryEvidence.is_worn(self) -> Bool { @percent() < worn_below_percent }

// Each is none if the week had too little sunshine or use to tell.
pub data Health { panel: PanelEvidence?, battery: BatteryEvidence? }

pub fn examine(history: History, through: time.Date) -> Health {
  days = history.latest(through, days_considered)
  Health { panel: panel_evidence(days), battery: battery_evidence(days) }
}

// This goes back no further than it has to, so that a wipe shows after a day's sun.
fn panel_evidence(newest_first: [(time.Date, Day)]) -> PanelEvidence? {
  var gave: Energy = 0, expected: Energy = 0
  for (date, day) in newest_first {
    gave += day.solar
    expected += day.clean_solar
    if expected >= min_clean_solar { return PanelEvidence { since: date, gave, expected } }
  }

  none
}

fn battery_evidence(newest_first: [(time.Date, Day)]) -> BatteryEvidence? {
  (since, _) = try newest_first.last()
  gauge_fall = newest_first.sum(((_, day)) => day.gauge_fall)
  if gauge_fall < min_gauge_fall { return none }
  BatteryEvidence { since, gave: newest_first.sum(((_, day)) => day.discharged), gauge_fall }
}
