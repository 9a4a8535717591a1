// The solar panel, which gathers dust until someone wipes it.
import server/store
import ./units { Permille, Sunshine }

const rated_watts = 50

// In thousandths of the light.
const dust_per_day = 4
const max_dust = 400

// The dust is private, since a real box can only infer it from what the panel gives.
pub type Panel { dust: Permille = 0 }

pub Panel is store.Row

pub fn Panel.new() -> Panel { Panel {} }

pub type Output = Int where 0 <= it <= rated_watts * 1500

// A panel's rating is for 1,000 W/m², so this is in milliwatts.
pub fn clean_output(sunshine: Sunshine) -> Output { rated_watts * sunshine }

pub fn Panel.output(self, sunshine: Sunshine) -> Output {
  clean_output(sunshine) * (1000 - @dust) / 1000
}

pub fn Panel.gather_dust_for_a_day(edit self) { @dust = min(@dust + dust_per_day, max_dust) }

pub fn Panel.wipe(edit self) { @dust = 0 }

test "dust dims the panel, up to a point, until it's wiped" {
  var panel = Panel()
  expect panel.output(1000) == 50 * units.watt and panel.output(0) == 0

  for _ in 0..25 { panel.gather_dust_for_a_day() }
  expect panel.output(1000) == 45 * units.watt

  for _ in 0..1000 { panel.gather_dust_for_a_day() }
  expect panel.output(1000) == 30 * units.watt

  panel.wipe()
  expect panel.output(500) == 25 * units.watt
}
