// The battery, which holds less as it ages. Other modules can't write its fields.
import server/store
import ./panel
import ./units { Energy, watt_hour }

pub const new_capacity = 240 * watt_hour
const min_capacity = new_capacity * 3 / 10

pub type Capacity = Int where min_capacity <= it <= new_capacity
pub type Charge = Int where 0 <= it <= new_capacity

// The gauge is in billionths. The evidence of wear adds up its fall over every minute of a week, so
// a coarser one would count each small dip as more than it is.
pub const full_gauge = 1_000_000_000
pub type Gauge = Int where 0 <= it <= full_gauge

pub type Battery {
  pub readonly capacity: Capacity = new_capacity,
  pub readonly charge: Charge = new_capacity,
}
  // **The floor.** Whatever any code does, the battery is at least a fifth full.
  claim @capacity <= 5 * @charge and @charge <= @capacity

pub Battery is store.Row

pub fn Battery.new() -> Battery { Battery {} }

// A deeper discharge than this would damage the battery.
pub fn Battery.floor(self) -> Charge { @capacity.ceil_div(5) }

// How full the battery is, as its voltage shows.
pub fn Battery.gauge(self) -> Gauge { @charge * full_gauge / @capacity }

// Runs for a minute. The load takes the panel's power first, and what doesn't fit is spilled.
pub fn Battery.run(edit self, solar: panel.Output, load: Energy) {
  proved require @charge + solar - load >= @floor()
  claim @charge == min(old @charge + solar - load, @capacity) and @capacity == old @capacity

  @charge = min(@charge + solar - load, @capacity)
}

// Each day costs 0.01% of a new battery's capacity, and each full discharge's worth costs 0.04%.
pub fn Battery.age_for_a_day(edit self, discharged: Energy) {
  claim @capacity <= old @capacity and @charge == min(old @charge, @capacity)

  wear = new_capacity / 10_000 + discharged / 2500
  @capacity = max(@capacity - wear, min_capacity)
  @charge = min(@charge, @capacity)
}
