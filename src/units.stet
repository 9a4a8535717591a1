// The units that the box counts in. They're whole numbers, so that no energy is lost to rounding.

// In milliwatt-minutes. The box works a minute at a time, so a power in milliwatts is also the
// energy of one step.
pub type Energy = Int where 0 <= it

pub const watt = 1000
pub const watt_hour = 60 * watt

// The light on the panel, in watts per square meter. A clear noon in Kenya has about 1,000.
pub type Sunshine = Int where 0 <= it <= 1500

// What's plugged into one outlet, which is rated for 500 W.
pub type Demand = Int where 0 <= it <= 500 * watt

pub type Permille = Int where 0 <= it <= 1000
