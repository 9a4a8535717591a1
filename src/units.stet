// The units that the box counts in. They're whole numbers, so that no energy is lost to rounding.

// In milliwatt-minutes. The box works a minute at a time, so a power in milliwatts is also the
// energy of one step.
pub type Energy = Int where 0 <= it

pub const watt = 1000
pub const watt_hour = 60 * watt

// The light on the panel, in watts per square meter. A clear noon in Kenya has about 1,000.
pub type Sunshine = Int where 0 <= it <= 1500

// What's plugged into one outlet, which is rated for 500 W.
pub type Demand = Int where 0 <= it <= 500 * watt

pub type Permille = Int where 0 <= it <= 1000

// In watt-hours, to the nearest tenth.
pub fn format_energy(energy: Energy) -> Text { format_tenths(energy, watt_hour) }

// In watts, to the nearest tenth.
pub fn format_power(milliwatts: Energy) -> Text { format_tenths(milliwatts, watt) }

fn format_tenths(amount: Energy, unit: Int) -> Text {
  tenths = (amount * 10 + unit / 2) / unit
  "{tenths / 10}.{tenths % 10}"
}

expect format_energy(0) == "0.0"
  and format_energy(599_000) == "10.0"
  and format_energy(92_999) == "1.5"
