// Helpers that the tests of several modules share.
import ./calendar { Minute }
import ./controller { Conditions, Controller }
import ./health { Health }
import ./history { History }
import ./outlets { per_outlet, PerOutlet }
import ./units { Demand, watt_hour }

// Demands by the outlet's name, as in `asking(tv: 60 * watt)`. The others ask for nothing.
pub fn asking(
  lamp1: Demand = 0,
  lamp2: Demand = 0,
  phone: Demand = 0,
  radio: Demand = 0,
  tv: Demand = 0,
  fan: Demand = 0,
) -> PerOutlet<Demand> {
  per_outlet<Demand>(outlet => match outlet {
    :lamp1 => lamp1
    :lamp2 => lamp2
    :phone => phone
    :radio => radio
    :tv => tv
    :fan => fan
  })
}

// What the box keeps for a usual need of this many watt-hours.
pub fn with_spare(watt_hours: Int) -> Int { watt_hours * watt_hour * 11 / 10 }

// A box and its history, with every outlet at the same priority.
pub data Home {
  controller: Controller = Controller(),
  history: History = History(),
  clock: Minute = 0,
}

pub fn Home.live(edit self, minutes: Int, conditions: Conditions) {
  for _ in 0..minutes {
    @history.add_minute(@clock, conditions, @controller.step(@clock, conditions, [:normal; 6]))
    @clock += 1
  }
}

pub fn Home.health(self) -> Health { health.examine(@history, calendar.date_of(@clock)) }
