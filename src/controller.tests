import ./calendar { minutes_per_day }
import ./helpers { asking }
import ./units { watt, watt_hour }

const dusk = 18 * 60
const first_priorities: PerOutlet<Priority> = per_outlet(outlet => outlet.first_priority)

// What each outlet asks for, in watts, and how many hours from dusk it does.
type Watts = Int where 0 <= it <= 60
type Hours = Int where 0 <= it <= 12
data Use { watts: Watts = 0, hours: Hours = 0 }
type Evening = PerOutlet<Use>

fn evening(uses: [(Outlet, Watts, Hours)]) -> Evening {
  var all: Evening = [Use {}; outlet_count]
  for (outlet, watts, hours) in uses { all[Int(outlet)] = Use { watts, hours } }
  all
}

// `elapsed` is in minutes since dusk.
fn demands_of(uses: Evening, elapsed: Int) -> PerOutlet<Demand> {
  per_outlet<Demand>(outlet => {
    use = uses[Int(outlet)]
    if elapsed < use.hours * 60 { use.watts * watt } else { 0 }
  })
}

// Runs from one dusk to the next, and returns the cutoffs, each with its time of day.
fn Controller.live(
  edit self,
  uses: Evening,
  sunshine: Sunshine = 1000,
  priorities: PerOutlet<Priority> = first_priorities,
) -> List<(Outlet, Text, Cause)> {
  var cutoffs = List<(Outlet, Text, Cause)>()
  for elapsed in 0..minutes_per_day {
    conditions = Conditions {
      sunshine: if elapsed >= 12 * 60 { sunshine } else { 0 },
      demands: demands_of(uses, elapsed),
    }

    step = @step(dusk + elapsed, conditions, priorities)
    for outlet in Outlet.all {
      if step.switchings[Int(outlet)] is some(:cut(cutoff)) {
        cutoffs.push((outlet, calendar.format(dusk + elapsed).last_bytes(5), cutoff.cause))
      }
    }
  }

  cutoffs
}

test "once the box has learned that the lamp burns all night, the television goes off earlier" {
  var controller = Controller()
  uses = evening([(:lamp1, 8, 12), (:tv, 40, 6)])
  first_night = controller.live(uses)
  expect first_night.map(cutoff => (cutoff.0, cutoff.2)) == [(:tv, :reserve), (:lamp1, :floor)]
  expect first_night[0].1 == "21:39"  // 175.5 Wh at 48 W, which leaves the factory's 16.5 Wh

  // The reserve is now 105.6 Wh. The other 86.4 Wh would last 132 minutes, but for two days of
  // wear.
  _ = controller.live(uses)
  expect controller.live(uses) == [(:tv, "20:11", :reserve)]
  expect not controller.is_cut(:tv)
}

test "the fan goes off early enough for the television to last" {
  var controller = Controller()
  uses = evening([(:lamp1, 3, 5), (:tv, 20, 5), (:fan, 30, 5)])

  // Until the factory's nights are forgotten, what's kept for lamp2 is handed back hour by hour.
  for _ in 0..6 { _ = controller.live(uses) }
  expect controller.live(uses).map(cutoff => (cutoff.0, cutoff.2)) == [(:fan, :priority)]
}

test "a day ages the battery by what it gave" {
  var controller = Controller()
  _ = controller.live(evening([(:tv, 25, 4)]))
  expect controller.battery.capacity == battery.new_capacity - 1440 - 100 * watt_hour / 2500
}

test "what the panel gives straight to an outlet doesn't age the battery" {
  var controller = Controller()
  half_from_sun = Conditions { sunshine: 200, demands: asking(tv: 20 * watt) }
  for minute in 20 * 60..24 * 60 { _ = controller.step(minute, half_from_sun, first_priorities) }
  expect controller.battery.capacity == battery.new_capacity - 1440 - 40 * watt_hour / 2500
}

// This is the harm that the reserve is for. The lamps take at most 10 W × 12 h of the 192 Wh.
type LampWatts = Int where 1 <= it <= 5

test "the usual lights last until dawn, whatever else is plugged in and whatever its priority" (
  lamps: [(LampWatts, Hours); 2],
  others: Evening,
  orders: PerOutlet<Priority>,
) {
  var controller = Controller(), usual = evening([]), greedy = others, priorities = orders
  for index, (watts, hours) in lamps {
    usual[index] = Use { watts, hours }
    greedy[index] = usual[index]
    priorities[index] = :normal
  }

  for _ in 0..2 { _ = controller.live(usual) }
  expect controller.live(greedy, priorities: priorities).all(cutoff => not cutoff.0.is_lamp)
}

test "a reserve that's whole at dusk lasts the usual lights, whatever happened the night before" (
  lamps: [(LampWatts, Hours); 2],
  last_night: Evening,
  others: Evening,
  orders: PerOutlet<Priority>,
) {
  set_time_limit(120s)
  var controller = Controller(), tonight = others, priorities = orders
  most_hours = each(1, 12)  // A small reserve is the harder case, so half of the runs have one.
  for index, (watts, hours) in lamps {
    tonight[index] = Use { watts, hours: min(hours, most_hours) }
    if priorities[index] is :off { priorities[index] = :normal }
  }

  for _ in 0..7 {
    for elapsed in 0..12 * 60 {
      controller.habits.observe(dusk + elapsed, demands_of(tonight, elapsed))
    }
  }

  // The day between the two nights has only as much sun as the reserve needs.
  for elapsed in 0..minutes_per_day {
    is_short = controller.battery.charge
      < controller.battery.floor() + controller.lighting_reserve(dusk + elapsed)
    conditions = Conditions {
      sunshine: if elapsed >= 12 * 60 and is_short { 1000 } else { 0 },
      demands: demands_of(last_night, elapsed),
    }

    _ = controller.step(dusk + elapsed, conditions, priorities)
  }

  for elapsed in 0..12 * 60 {
    demands = demands_of(tonight, elapsed)
    step = controller.step(dusk + elapsed, Conditions { sunshine: 0, demands }, priorities)
    expect step.delivered[..2] == demands[..2]
  }
}

// The hours from dusk in which a lamp is on. Any that would fall after dawn come at dusk instead.
data LampUse { watts: LampWatts, first_hour: NightHour, hours: Hours }

fn LampUse.demand(self, elapsed: Int, hours_late: Int) -> Demand {
  is_on = (elapsed / 60 - @first_hour - hours_late).floor_mod(12) < @hours
  if is_on { @watts * watt } else { 0 }
}

test "a usual night's light lasts, at whatever hours and from whichever lamp" (
  lamps: [LampUse; 2],
  hours_late: [NightHour; 2],
  is_swapped: Bool,
  others: [Watts; 4],
  orders: PerOutlet<Priority>,
) {
  var controller = Controller(), priorities = orders
  for index in 0..2 { priorities[index] = :normal }
  for _ in 0..7 {
    for elapsed in 0..12 * 60 {
      usual = asking(lamp1: lamps[0].demand(elapsed, 0), lamp2: lamps[1].demand(elapsed, 0))
      controller.habits.observe(dusk + elapsed, usual)
    }
  }

  for elapsed in 0..12 * 60 {
    var demands = per_outlet<Demand>(outlet => if outlet.is_lamp {
      lamps[Int(outlet)].demand(elapsed, hours_late[Int(outlet)])
    } else {
      others[Int(outlet) - 2] * watt
    })

    if is_swapped { demands.swap(0, 1) }
    step = controller.step(dusk + elapsed, Conditions { sunshine: 0, demands }, priorities)
    expect step.delivered[..2] == demands[..2]
  }
}

test "a television that's on all through a dull day leaves the evening's lamps their share" {
  var controller = Controller()
  television = Conditions { sunshine: 0, demands: asking(tv: 60 * watt) }
  for minute in each(6, 12, 14) * 60..dusk {
    expect controller.lighting_reserve(minute) == 36 * watt_hour * 11 / 10
    _ = controller.step(minute, television, first_priorities)
  }

  expect controller.is_cut(:tv)
  expect controller.live(evening([(:lamp1, 3, 5), (:lamp2, 3, 5)]), sunshine: 0) == []
}

test "a lamp that's switched off for a week keeps its share of the reserve" {
  var controller = Controller(), priorities = first_priorities
  priorities[Int(Outlet.lamp1)] = :off
  for _ in 0..7 {
    _ = controller.live(evening([(:lamp1, 5, 6), (:lamp2, 1, 2)]), priorities: priorities)
  }

  expect controller.is_cut(:lamp1)
  expect controller.lighting_reserve(dusk) == (30 + 2) * watt_hour * 11 / 10
}

test "one lamp goes off early enough for a lamp of a higher priority to last until dawn" {
  var controller = Controller(), priorities = first_priorities
  (first, second) = each((Outlet.lamp1, Outlet.lamp2), (Outlet.lamp2, Outlet.lamp1))
  priorities[Int(first)] = :high
  uses = evening([(first, 5, 12), (second, 30, 12)])
  for _ in 0..2 { _ = controller.live(uses, priorities: priorities) }

  // 66 Wh is held at dusk, and the other 126 Wh would last about 4 hours 15 minutes.
  expect controller.situation(dusk, idle, priorities).socket(second).held == 66 * watt_hour
  expect controller.live(uses, priorities: priorities) == [(second, "22:15", :priority)]
}

// This is the harm that counting on the sun could do. In the week before, the lamps asked for
// `lamps` from dusk and from dawn. Today the optional outlets take all that they may, and then
// nothing is used.
type Daytime = Int where 8 * 60 <= it < dusk
type DullSun = Int where 0 <= it <= 15

test "if just the sun that was counted on arrives, the night begins with its reserve" (
  lamps: [(LampWatts, Hours); 2],
  usual_sun: [DullSun; 12],
  others: [Watts; 4],
  last_use: Daytime,
) {
  var controller = Controller()
  lights = evening([(:lamp1, lamps[0].0, lamps[0].1), (:lamp2, lamps[1].0, lamps[1].1)])
  for _ in 0..7 {
    for elapsed in 0..12 * 60 {
      controller.habits.observe(dusk + elapsed, demands_of(lights, elapsed))
      controller.mornings.observe(6 * 60 + elapsed, demands_of(lights, elapsed))
      controller.sun.observe(6 * 60 + elapsed, usual_sun[elapsed / 60] * watt)
    }
  }

  // The battery starts with just the night's reserve, so whatever is used is owed by the sun.
  reserve = controller.lighting_reserve(dusk)
  spare = controller.battery.charge - controller.battery.floor() - reserve
  controller.battery.run(solar: 0, load: spare)

  var owed = 0
  for minute in 8 * 60..dusk {
    conditions = if minute <= last_use {
      demands = per_outlet<Demand>(outlet => if outlet.is_lamp {
        0
      } else {
        others[Int(outlet) - 2] * watt
      })

      Conditions { sunshine: 0, demands }
    } else {
      Conditions { sunshine: owed.ceil_div(50).clamp(0, 1500), demands: [0; outlet_count] }
    }

    counted = controller.outlook(minute).counted
    step = controller.step(minute, conditions, first_priorities)
    owed = if step.delivered.sum() > 0 { counted } else { owed - step.solar }
  }

  // If the day ended before all of that sun could come, the night is short by no more than the
  // rest.
  expect controller.lighting_reserve(dusk) == reserve
  expect controller.battery.charge + max(owed, 0) >= controller.battery.floor() + reserve
}
