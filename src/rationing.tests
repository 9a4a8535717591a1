import ./units { watt, watt_hour }

// A night with a 3 W lamp and a 30 W television on. The floor is 48 Wh, and the reserve is 20 Wh.
fn evening(charge_wh: Int) -> Situation {
  var battery = Battery()
  load = battery.charge - charge_wh * watt_hour
  if battery.charge - load >= battery.floor() { battery.run(solar: 0, load) }
  expect battery.charge == charge_wh * watt_hour

  sockets = per_outlet(outlet => Socket {
    priority: :normal,
    demand: match outlet {
      :lamp1 => 3 * watt
      :tv => 30 * watt
      else => 0
    },
  })

  Situation { battery, solar: 0, lighting_reserve: 20 * watt_hour, sockets }
}

fn Situation.edit_socket(edit self, outlet: Outlet) -> edit Socket { @sockets[Int(outlet)] }

test "the television is cut at the reserve, and the lamp only at the floor" {
  expect evening(69).drawn() == 33 * watt
  expect evening(68).verdict(:tv) == :cut(:reserve) and evening(68).drawn() == 3 * watt
  expect evening(49).verdict(:lamp1) == :on
  expect evening(48).verdict(:lamp1) == :cut(:floor) and evening(48).drawn() == 0
}

test "an outlet with nothing plugged in isn't cut" { expect evening(48).verdict(:fan) == :on }

test "an outlet is cut before what's kept for a higher priority" {
  var situation = evening(78)
  situation.edit_socket(:tv).held = 10 * watt_hour
  expect situation.verdict(:tv) == :cut(:priority)
}

test "an order cuts an outlet however full the battery is" {
  var situation = evening(240)
  situation.edit_socket(:lamp1).priority = :off
  expect situation.verdict(:lamp1) == :cut(:order) and situation.verdict(:tv) == :on
}

test "an outlet that was cut waits for 12 Wh more, unless it has a new priority" {
  var short = evening(80), enough = evening(81)
  short.edit_socket(:tv).cut_under = :normal
  enough.edit_socket(:tv).cut_under = :normal
  expect short.verdict(:tv) == :still_off and enough.verdict(:tv) == :on

  short.edit_socket(:tv).priority = :high
  expect short.verdict(:tv) == :on
}

test "at dusk, only a lamp comes back without waiting for anything to spare" {
  // There's under 7 Wh to spare. That's 30 minutes of the 3 W lamp, but not of a 20 W one, and a
  // lamp that asks for nothing waits for 12 Wh.
  (watts, before_dusk) = each((3, Verdict.on), (20, Verdict.still_off), (0, Verdict.still_off))
  var situation = evening(55)
  situation.lighting_reserve = 0
  situation.edit_socket(:lamp1).demand = watts * watt
  for outlet in [Outlet.lamp1, Outlet.tv] { situation.edit_socket(outlet).cut_under = :normal }
  expect situation.verdict(:lamp1) == before_dusk

  situation.is_dusk = true
  expect situation.verdict(:lamp1) == :on and situation.verdict(:tv) == :still_off
}

test "a cut lamp that asks for power waits for 30 minutes of the load, or 12 Wh if that's less" {
  // Each case has just enough to spare, after the minute's own load.
  (lamp1, lamp2, charge_wh, solar) =
    each((3, 0, 49, 33), (1, 2, 49, 33), (30, 0, 60, 30), (0, 3, 60, 3), (0, 0, 59, 60))
  var situation = evening(charge_wh)
  situation.edit_socket(:lamp1).cut_under = :normal
  situation.edit_socket(:lamp1).demand = lamp1 * watt
  situation.edit_socket(:lamp2).demand = lamp2 * watt
  situation.solar = solar * watt
  expect situation.verdict(:lamp1) == :on
  situation.solar -= 1
  expect situation.verdict(:lamp1) == :still_off
}

test "the television doesn't run while a lamp waits to restart" {
  var situation = evening(49)
  situation.lighting_reserve = 0
  situation.edit_socket(:lamp1).cut_under = :normal
  expect situation.verdict(:lamp1) == :still_off and situation.verdict(:tv) == :cut(:outranked)
}

test "when the reserve is more than the battery holds, the television runs only on spare sun" {
  var situation = evening(240)
  situation.lighting_reserve = 500 * watt_hour
  situation.solar = 33 * watt
  expect situation.verdict(:tv) == :on
  situation.solar = 32 * watt
  expect situation.verdict(:tv) == :cut(:reserve)
}
