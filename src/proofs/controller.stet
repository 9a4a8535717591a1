// What the box promises over several minutes, or of two boxes. Each function returns whether its
// rule held, and claims that it always does. Only the prover runs them.
part of controller

// **No order changes the reserve.** Two boxes that have learned the same needs still have, after a
// minute with the same usage, however their orders, sunshine and batteries differ. If they've also
// had the same sun, they have the same outlook.
pub fn orders_leave_the_reserve_alone(
  edit one: Controller,
  edit other: Controller,
  minute: Minute,
  demands: PerOutlet<Demand>,
  sunshine: [Sunshine; 2],
  priorities: [PerOutlet<Priority>; 2],
  later: Minute,
) -> Bool {
  require one.habits == other.habits and one.mornings == other.mornings
  claim result

  is_same_sun = one.sun == other.sun and one.panel == other.panel and sunshine[0] == sunshine[1]
  _ = one.step(minute, Conditions { sunshine: sunshine[0], demands }, priorities[0])
  _ = other.step(minute, Conditions { sunshine: sunshine[1], demands }, priorities[1])
  if one.habits != other.habits or one.mornings != other.mornings { return false }
  if not is_same_sun { return true }
  one.sun == other.sun and one.panel == other.panel and one.outlook(later) == other.outlook(later)
}

// Anything that the feed and the support tools can give the box for one minute.
pub data Given { conditions: Conditions, priorities: PerOutlet<Priority>, is_wiped: Bool }

// **The night isn't left short.** If an optional outlet last ran in a minute between 08:00 and
// 18:00, the sun that was counted on then arrives, and no lamp is used meanwhile, the night begins
// with its reserve whole or the battery full.
pub fn counted_sun_refills_the_reserve(
  edit box: Controller,
  outlet: Outlet,
  last_ran: Minute,
  dusk: Minute,
  conditions: Conditions,
  priorities: PerOutlet<Priority>,
  afterward: [Given],
) -> Bool {
  require not outlet.is_lamp
  require dusk % (24 * 60) == 18 * 60 and dusk - 10 * 60 <= last_ran < dusk
  require afterward.size == dusk - last_ran - 1
  claim result

  outlook = box.outlook(last_ran)
  spec before = box
  if box.step(last_ran, conditions, priorities).delivered[Int(outlet)] == 0 { return true }

  spec charge = box.battery.charge
  var arrived = 0
  for elapsed, given in afterward {
    invariant box.habits == before.habits and box.mornings == before.mornings
    invariant box.battery.capacity == before.battery.capacity
    invariant arrived >= 0 and box.battery.charge == min(charge + arrived, box.battery.capacity)

    if given.is_wiped { box.wipe_panel() }
    step = box.step(last_ran + 1 + elapsed, given.conditions, given.priorities)
    if step.delivered.sum() > 0 { return true }
    arrived += step.solar
  }

  arrived < outlook.counted
    or 5 * (box.battery.charge - box.lighting_reserve(dusk)) >= box.battery.capacity
    or box.battery.charge == box.battery.capacity
}

// The lamps' places in a `PerOutlet`.
const lamp1 = Int(Outlet.lamp1)
const lamp2 = Int(Outlet.lamp2)

// **The lights last.** If the reserve is whole at dusk and the lamps share a priority that isn't
// `off`, they get all that they ask for, at any hours, until that comes to more than a usual
// night's `light`. The battery has to be able to hold that much above its floor.
pub fn a_usual_nights_light_lasts(
  edit box: Controller,
  dusk: Minute,
  light: Energy,
  night: [Given],
) -> Bool {
  require dusk % (24 * 60) == 18 * 60 and night.size <= 12 * 60
  require 5 * (box.battery.charge - box.lighting_reserve(dusk)) >= box.battery.capacity
  proved require box.habits.is_usual_light(light) and box.habits.light_tonight() == 0
  claim result

  proof reserve_has_the_unused_light(box, dusk, light)
  var asked = 0
  for elapsed, given in night {
    invariant if elapsed < 12 * 60 {
      box.habits.is_usual_light(light) and box.habits.light_tonight() == asked
    }

    invariant asked >= 0 and 5 * (box.battery.charge - (light - asked)) >= box.battery.capacity

    // Dusk waives the lamps' wait for a restart, and after that they're never cut.
    invariant if elapsed > 0 { not box.is_cut(:lamp1) and not box.is_cut(:lamp2) }

    if given.priorities[lamp1] != given.priorities[lamp2] or given.priorities[lamp1] is :off {
      return true
    }

    demands = given.conditions.demands
    asked += demands[lamp1] + demands[lamp2]
    if asked > light { return true }

    if given.is_wiped { box.wipe_panel() }
    minute: Minute = dusk + elapsed

    // The lamps run, since the battery has the unused light. If an optional outlet runs too, it
    // leaves the reserve, which has all of that.
    spec before = box
    proof reserve_has_the_unused_light(box, minute, light)
    proof lamps_are_not_short(box, minute, given.conditions, given.priorities)
    step = box.step(minute, given.conditions, given.priorities)
    prove not box.is_cut(:lamp1) and not box.is_cut(:lamp2)
    prove step.delivered.sum() == outlets.for_both_lamps(demands)
      or 5 * (box.battery.charge - before.lighting_reserve(minute)) >= box.battery.capacity
      or box.battery.charge == box.battery.capacity
    proof habits.light_adds_up(box.habits, before.habits, minute, demands)
    if step.delivered[lamp1] < demands[lamp1] or step.delivered[lamp2] < demands[lamp2] {
      return false
    }

    if 5 * light > 4 * box.battery.capacity { return true }
  }

  true
}

// ## Lemmas for the proof that the lights last

proof fn reserve_has_the_unused_light(box: Controller, minute: Minute, light: Int) {
  require box.habits.is_usual_light(light) and not (6 <= minute / 60 % 24 < 18)
  claim box.lighting_reserve(minute) >= light - box.habits.light_tonight()

  habits.unused_light_is_kept(box.habits, box.outlook(minute).night, dark_hours_gone(minute), light)
}

proof fn equal_lamps_hold_nothing(
  box: Controller,
  minute: Minute,
  priorities: PerOutlet<Priority>,
) {
  require priorities[lamp1] == priorities[lamp2]
  claim box.held_from(:lamp1, box.outlook(minute), minute, priorities) == 0
  claim box.held_from(:lamp2, box.outlook(minute), minute, priorities) == 0
}

proof fn lamps_are_not_short(
  box: Controller,
  minute: Minute,
  conditions: Conditions,
  priorities: PerOutlet<Priority>,
) {
  require priorities[lamp1] == priorities[lamp2] and priorities[lamp1] is not :off
  require 5 * (box.battery.charge - outlets.for_both_lamps(conditions.demands))
    >= box.battery.capacity
  require minute % (24 * 60) == 18 * 60 or not (box.is_cut(:lamp1) or box.is_cut(:lamp2))
  claim if box.situation(minute, conditions, priorities) returns _ {
    not box.is_short_for(:lamp1, minute, conditions, priorities)
      and not box.is_short_for(:lamp2, minute, conditions, priorities)
  }

  equal_lamps_hold_nothing(box, minute, priorities)
}

// ## Lemmas for the proof of a step

proof fn loads_agree(
  situation: Situation,
  demands: PerOutlet<Demand>,
  priorities: PerOutlet<Priority>,
) {
  require every outlet: Outlet {
    situation.socket(outlet).demand == demands[Int(outlet)]
      and situation.socket(outlet).priority == priorities[Int(outlet)]
  }

  claim every outlet: Outlet {
    situation.reading(outlet).load == load_with(outlet, demands, priorities)
  }
}

proof fn drawn_is_delivered(situation: Situation, delivered: PerOutlet<Demand>) {
  require every outlet: Outlet { delivered[Int(outlet)] == situation.delivered(outlet) }
  claim situation.drawn() == delivered.sum()
}
