// The box itself, with its panel and its battery, a minute at a time.
import server/store
import ./battery { Battery, Gauge }
import ./calendar { Minute, NightHour }
import ./habits { Habits }
import ./mornings { Mornings }
import ./outlets { Outlet, outlet_count, outranks, per_outlet, PerOutlet, Priority, rank }
import ./outlook { Outlook }
import ./panel { Panel }
import ./rationing { Cause, Reading, Situation, Socket }
import ./sun { Sun }
import ./units { Demand, Energy, Sunshine }

part proofs/controller

pub data Conditions { sunshine: Sunshine, demands: PerOutlet<Demand> }

// `waiting` is the outlet that outranked this one, if that was the cause.
pub data Cutoff { cause: Cause, reading: Reading, waiting: Outlet? = none }

// Whether the reading shows that the cause is true, and is the gravest one that is. A minute that
// leaves the battery full takes nothing that's kept.
spec fn Cutoff.is_borne_out(self) -> Bool {
  left = @reading.charge + @reading.solar - @reading.load
  with_reserve = min(@reading.floor + @reading.reserve, @reading.capacity)
  with_held = min(@reading.floor + @reading.reserve + @reading.held, @reading.capacity)
  @reading.demand > 0
    and (@cause is :order) == (@reading.priority is :off)
    and (@cause is :outranked) == (@waiting is not none)
    and match @cause {
      :order => true
      :floor => left < @reading.floor
      :reserve => @reading.floor <= left < with_reserve
      :priority => with_reserve <= left < with_held
      :outranked => with_held <= left
    }
}

pub type Switching = cut(Cutoff) | restored

// What happened in one minute.
pub data Step {
  solar: panel.Output,
  delivered: PerOutlet<Demand>,
  switchings: PerOutlet<Switching?>,
  gauge_before: Gauge,
  gauge_after: Gauge,
}

pub type Controller {
  pub readonly battery: Battery = Battery(),
  panel: Panel = Panel(),
  habits: Habits = Habits(),
  cut_under: PerOutlet<Priority?> = [none; outlet_count],
  discharged_today: Energy = 0,
  mornings: Mornings = Mornings(),
  sun: Sun = Sun(),
}

pub Controller is store.Row

pub fn Controller.new() -> Controller { Controller {} }

pub fn Controller.is_cut(self, outlet: Outlet) -> Bool { @cut_under[Int(outlet)] is not none }

pub fn Controller.wipe_panel(edit self) {
  // A wipe leaves the battery, the habits and the outlets as they were.
  claim self == Controller { ..old self, panel: Panel() }

  @panel.wipe()
}

// By day, the box saves for the whole of the coming night.
fn first_hour_to_cover(minute: Minute) -> NightHour { calendar.night_hour(minute) else 0 }

// This takes no priorities, so no order can change it, not even one that switches a lamp off.
pub fn Controller.outlook(self, minute: Minute) -> Outlook {
  // `night` is what both lamps usually need in the dark that's still to come.
  claim @habits.is_usual_lighting_need(result.night, dark_hours_gone(minute))
  claim @mornings.is_usual_whole(result.morning)
  claim @mornings.is_usual_rest(result.this_morning, minute)
  claim @sun.is_counted(result.counted, minute)

  Outlook {
    night: @habits.lighting_need(first_hour_to_cover(minute)),
    morning: @mornings.whole_need(),
    this_morning: @mornings.need_left(minute),
    counted: @sun.counted(minute),
  }
}

pub fn Controller.lighting_reserve(self, minute: Minute) -> Energy {
  spec outlook = @outlook(minute)
  spec lights = outlook.night + outlook.morning
  claim result == outlook.this_morning + lights - min(lights, outlook.counted)

  @outlook(minute).reserve()
}

// From 06:00 until 19:00, all twelve hours of the night are still to be covered.
spec fn dark_hours_gone(minute: Minute) -> NightHour {
  hour = minute / 60 % 24
  if hour < 6 { hour + 6 } else { max(hour - 18, 0) }
}

// What's kept from an outlet for those of its own kind that have a higher priority.
pub fn Controller.held_from(
  self,
  outlet: Outlet,
  minute: Minute,
  priorities: PerOutlet<Priority>,
) -> Energy {
  spec outlook = @outlook(minute)
  spec for_lights = if outlet.is_lamp {
    0
  } else {
    min(outlook.night + outlook.morning, outlook.counted)
  }

  claim result
    == max(@need_ahead_of(outlet, minute, priorities) - (outlook.counted - for_lights), 0)

  @outlook(minute).held(outlet, @need_ahead_of(outlet, minute, priorities))
}

// What those outlets usually need in the dark that's still to come.
fn Controller.need_ahead_of(
  self,
  outlet: Outlet,
  minute: Minute,
  priorities: PerOutlet<Priority>,
) -> Energy {
  claim @habits.is_usual_need(
    result,
    per_outlet(other => other.is_lamp == outlet.is_lamp and outranks(other, outlet, priorities)),
    dark_hours_gone(minute),
  )

  ahead = per_outlet(other => {
    other.is_lamp == outlet.is_lamp
      and rank(other, priorities[Int(other)]) > rank(outlet, priorities[Int(outlet)])
  })

  @habits.need(ahead, first_hour_to_cover(minute))
}

pub fn Controller.step(
  edit self,
  minute: Minute,
  conditions: Conditions,
  priorities: PerOutlet<Priority>,
) -> Step {
  // The battery pays for all that the outlets get, and ages only at midnight.
  claim result.solar == (old @panel).output(conditions.sunshine)
  claim if minute % (24 * 60) != 23 * 60 + 59 { @battery.capacity == old @battery.capacity }
  claim @battery.charge
    == min(old @battery.charge + result.solar - result.delivered.sum(), @battery.capacity)

  // **The reserve.** If an optional outlet ran, the reserve is whole or the battery is full.
  claim every outlet: Outlet {
    if not outlet.is_lamp and result.delivered[Int(outlet)] > 0 {
      5 * (@battery.charge - (old self).lighting_reserve(minute)) >= @battery.capacity
        or @battery.charge == @battery.capacity
    }
  }

  // **Once.** An outlet gets all that it asks for unless it's cut, and a cutoff or a restart is
  // reported in just the minute that it happens.
  claim every outlet: Outlet {
    result.delivered[Int(outlet)]
      == if @is_cut(outlet) { 0 } else { conditions.demands[Int(outlet)] }
  }

  claim every outlet: Outlet {
    (result.switchings[Int(outlet)] is some(:cut(_)))
      == (@is_cut(outlet) and not (old self).is_cut(outlet))
  }

  claim every outlet: Outlet {
    (result.switchings[Int(outlet)] is some(:restored))
      == ((old self).is_cut(outlet) and not @is_cut(outlet))
  }

  // **The reading.** Each of a cutoff's figures is of that outlet, in that minute.
  claim every outlet: Outlet {
    if result.switchings[Int(outlet)] is some(:cut(cutoff)) {
      cutoff.reading.priority == priorities[Int(outlet)]
        and cutoff.reading.demand == conditions.demands[Int(outlet)]
        and cutoff.reading.load == load_with(outlet, conditions.demands, priorities)
        and cutoff.reading.solar == result.solar
        and cutoff.reading.charge == old @battery.charge
        and cutoff.reading.capacity == old @battery.capacity
        and cutoff.reading.floor == (old @battery.capacity + 4) / 5
        and cutoff.reading.reserve == (old self).reserve_from(outlet, minute)
        and cutoff.reading.held == (old self).held_from(outlet, minute, priorities)
        and cutoff.reading.counted == (old self).outlook(minute).counted
    }
  }

  // **The cause** agrees with that reading. If it names a waiting outlet, that one is more
  // important, asks for power and is off.
  claim every outlet: Outlet {
    if result.switchings[Int(outlet)] is some(:cut(cutoff)) {
      cutoff.is_borne_out()
        and if cutoff.waiting is some(other) {
          outranks(other, outlet, priorities)
            and conditions.demands[Int(other)] > 0
            and @is_cut(other)
        }
    }
  }

  // **The order.** No outlet runs while a more important one is refused, or if it's switched off.
  claim every first: Outlet {
    every second: Outlet {
      if outranks(first, second, priorities) and result.delivered[Int(second)] > 0 {
        result.delivered[Int(first)] == conditions.demands[Int(first)]
      }
    }
  }

  claim every outlet: Outlet {
    if priorities[Int(outlet)] is :off { result.delivered[Int(outlet)] == 0 }
  }

  // **A reason.** An outlet is off only by an order, for want of energy, or behind a more important
  // one that's refused. That holds for every minute that it stays off.
  claim every outlet: Outlet {
    if @is_cut(outlet) {
      priorities[Int(outlet)] is :off
        or (old self).is_short_for(outlet, minute, conditions, priorities)
        or Outlet.all.any(other => {
          outranks(other, outlet, priorities)
            and conditions.demands[Int(other)] > 0
            and @is_cut(other)
        })
    }
  }

  // **No needless dark.** A lamp that's refused, other than by an order or behind a more important
  // lamp, would have left less than half an hour's load to spare.
  claim every lamp: Outlet {
    if lamp.is_lamp and result.delivered[Int(lamp)] < conditions.demands[Int(lamp)] {
      load = load_with(lamp, conditions.demands, priorities)
      left = old @battery.charge + result.solar - load
      priorities[Int(lamp)] is :off
        or 5 * (left - (old self).held_from(lamp, minute, priorities) - 30 * load)
          < old @battery.capacity
        or Outlet.all.any(other => {
          other.is_lamp
            and outranks(other, lamp, priorities)
            and result.delivered[Int(other)] < conditions.demands[Int(other)]
        })
    }
  }

  // And an outlet that's short of energy doesn't run.
  claim every outlet: Outlet {
    if result.delivered[Int(outlet)] > 0 {
      not (old self).is_short_for(outlet, minute, conditions, priorities)
    }
  }

  // An outlet that's off remembers the priority under which it was cut, for `is_short_for`.
  claim every outlet: Outlet {
    if @cut_under[Int(outlet)] is some(priority) {
      priority == ((old @cut_under)[Int(outlet)] else priorities[Int(outlet)])
    }
  }

  // The box learns from what was asked for, whatever the priorities are and whatever is cut.
  claim @habits.has_learned(old @habits, minute, conditions.demands)
  claim @mornings.has_learned(old @mornings, minute, conditions.demands)

  // From 08:00 until dusk, nothing changes what the lights are expected to need.
  claim if 8 * 60 <= minute % (24 * 60) < 18 * 60 {
    @habits == old @habits and @mornings == old @mornings
  }

  // It learns from all that the panel gave, even what was spilled.
  claim @sun.has_learned(old @sun, minute, result.solar)

  situation = @situation(minute, conditions, priorities)

  // These steps, and the one about a waiting outlet, prove that an outlet is off for a reason.
  prove situation.is_dusk == (minute % (24 * 60) == 18 * 60)
  prove every outlet: Outlet {
    situation.reading(outlet).load == load_with(outlet, conditions.demands, priorities)
  }

  prove every outlet: Outlet {
    if situation.verdict(outlet) is not :on and situation.waiting_ahead_of(outlet) is none {
      priorities[Int(outlet)] is :off or @is_short_for(outlet, minute, conditions, priorities)
    }
  }

  drawn = situation.drawn()
  delivered = per_outlet(outlet => situation.delivered(outlet))
  prove drawn == delivered.sum()  // This makes the proof of the first claim quick.
  @battery.run(situation.solar, drawn)
  gauge_after = @battery.gauge()
  @discharged_today += max(drawn - situation.solar, 0)

  switchings = per_outlet(outlet => switching(situation, outlet))
  @cut_under = per_outlet(outlet => cut_under_afterward(situation, outlet))
  prove every outlet: Outlet {
    if situation.waiting_ahead_of(outlet) is some(other) {
      outranks(other, outlet, priorities) and conditions.demands[Int(other)] > 0 and @is_cut(other)
    }
  }

  @habits.observe(minute, conditions.demands)
  @mornings.observe(minute, conditions.demands)
  @sun.observe(minute, situation.solar)
  if calendar.ends_day(minute) {
    @battery.age_for_a_day(replace(edit @discharged_today, 0))
    @panel.gather_dust_for_a_day()
  }

  Step {
    solar: situation.solar,
    delivered,
    switchings,
    gauge_before: situation.battery.gauge(),
    gauge_after,
  }
}

// What an outlet asks for, together with all those that it doesn't outrank.
spec fn load_with(
  outlet: Outlet,
  demands: PerOutlet<Demand>,
  priorities: PerOutlet<Priority>,
) -> Int {
  Outlet.all.sum(other => if outranks(outlet, other, priorities) { 0 } else { demands[Int(other)] })
}

spec fn Controller.reserve_from(self, outlet: Outlet, minute: Minute) -> Int {
  if outlet.is_lamp { 0 } else { @lighting_reserve(minute) }
}

// Whether running the outlet would leave the battery neither full nor with all that's kept from it.
// One that was cut under its present priority also needs 5% of the battery to spare, unless it's a
// lamp at 18:00. For a lamp that asks for power, 30 minutes of the load is enough too.
spec fn Controller.is_short_for(
  self,
  outlet: Outlet,
  minute: Minute,
  conditions: Conditions,
  priorities: PerOutlet<Priority>,
) -> Bool {
  load = load_with(outlet, conditions.demands, priorities)
  left = @battery.charge + @panel.output(conditions.sunshine) - load
  kept = @reserve_from(outlet, minute) + @held_from(outlet, minute, priorities)
  is_lamp_at_dusk = outlet.is_lamp and minute % (24 * 60) == 18 * 60
  spare = if @cut_under[Int(outlet)] != priorities[Int(outlet)] or is_lamp_at_dusk {
    0
  } else if outlet.is_lamp and conditions.demands[Int(outlet)] > 0 {
    min(30 * load, @battery.capacity / 20)
  } else {
    @battery.capacity / 20
  }

  left < @battery.capacity and 5 * (left - kept - spare) < @battery.capacity
}

fn switching(situation: Situation, outlet: Outlet) -> Switching? {
  match situation.verdict(outlet) {
    :on if situation.socket(outlet).cut_under is not none => some(:restored)
    :cut(cause) => some(:cut(Cutoff {
      cause,
      reading: situation.reading(outlet),
      waiting: if cause is :outranked { situation.waiting_ahead_of(outlet) } else { none },
    }))
    :on | :still_off => none
  }
}

fn cut_under_afterward(situation: Situation, outlet: Outlet) -> Priority? {
  socket = situation.socket(outlet)
  match situation.verdict(outlet) {
    :on => none
    :cut(_) => socket.priority
    :still_off => socket.cut_under
  }
}

fn Controller.situation(
  self,
  minute: Minute,
  conditions: Conditions,
  priorities: PerOutlet<Priority>,
) -> Situation {
  outlook = @outlook(minute)
  Situation {
    battery: @battery,
    solar: @panel.output(conditions.sunshine),
    lighting_reserve: outlook.reserve(),
    sockets: per_outlet(outlet => Socket {
      priority: priorities[Int(outlet)],
      demand: conditions.demands[Int(outlet)],
      held: outlook.held(outlet, @need_ahead_of(outlet, minute, priorities)),
      cut_under: @cut_under[Int(outlet)],
    }),
    is_dusk: calendar.begins_night(minute),
    counted: outlook.counted,
  }
}
