// The box itself, with its panel and its battery, a minute at a time.
import server/store
import ./battery { Battery, Gauge }
import ./calendar { Minute, NightHour }
import ./habits { Habits }
import ./mornings { Mornings }
import ./outlets { Outlet, outlet_count, outranks, per_outlet, PerOutlet, Priority, rank }
import ./outlook { Outlook }
import ./panel { Panel }
import ./rationing { Cause, Reading, Situation, Socket }
import ./sun { Sun }
import ./units { Demand, Energy, Sunshine }

part step_rules, proofs/controller

pub data Conditions { sunshine: Sunshine, demands: PerOutlet<Demand> }

pub const idle = Conditions { sunshine: 0, demands: [0; outlet_count] }

// `waiting` is the outlet that outranked this one, if that was the cause.
pub data Cutoff { cause: Cause, reading: Reading, waiting: Outlet? = none }

pub type Switching = cut(Cutoff) | restored

// What happened in one minute.
pub data Step {
  solar: panel.Output,
  delivered: PerOutlet<Demand>,
  switchings: PerOutlet<Switching?>,
  gauge_before: Gauge,
  gauge_after: Gauge,
}

pub type Controller {
  pub readonly battery: Battery = Battery(),
  panel: Panel = Panel(),
  habits: Habits = Habits(),
  cut_under: PerOutlet<Priority?> = [none; outlet_count],
  discharged_today: Energy = 0,
  mornings: Mornings = Mornings(),
  sun: Sun = Sun(),
}

pub Controller is store.Row

pub fn Controller.new() -> Controller { Controller {} }

pub fn Controller.is_cut(self, outlet: Outlet) -> Bool { @cut_under[Int(outlet)] is not none }

pub fn Controller.wipe_panel(edit self) {
  // A wipe leaves the battery, the habits and the outlets as they were.
  claim self == Controller { ..old self, panel: Panel() }

  @panel.wipe()
}

// By day, the box saves for the whole of the coming night.
fn first_hour_to_cover(minute: Minute) -> NightHour { calendar.night_hour(minute) else 0 }

// This takes no priorities, so no order can change it, not even one that switches a lamp off.
pub fn Controller.outlook(self, minute: Minute) -> Outlook {
  // `night` is what both lamps usually need in the hours still to come, or all of their usual light
  // that they haven't used tonight, if that's more.
  claim @habits.is_usual_lighting_need(result.night, dark_hours_gone(minute))
  claim @mornings.is_usual_whole(result.morning)
  claim @mornings.is_usual_rest(result.this_morning, minute)
  claim @sun.is_counted(result.counted, minute)

  Outlook {
    night: @habits.lighting_need(first_hour_to_cover(minute)),
    morning: @mornings.whole_need(),
    this_morning: @mornings.need_left(minute),
    counted: @sun.counted(minute),
  }
}

// The minute's reserve, for the claims and the tests. `situation` has it from the same outlook.
pub fn Controller.lighting_reserve(self, minute: Minute) -> Energy {
  spec outlook = @outlook(minute)
  spec lights = outlook.night + outlook.morning
  claim result == outlook.this_morning + lights - min(lights, outlook.counted)

  @outlook(minute).reserve()
}

// From 06:00 until 19:00, all twelve hours of the night are still to be covered.
spec fn dark_hours_gone(minute: Minute) -> NightHour {
  hour = minute / 60 % 24
  if hour < 6 { hour + 6 } else { max(hour - 18, 0) }
}

// All that the outlets are judged by in one minute. STATUS and WHY take their figures from it too.
pub fn Controller.situation(
  self,
  minute: Minute,
  conditions: Conditions,
  priorities: PerOutlet<Priority>,
) -> Situation {
  outlook = @outlook(minute)
  Situation {
    battery: @battery,
    solar: @panel.output(conditions.sunshine),
    lighting_reserve: outlook.reserve(),
    sockets: per_outlet(outlet => Socket {
      priority: priorities[Int(outlet)],
      demand: conditions.demands[Int(outlet)],
      held: @held_from(outlet, outlook, minute, priorities),
      cut_under: @cut_under[Int(outlet)],
    }),
    is_dusk: calendar.begins_night(minute),
    counted: outlook.counted,
  }
}

// What's kept from an outlet for those of its own kind that have a higher priority. It takes the
// minute's outlook so that that's worked out once, and not for each outlet.
fn Controller.held_from(
  self,
  outlet: Outlet,
  outlook: Outlook,
  minute: Minute,
  priorities: PerOutlet<Priority>,
) -> Energy {
  spec for_lights = if outlet.is_lamp {
    0
  } else {
    min(outlook.night + outlook.morning, outlook.counted)
  }

  claim result
    == max(@need_ahead_of(outlet, minute, priorities) - (outlook.counted - for_lights), 0)

  outlook.held(outlet, @need_ahead_of(outlet, minute, priorities))
}

// What those outlets usually need in the dark that's still to come.
fn Controller.need_ahead_of(
  self,
  outlet: Outlet,
  minute: Minute,
  priorities: PerOutlet<Priority>,
) -> Energy {
  claim @habits.is_usual_need(
    result,
    per_outlet(other => other.is_lamp == outlet.is_lamp and outranks(other, outlet, priorities)),
    dark_hours_gone(minute),
  )

  ahead = per_outlet(other => {
    other.is_lamp == outlet.is_lamp
      and rank(other, priorities[Int(other)]) > rank(outlet, priorities[Int(outlet)])
  })

  @habits.need(ahead, first_hour_to_cover(minute))
}

pub fn Controller.step(
  edit self,
  minute: Minute,
  conditions: Conditions,
  priorities: PerOutlet<Priority>,
) -> Step {
  // step_rules.stet says what each of these means.
  spec call = StepCall { before: old self, minute, conditions, priorities, step: result }
  claim call.battery_pays(self)
  claim call.keeps_the_reserve(self)
  claim call.gives_all_or_nothing(self)
  claim call.serves_in_order()
  claim call.runs_only_what_it_may()
  claim call.cuts_only_for_a_reason(self)
  claim call.leaves_no_lamp_needlessly_dark()
  claim call.remembers_the_priority_of_a_cut(self)
  claim call.reports_each_switching_once(self)
  claim call.reports_true_readings()
  claim call.reports_true_causes(self)
  claim call.learns_whatever_is_cut(self)
  claim call.learns_no_needs_by_day(self)

  situation = @situation(minute, conditions, priorities)

  // These steps, and the one about a waiting outlet, prove that an outlet is off for a reason.
  prove situation.is_dusk == (minute % (24 * 60) == 18 * 60)
  proof loads_agree(situation, conditions.demands, priorities)
  prove every outlet: Outlet {
    if situation.verdict(outlet) is not :on and situation.waiting_ahead_of(outlet) is none {
      priorities[Int(outlet)] is :off or @is_short_for(outlet, minute, conditions, priorities)
    }
  }

  drawn = situation.drawn()
  delivered = per_outlet(outlet => situation.delivered(outlet))
  proof drawn_is_delivered(situation, delivered)  // This makes the proof of `battery_pays` quick.
  @battery.run(situation.solar, drawn)
  gauge_after = @battery.gauge()
  @discharged_today += max(drawn - situation.solar, 0)

  switchings = per_outlet(outlet => switching(situation, outlet))
  @cut_under = per_outlet(outlet => cut_under_afterward(situation, outlet))
  prove every outlet: Outlet {
    if situation.waiting_ahead_of(outlet) is some(other) {
      @is_waiting_ahead(other, outlet, conditions, priorities)
    }
  }

  @habits.observe(minute, conditions.demands)
  @mornings.observe(minute, conditions.demands)
  @sun.observe(minute, situation.solar)
  if calendar.ends_day(minute) {
    @battery.age_for_a_day(replace(edit @discharged_today, 0))
    @panel.gather_dust_for_a_day()
  }

  Step {
    solar: situation.solar,
    delivered,
    switchings,
    gauge_before: situation.battery.gauge(),
    gauge_after,
  }
}

fn switching(situation: Situation, outlet: Outlet) -> Switching? {
  match situation.verdict(outlet) {
    :on if situation.socket(outlet).cut_under is not none => some(:restored)
    :cut(cause) => some(:cut(Cutoff {
      cause,
      reading: situation.reading(outlet),
      waiting: if cause is :outranked { situation.waiting_ahead_of(outlet) } else { none },
    }))
    :on | :still_off => none
  }
}

fn cut_under_afterward(situation: Situation, outlet: Outlet) -> Priority? {
  socket = situation.socket(outlet)
  match situation.verdict(outlet) {
    :on => none
    :cut(_) => socket.priority
    :still_off => socket.cut_under
  }
}
