// The rules that `Controller.step` claims of every minute, and the terms that they use. Never merge
// one with the code that it checks, or one slip would change both.
part of controller

// The box before a step, the step's arguments and its result. A rule's `after` is the box
// afterward.
spec data StepCall {
  before: Controller,
  minute: Minute,
  conditions: Conditions,
  priorities: PerOutlet<Priority>,
  step: Step,
}

spec fn StepCall.asked(self, outlet: Outlet) -> Int { @conditions.demands[Int(outlet)] }

spec fn StepCall.got(self, outlet: Outlet) -> Int { @step.delivered[Int(outlet)] }

spec fn StepCall.priority(self, outlet: Outlet) -> Priority { @priorities[Int(outlet)] }

spec fn StepCall.held_from(self, outlet: Outlet) -> Int {
  @before.held_from(outlet, @before.outlook(@minute), @minute, @priorities)
}

// ## The battery

// The battery pays for all that the outlets get, and ages only at midnight.
spec fn StepCall.battery_pays(self, after: Controller) -> Bool {
  @step.solar == @before.panel.output(@conditions.sunshine)
    and after.battery.capacity <= @before.battery.capacity
    and (@minute % (24 * 60) == 23 * 60 + 59 or after.battery.capacity == @before.battery.capacity)
    and after.battery.charge
      == min(@before.battery.charge + @step.solar - @step.delivered.sum(), after.battery.capacity)
}

// **The reserve.** If an optional outlet ran, the reserve is whole or the battery is full.
spec fn StepCall.keeps_the_reserve(self, after: Controller) -> Bool {
  battery = after.battery
  every outlet: Outlet {
    if not outlet.is_lamp and @got(outlet) > 0 {
      5 * (battery.charge - @before.lighting_reserve(@minute)) >= battery.capacity
        or battery.charge == battery.capacity
    }
  }
}

// ## Who has power

// An outlet gets all that it asks for unless it's cut.
spec fn StepCall.gives_all_or_nothing(self, after: Controller) -> Bool {
  every outlet: Outlet {
    @got(outlet) == if after.is_cut(outlet) { 0 } else { @asked(outlet) }
  }
}

// **The order.** No outlet runs while a more important one is refused.
spec fn StepCall.serves_in_order(self) -> Bool {
  every first: Outlet {
    every second: Outlet {
      if outranks(first, second, @priorities) and @got(second) > 0 { @got(first) == @asked(first) }
    }
  }
}

// An outlet doesn't run if it's switched off, or short of energy.
spec fn StepCall.runs_only_what_it_may(self) -> Bool {
  every outlet: Outlet {
    if @got(outlet) > 0 {
      @priority(outlet) is not :off
        and not @before.is_short_for(outlet, @minute, @conditions, @priorities)
    }
  }
}

// **A reason.** An outlet is off only by an order, for want of energy, or behind a more important
// one that's refused. That holds for every minute that it stays off.
spec fn StepCall.cuts_only_for_a_reason(self, after: Controller) -> Bool {
  every outlet: Outlet {
    if after.is_cut(outlet) {
      @priority(outlet) is :off
        or @before.is_short_for(outlet, @minute, @conditions, @priorities)
        or Outlet.all.any(other => {
          after.is_waiting_ahead(other, outlet, @conditions, @priorities)
        })
    }
  }
}

// **No needless dark.** A lamp that's refused, other than by an order or behind a more important
// lamp, would have left less than half an hour's load to spare.
spec fn StepCall.leaves_no_lamp_needlessly_dark(self) -> Bool {
  every lamp: Outlet {
    if lamp.is_lamp and @got(lamp) < @asked(lamp) {
      load = load_with(lamp, @conditions.demands, @priorities)
      left = @before.battery.charge + @step.solar - load
      @priority(lamp) is :off
        or 5 * (left - @held_from(lamp) - 30 * load) < @before.battery.capacity
        or Outlet.all.any(other => {
          other.is_lamp and outranks(other, lamp, @priorities) and @got(other) < @asked(other)
        })
    }
  }
}

// An outlet that's off remembers the priority under which it was cut, for `is_short_for`.
spec fn StepCall.remembers_the_priority_of_a_cut(self, after: Controller) -> Bool {
  every outlet: Outlet {
    if after.cut_under[Int(outlet)] is some(priority) {
      priority == (@before.cut_under[Int(outlet)] else @priority(outlet))
    }
  }
}

// ## What's reported

// **Once.** A cutoff or a restart is reported in just the minute that it happens.
spec fn StepCall.reports_each_switching_once(self, after: Controller) -> Bool {
  every outlet: Outlet {
    reported = @step.switchings[Int(outlet)]
    (reported is some(:cut(_))) == (after.is_cut(outlet) and not @before.is_cut(outlet))
      and (reported is some(:restored)) == (@before.is_cut(outlet) and not after.is_cut(outlet))
  }
}

// **The reading.** Each of a cutoff's figures is of that outlet, in that minute.
spec fn StepCall.reports_true_readings(self) -> Bool {
  every outlet: Outlet {
    if @step.switchings[Int(outlet)] is some(:cut(cutoff)) {
      cutoff.reading.priority == @priority(outlet)
        and cutoff.reading.demand == @asked(outlet)
        and cutoff.reading.load == load_with(outlet, @conditions.demands, @priorities)
        and cutoff.reading.solar == @step.solar
        and cutoff.reading.charge == @before.battery.charge
        and cutoff.reading.capacity == @before.battery.capacity
        and cutoff.reading.floor == (@before.battery.capacity + 4) / 5
        and cutoff.reading.reserve == @before.reserve_from(outlet, @minute)
        and cutoff.reading.held == @held_from(outlet)
        and cutoff.reading.counted == @before.outlook(@minute).counted
    }
  }
}

// **The cause** agrees with that reading, and any outlet that it names is waiting ahead.
spec fn StepCall.reports_true_causes(self, after: Controller) -> Bool {
  every outlet: Outlet {
    if @step.switchings[Int(outlet)] is some(:cut(cutoff)) {
      cutoff.is_borne_out()
        and if cutoff.waiting is some(other) {
          after.is_waiting_ahead(other, outlet, @conditions, @priorities)
        }
    }
  }
}

// ## What's learned

// The box learns from what was asked for, whatever the priorities are and whatever is cut. It
// learns from all that the panel gave, even what was spilled.
spec fn StepCall.learns_whatever_is_cut(self, after: Controller) -> Bool {
  after.habits.has_learned(@before.habits, @minute, @conditions.demands)
    and after.mornings.has_learned(@before.mornings, @minute, @conditions.demands)
    and after.sun.has_learned(@before.sun, @minute, @step.solar)
}

// From 08:00 until dusk, nothing changes what the lights are expected to need.
spec fn StepCall.learns_no_needs_by_day(self, after: Controller) -> Bool {
  if 8 * 60 <= @minute % (24 * 60) < 18 * 60 {
    after.habits == @before.habits and after.mornings == @before.mornings
  }
}

// ## Terms

// Whether `other` is more important than the outlet, asks for power and is off.
spec fn Controller.is_waiting_ahead(
  self,
  other: Outlet,
  outlet: Outlet,
  conditions: Conditions,
  priorities: PerOutlet<Priority>,
) -> Bool {
  outranks(other, outlet, priorities) and conditions.demands[Int(other)] > 0 and @is_cut(other)
}

// What an outlet asks for, together with all those that it doesn't outrank.
spec fn load_with(
  outlet: Outlet,
  demands: PerOutlet<Demand>,
  priorities: PerOutlet<Priority>,
) -> Int {
  Outlet.all.sum(other => if outranks(outlet, other, priorities) { 0 } else { demands[Int(other)] })
}

spec fn Controller.reserve_from(self, outlet: Outlet, minute: Minute) -> Int {
  if outlet.is_lamp { 0 } else { @lighting_reserve(minute) }
}

// Whether running the outlet would leave the battery neither full nor with all that's kept from it.
// One that was cut under its present priority also needs 5% of the battery to spare, unless it's a
// lamp at 18:00. For a lamp that asks for power, 30 minutes of the load is enough too.
spec fn Controller.is_short_for(
  self,
  outlet: Outlet,
  minute: Minute,
  conditions: Conditions,
  priorities: PerOutlet<Priority>,
) -> Bool {
  load = load_with(outlet, conditions.demands, priorities)
  left = @battery.charge + @panel.output(conditions.sunshine) - load
  kept = @reserve_from(outlet, minute) + @held_from(outlet, @outlook(minute), minute, priorities)
  is_lamp_at_dusk = outlet.is_lamp and minute % (24 * 60) == 18 * 60
  spare = if @cut_under[Int(outlet)] != priorities[Int(outlet)] or is_lamp_at_dusk {
    0
  } else if outlet.is_lamp and conditions.demands[Int(outlet)] > 0 {
    min(30 * load, @battery.capacity / 20)
  } else {
    @battery.capacity / 20
  }

  left < @battery.capacity and 5 * (left - kept - spare) < @battery.capacity
}

// Whether the reading shows that the cause is true, and is the gravest one that is. A minute that
// leaves the battery full takes nothing that's kept.
spec fn Cutoff.is_borne_out(self) -> Bool {
  left = @reading.charge + @reading.solar - @reading.load
  with_reserve = min(@reading.floor + @reading.reserve, @reading.capacity)
  with_held = min(@reading.floor + @reading.reserve + @reading.held, @reading.capacity)
  @reading.demand > 0
    and (@cause is :order) == (@reading.priority is :off)
    and (@cause is :outranked) == (@waiting is not none)
    and match @cause {
      :order => true
      :floor => left < @reading.floor
      :reserve => @reading.floor <= left < with_reserve
      :priority => with_reserve <= left < with_held
      :outranked => with_held <= left
    }
}
