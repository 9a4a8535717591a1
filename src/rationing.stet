// Decides which outlets have power for one minute.
import ./battery { Battery, Capacity, Charge }
import ./outlets { Outlet, per_outlet, PerOutlet, Priority }
import ./panel
import ./units { Demand, Energy }

// What the box knows of one outlet.
pub data Socket {
  priority: Priority,
  demand: Demand,
  held: Energy = 0,             // what's kept for higher priorities of its own kind
  cut_under: Priority? = none,  // if it's off, the priority that it had when it was cut
}

pub data Situation {
  battery: Battery,
  solar: panel.Output,
  lighting_reserve: Energy,
  sockets: PerOutlet<Socket>,
  is_dusk: Bool = false,  // whether this is the night's first minute
  counted: Energy = 0,    // the sun that the reserve and `held` already allow for
}

// All that one outlet was judged by. `load` is the demand of the outlets of its rank or higher, and
// `reserve` is 0 for a lamp, since the lighting reserve isn't kept from those. `counted` is the sun
// that the box was counting on, and is 0 in a cutoff from before it counted on any.
pub data Reading {
  priority: Priority,
  demand: Demand,
  load: Energy,
  solar: panel.Output,
  charge: Charge,
  capacity: Capacity,
  floor: Charge,
  reserve: Energy,
  held: Energy,
  counted: Energy = 0,
}

pub type Cause =
  | order      // A caller switched it off.
  | floor      // It would have taken the battery below its protective floor.
  | reserve    // It would have used the lighting reserve.
  | priority   // It would have used what's kept for outlets of a higher priority.
  | outranked  // A more important outlet was waiting for power.

pub type Verdict = on | cut(Cause) | still_off

// An outlet that was cut waits for this share of the battery on top, or it would flicker.
const restart_divisor = 20

// That may be more than a whole evening's light, so a lamp that asks for power waits for no more
// than this many minutes of the load.
const lamp_restart_minutes = 30

// Whether the minute would leave this much above the floor. A worn battery may never hold that
// much, so it's also enough that the battery stays full.
fn Reading.leaves(self, kept: Energy) -> Bool {
  @charge + @solar - @load - @floor >= min(kept, @capacity - @floor)
}

fn Reading.objection(self) -> Cause? {
  if @priority is :off { return :order }
  if not @leaves(0) { return :floor }
  if not @leaves(@reserve) { return :reserve }
  if not @leaves(@reserve + @held) { return :priority }
  none
}

pub fn Situation.socket(self, outlet: Outlet) -> Socket { @sockets[Int(outlet)] }

fn Situation.rank(self, outlet: Outlet) -> Int { outlets.rank(outlet, @socket(outlet).priority) }

pub fn Situation.reading(self, outlet: Outlet) -> Reading {
  socket = @socket(outlet)
  Reading {
    priority: socket.priority,
    demand: socket.demand,
    load: Outlet.all.sum(other => if @rank(other) >= @rank(outlet) {
      @socket(other).demand
    } else {
      0
    }),
    solar: @solar,
    charge: @battery.charge,
    capacity: @battery.capacity,
    floor: @battery.floor(),
    reserve: if outlet.is_lamp { 0 } else { @lighting_reserve },
    held: socket.held,
    counted: @counted,
  }
}

// What an outlet that was cut has to have to spare.
fn Reading.restart_margin(self, outlet: Outlet) -> Energy {
  share = @capacity / restart_divisor
  if outlet.is_lamp and @demand > 0 { min(lamp_restart_minutes * @load, share) } else { share }
}

// A new priority waives the wait for a restart, so that an agent's order takes effect at once. So
// does dusk for a lamp, since the wait may be for more than the whole lighting reserve.
fn Situation.can_afford(self, outlet: Outlet) -> Bool {
  socket = @socket(outlet)
  reading = @reading(outlet)
  must_wait = socket.cut_under == socket.priority and not (outlet.is_lamp and @is_dusk)
  margin = if must_wait { reading.restart_margin(outlet) } else { 0 }
  reading.objection() is none and reading.leaves(reading.reserve + reading.held + margin)
}

// Returns a more important outlet that asks for power and can't have it.
pub fn Situation.waiting_ahead_of(self, outlet: Outlet) -> Outlet? {
  Outlet.all.first_where(other => {
    @rank(other) > @rank(outlet) and @socket(other).demand > 0 and not @can_afford(other)
  })
}

pub fn Situation.verdict(self, outlet: Outlet) -> Verdict {
  // Only an outlet that's on can be cut.
  claim if @socket(outlet).cut_under is none {
    result is not :still_off
  } else {
    result is not :cut(_)
  }

  socket = @socket(outlet)
  if @can_afford(outlet) and @waiting_ahead_of(outlet) is none { return :on }
  if socket.cut_under is not none { return :still_off }

  // With nothing plugged in, there's nothing to cut.
  if socket.demand == 0 { return :on }
  :cut(@reading(outlet).objection() else :outranked)
}

pub fn Situation.delivered(self, outlet: Outlet) -> Demand {
  if @verdict(outlet) is :on { @socket(outlet).demand } else { 0 }
}

// What the outlets take between them.
pub fn Situation.drawn(self) -> Energy {
  spec left = @battery.charge + @solar - result

  // **The floor** holds whatever the priorities are.
  claim 5 * left >= @battery.capacity

  // **The reserve.** If an optional outlet runs, the reserve is whole or the battery is full.
  claim every outlet: Outlet {
    if not outlet.is_lamp and @delivered(outlet) > 0 {
      5 * (left - @lighting_reserve) >= @battery.capacity or left >= @battery.capacity
    }
  }

  Outlet.all.sum(outlet => @delivered(outlet))
}
