// What's proved of priorities, beyond any one order. Only the prover runs this.
part of outlets

// No order puts an optional outlet ahead of a lamp that's switched on.
pub proof fn lamps_come_first(lamp: Outlet, its: Priority, other: Outlet, others: Priority) {
  claim if lamp.is_lamp and its is not :off and not other.is_lamp {
    rank(lamp, its) > rank(other, others)
  }
}

// An order, and how many minutes had been run when it arrived.
pub data Arrival { order: Order, at: MinutesRun }

// **No more say.** Once a timed order's minutes are up, the outlet's priority is what it would be
// if that order had only used up a revision, whatever orders came since.
pub fn a_lapsed_order_has_no_say(
  edit setting: Setting,
  priority: Priority,
  term: Term,
  given: MinutesRun,
  since: [Arrival],
  now: MinutesRun,
) -> Bool {
  require now - given >= term
  claim result

  var without = Setting { ..setting, revision: setting.revision + 1, timed: none }
  _ = setting.obey(Order { priority, revision: without.revision, term }, given)
  for arrival in since {
    invariant setting.lasting == without.lasting and setting.revision == without.revision

    // A newer order replaces the timed one, and any other changes neither setting.
    invariant setting.priority(now) == without.priority(now)

    _ = setting.obey(arrival.order, arrival.at)
    _ = without.obey(arrival.order, arrival.at)
  }

  setting.priority(now) == without.priority(now)
}
