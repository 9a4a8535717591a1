// What's proved of the saved data, beyond any one change. Only the prover runs this.
part of state

pub proof fn a_new_log_agrees() { claim State {}.log_agrees() }

// **On time.** A timed order holds until its minutes have been run, and then the outlet has its
// lasting priority again, however the feed splits, repeats or reorders its stretches.
pub fn an_order_lapses_on_time(
  edit state: State,
  outlet: Outlet,
  priority: Priority,
  term: Term,
  stretches: [Stretch],
) -> Bool {
  claim result

  was = state.setting(outlet)
  _ = state.give_order(outlet, Order { priority, revision: was.revision + 1, term })

  spec ordered = state
  var elapsed = 0
  for stretch in stretches {
    invariant state.minutes_run == ordered.minutes_run + elapsed

    clock = state.clock() else stretch.start
    _ = state.run(stretch)
    elapsed += (state.clock() else clock) - clock
  }

  state.priority(outlet) == if elapsed < term { priority } else { was.lasting }
}
