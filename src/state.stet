// The saved data, and the rules that every change to it has to follow.
import server/saved_state
import server/store
import ./calendar { Minute, MinutesRun }
import ./controller { Conditions, Controller }
import ./cutoffs { CutoffLog }
import ./feed { Stretch }
import ./health
import ./history { History }
import ./outlets { Order, Outlet, per_outlet, PerOutlet, Priority, Setting, Term }

part proofs/state

pub type State {
  pub readonly controller: Controller = Controller(),
  latest_stretch: Stretch? = none,
  pub readonly cutoffs: CutoffLog = CutoffLog(),
  pub readonly history: History = History(),

  // The key is an outlet's name. One that has had no order has no row.
  settings: store.Table<Text, Setting> = store.Table(),

  // In an earlier release's data, this starts from 0 too.
  pub readonly minutes_run: MinutesRun = 0,
}

pub State is store.Tables

pub const database = saved_state.Database<State>.new()

pub State is saved_state.Stored {
  // This runs after every change, and nothing is saved if a rule is broken. Each `proved require`
  // shows that no request can break its rule.
  fn rules(before: State, after: State, edit tx: saved_state.Tx) {
    clock_goes_on = before.clock() is none
      or after.clock() is some(now) and before.clock() is some(then) and now >= then
    kept_clock = tx.keeps_rule("the clock never goes back", clock_goes_on)
    proved require kept_clock

    in_turn = if after.latest_stretch == before.latest_stretch {
      after.controller == before.controller
        and after.cutoffs.is_unchanged_since(before.cutoffs)
        and after.history.is_unchanged_since(before.history)
    } else {
      before.clock() is none or after.latest_stretch?.start == before.clock()
    }

    kept_turn = tx.keeps_rule("the box and its records change only with the next stretch", in_turn)
    proved require kept_turn

    minutes_added = if after.latest_stretch != before.latest_stretch
        and after.latest_stretch is some(stretch) {
      stretch.end - stretch.start
    } else {
      0
    }

    all_counted = after.minutes_run - before.minutes_run == minutes_added
    kept_count = tx.keeps_rule("each minute that's run is counted once", all_counted)
    proved require kept_count

    next_revision = after.settings.all_changes(before.settings, (_, was, now) => {
      now is some(setting) and setting.revision - 1 == (was?.revision else 0)
    })

    kept_revision = tx.keeps_rule("a setting changes only to its next revision", next_revision)
    proved require kept_revision

    cutoffs.guard_rules(before.cutoffs, after.cutoffs, after.controller, edit tx)
    if not tx.skips_proof {
      proved require if before.log_agrees() { after.log_agrees() }
    }
  }
}

// An outlet that's off has one cutoff with no restart, and any other has none.
spec fn State.log_agrees(self) -> Bool {
  every outlet: Outlet {
    @cutoffs.unended(outlet) == if @controller.is_cut(outlet) { 1 } else { 0 }
  }
}

// ## Orders

pub fn State.setting(self, outlet: Outlet) -> Setting {
  @settings.get(outlet.name) else Setting { lasting: outlet.first_priority }
}

// The priority that's in force for the next minute.
pub fn State.priority(self, outlet: Outlet) -> Priority { @setting(outlet).priority(@minutes_run) }

pub fn State.priorities(self) -> PerOutlet<Priority> { per_outlet(outlet => @priority(outlet)) }

// Returns false if the order is neither the outlet's next nor a repeat of its latest.
pub fn State.give_order(edit self, outlet: Outlet, order: Order) -> Bool {
  spec was = old @setting(outlet)

  // **Once.** The next revision is saved, for just that outlet. Any other order changes nothing.
  claim if order.revision == was.revision + 1 {
    @setting(outlet).has_obeyed(was, order, old @minutes_run)
      and @settings.differs_only_at(old @settings, outlet.name)
      and identical(self, State { ..old self, settings: @settings })
  } else {
    identical(self, old self)
  }

  claim result == (order.revision == was.revision + 1 or order == was.latest_order())

  var setting = @setting(outlet)
  if not setting.obey(order, @minutes_run) { return false }
  if setting != @setting(outlet) { @settings.put(outlet.name, setting) }
  true
}

// ## Time

// The next minute to be run. It's none until the first stretch.
pub fn State.clock(self) -> Minute? { @latest_stretch?.end }

// Runs the stretch if it's the next one. Returns false if it's neither that nor a repeat of the
// latest.
pub fn State.run(edit self, stretch: Stretch) -> Bool {
  spec is_next = old @clock() is none or old @clock() == stretch.start

  // **Once.** A stretch that starts at the clock is run to its end. Any other changes nothing.
  claim if is_next {
    @latest_stretch == stretch
      and @minutes_run == old @minutes_run + stretch.end - stretch.start
      and identical(@settings, old @settings)
  } else {
    identical(self, old self)
  }

  claim result == (is_next or old @latest_stretch == stretch)

  claim Controller.wipe_panel.calls.size == if is_next and stretch.is_wiped { 1 } else { 0 }

  // Each of its minutes is run once and in order, with its conditions and the priorities that are
  // in force in that minute.
  claim State.run_minute.calls.size == if is_next { stretch.end - stretch.start } else { 0 }
  claim before State.run_minute(_, minute, conditions, priorities) {
    minute == stretch.start + State.run_minute.calls.size
      and conditions == stretch.conditions
      and priorities == per_outlet(outlet => {
        (old self).setting(outlet).priority(old @minutes_run + minute - stretch.start)
      })
  }

  match feed.turn_of(stretch, @latest_stretch) {
    :next => {}
    :repeat => return true
    :out_of_turn => return false
  }

  if stretch.is_wiped { @controller.wipe_panel() }
  settings = per_outlet(outlet => @setting(outlet))
  for minute in stretch.start..stretch.end {
    priorities = per_outlet(outlet => settings[Int(outlet)].priority(@minutes_run))
    @run_minute(minute, stretch.conditions, priorities)
    @minutes_run += 1
  }

  @latest_stretch = stretch
  true
}

fn State.run_minute(
  edit self,
  minute: Minute,
  conditions: Conditions,
  priorities: PerOutlet<Priority>,
) {
  // **The record.** The box takes one step, and the log gains just that step's cutoffs.
  claim Controller.step.calls.size == 1
  claim last Controller.step(_, minute, conditions, priorities) returned stepped
    and @cutoffs.gained_just(old @cutoffs, minute, stepped.switchings)
  claim if (old self).log_agrees() { @log_agrees() }

  step = @controller.step(minute, conditions, priorities)
  @history.add_minute(minute, conditions, step)
  @cutoffs.record_minute(minute, step.switchings)
  if step.switchings.any(switching => switching is some(:cut(_))) {
    @cutoffs.record_evidence(minute, health.examine(@history, calendar.date_of(minute)))
  }
}
