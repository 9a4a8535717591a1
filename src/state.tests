import ./calendar { last_minute }
import ./controller { Conditions }
import ./units { watt }

type Length = Int where 1 <= it <= 240
type Watts = Int where 0 <= it <= 120
type Action = order(Outlet, Priority) | live(Length, is_sunny: Bool, PerOutlet<Watts>)

fn State.order(edit self, outlet: Outlet, priority: Priority) {
  _ = @give_order(outlet, Setting { priority, revision: @setting(outlet).revision + 1 })
}

fn State.live(edit self, minutes: Length, conditions: Conditions) {
  start = @clock() else (20 * 60)
  expect @run(Stretch { start, end: start + minutes, conditions, is_wiped: false })
}

// One box is fed whole stretches. The other is fed a minute at a time, and watched from outside.
test "the records are just the cutoffs and restarts that a watcher sees" (actions: List<Action>) {
  var state = State {}, watched = State {}
  var seen = Outlet.all.map(_ => List<(Minute, Int, Minute?)>())
  for action in actions {
    match action {
      :order(outlet, priority) => {
        state.order(outlet, priority)
        watched.order(outlet, priority)
      }
      :live(minutes, is_sunny, watts) => {
        conditions = Conditions {
          sunshine: if is_sunny { 1000 } else { 0 },
          demands: per_outlet<units.Demand>(outlet => watts[Int(outlet)] * watt),
        }

        state.live(minutes, conditions)
        for _ in 0..minutes {
          was_cut = per_outlet(outlet => watched.controller.is_cut(outlet))
          charge = watched.controller.battery.charge
          watched.live(1, conditions)
          minute = (watched.clock() else panic("it has just been fed")) - 1
          for index, outlet in Outlet.all {
            match (was_cut[index], watched.controller.is_cut(outlet)) {
              (false, true) => seen[index].insert(0, (minute, charge, none))
              (true, false) => seen[index][0].2 = minute
              else => {}
            }
          }
        }
      }
    }
  }

  days = state.history.latest(calendar.date_of(last_minute), 1000)
  for index, outlet in Outlet.all {
    entries = state.cutoffs.latest(outlet, last_minute, 1_000_000)
    recorded = entries.map<(Minute, Int, Minute?)>(
      entry => (entry.at, entry.cutoff.reading.charge, entry.back)
    )
    expect recorded == seen[index]
    expect days.sum(((_, day)) => day.cutoffs[index]) == seen[index].size
  }
}

test "the clock can't go back" {
  var before = State {}, tx = saved_state.fake_tx("", Moment.epoch())
  before.live(10, Conditions { sunshine: 0, demands: [0; 6] })
  var after = copy before
  after.latest_stretch = none
  saved_state.run_rules(before, after, edit tx)
  expect tx.broken_rule is not none
}

test "an order that repeats a new box's setting saves nothing" {
  var state = State {}
  expect state.give_order(:tv, Setting { priority: :normal }) == Setting { priority: :normal }
  expect state.settings.size() == 0
}
