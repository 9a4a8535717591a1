import ./calendar { last_minute }
import ./controller { Conditions, idle }
import ./explain { explain }
import ./helpers { asking }
import ./queries
import ./units { format_energy, watt }

type Length = Int where 1 <= it <= 240
type Watts = Int where 0 <= it <= 120

// An order with no end, a timed order, or some minutes in which nothing changes.
type Event =
  | lasting(Outlet, Priority)
  | timed(Outlet, Priority, Length)
  | live(Length, is_sunny: Bool, PerOutlet<Watts>)

fn conditions_of(is_sunny: Bool, watts: PerOutlet<Watts>, unit: Int = watt) -> Conditions {
  Conditions {
    sunshine: if is_sunny { 1000 } else { 0 },
    demands: per_outlet<units.Demand>(outlet => watts[Int(outlet)] * unit),
  }
}

fn State.order(edit self, outlet: Outlet, priority: Priority, term: outlets.Term? = none) {
  expect @give_order(outlet, Order { priority, revision: @setting(outlet).revision + 1, term })
}

fn State.live(edit self, minutes: Length, conditions: Conditions, is_wiped: Bool = false) {
  start = @clock() else (20 * 60)
  expect @run(Stretch { start, end: start + minutes, conditions, is_wiped })
}

// ## Against a model

// One box is fed whole stretches. The other is fed a minute at a time, and watched from outside.
test "the records are just the cutoffs and restarts that a watcher sees" (events: List<Event>) {
  var state = State {}, watched = State {}
  var seen = Outlet.all.map(_ => List<(Minute, Int, Minute?)>())
  for event in events {
    match event {
      :lasting(outlet, priority) => {
        state.order(outlet, priority)
        watched.order(outlet, priority)
      }
      :timed(outlet, priority, minutes) => {
        state.order(outlet, priority, minutes)
        watched.order(outlet, priority, minutes)
      }
      :live(minutes, is_sunny, watts) => {
        conditions = conditions_of(is_sunny, watts)
        state.live(minutes, conditions)
        for _ in 0..minutes {
          was_cut = per_outlet(outlet => watched.controller.is_cut(outlet))
          charge = watched.controller.battery.charge
          watched.live(1, conditions)
          minute = (watched.clock() else panic("it has just been fed")) - 1
          for index, outlet in Outlet.all {
            match (was_cut[index], watched.controller.is_cut(outlet)) {
              (false, true) => seen[index].insert(0, (minute, charge, none))
              (true, false) => seen[index][0].2 = minute
              else => {}
            }
          }
        }
      }
    }
  }

  days = state.history.latest(calendar.date_of(last_minute), 1000)
  for index, outlet in Outlet.all {
    entries = state.cutoffs.latest(outlet, last_minute, 1_000_000)
    recorded = entries.map<(Minute, Int, Minute?)>(
      entry => (entry.at, entry.cutoff.reading.charge, entry.back)
    )
    expect recorded == seen[index]
    expect days.sum(((_, day)) => day.cutoffs[index]) == seen[index].size
  }
}

// The model's box is given no timed orders. It's fed a minute at a time, and an agent with a
// stopwatch for each outlet puts its priority back by hand.
test "a lapse is like an agent putting the priority back in that minute" (events: [Event; 12]) {
  has_sun = each(false, true)  // Without any, energy runs short more often.
  var state = State {}, model = State {}
  var usual = per_outlet(outlet => outlet.first_priority), stopwatches: PerOutlet<Int> = [0; 6]
  for event in events {
    match event {
      :lasting(outlet, priority) => {
        state.order(outlet, priority)
        model.order(outlet, priority)
        usual[Int(outlet)] = priority
        stopwatches[Int(outlet)] = 0
      }
      :timed(outlet, priority, minutes) => {
        state.order(outlet, priority, minutes)
        model.order(outlet, priority)
        stopwatches[Int(outlet)] = minutes
      }
      :live(minutes, is_sunny, watts) => {
        conditions = conditions_of(has_sun and is_sunny, watts, unit: watt / 10)
        state.live(minutes, conditions)
        for _ in 0..minutes {
          model.live(1, conditions)
          for index, outlet in Outlet.all {
            if stopwatches[index] == 1 { model.order(outlet, usual[index]) }
            if stopwatches[index] > 0 { stopwatches[index] -= 1 }
          }
        }
      }
    }

    expect state.priorities() == model.priorities() and state.controller == model.controller
    for index, outlet in Outlet.all {
      left = stopwatches[index]
      expect queries.lapse_fields(state, outlet)
        == if left > 0 { " left={left} then={usual[index].name}" } else { "" }
      expect state.cutoffs.latest(outlet, last_minute, 1000)
        == model.cutoffs.latest(outlet, last_minute, 1000)
    }
  }
}

// ## Explanations

// The line that WHY should add for an outlet whose order has ended, from what's behind STATUS.
fn State.ended_order_line(self, outlet: Outlet) -> Text {
  minute = @clock() else panic("it has been fed")
  battery = @controller.battery
  reserve = if outlet.is_lamp { 0 } else { @controller.lighting_reserve(minute) }
  held = @controller.situation(minute, idle, @priorities()).socket(outlet).held
  kept = battery.floor() + reserve + held
  "That order no longer holds. The battery now has {format_energy(battery.charge)} Wh, and keeps "
    + "{format_energy(kept)} Wh from this outlet"
    + if outlet.is_lamp { "." } else { ", including {format_energy(reserve)} Wh for the lights." }
}

test "WHY blames an order alone only if it still holds, or the outlet came back" (
  first_terms: PerOutlet<Length>,
  events: [Event; 12],
) {
  has_sun = each(false, true)  // Without any, more outlets stay off.

  // Two nights teach the box to hold something for every outlet, and then each is switched off.
  var state = State {}
  for _ in 0..12 {
    state.live(240, Conditions { sunshine: 100, demands: [1234; 6] })
  }

  for index, outlet in Outlet.all { state.order(outlet, :off, first_terms[index]) }
  state.live(1, Conditions { sunshine: 0, demands: [watt; 6] })

  for event in events {
    match event {
      :lasting(outlet, priority) => state.order(outlet, priority)
      :timed(outlet, priority, minutes) => state.order(outlet, priority, minutes)
      :live(minutes, is_sunny, watts) =>
        state.live(minutes, conditions_of(has_sun and is_sunny, watts))
    }

    for outlet in Outlet.all {
      for index, entry in state.cutoffs.latest(outlet, last_minute, 1000) {
        reply = queries.answer(state, :why(outlet, entry.at), room: 1000)
        is_still_off = index == 0 and state.controller.is_cut(outlet)
        if is_still_off and entry.cutoff.cause is :order and state.priority(outlet) is not :off {
          expect reply.lines()[4..] == [state.ended_order_line(outlet)]
        } else {
          expect not reply.contains("no longer holds")
        }
      }
    }
  }
}

// Fifty midnights leave the panel dusty, and four hours of sun show it.
fn with_a_dusty_panel() -> State {
  var state = State {}
  for _ in 0..50 {
    _ = state.controller.step(23 * 60 + 59, idle, state.priorities())
  }

  state.live(240, Conditions { ..idle, sunshine: 1000 })
  state
}

data Spell { minutes: Length, is_sunny: Bool, is_wiped: Bool, tv: Watts }

test "a cutoff is explained with the evidence that there was then, whatever happens later" (
  spells: [Spell; 6],
) {
  var state = with_a_dusty_panel(), seen = List<(Minute, health.Health)>()

  // The battery starts just above its floor, so that cutoffs are common.
  state.live(240, Conditions { sunshine: 0, demands: asking(lamp1: 45 * watt) })

  for spell in spells {
    conditions = Conditions {
      sunshine: if spell.is_sunny { 1000 } else { 0 },
      demands: asking(tv: spell.tv * watt),
    }

    for elapsed in 0..spell.minutes {
      minute = state.clock() else panic("it has been fed")
      was_cut = state.controller.is_cut(:tv)
      state.live(1, conditions, is_wiped: spell.is_wiped and elapsed == 0)
      if state.controller.is_cut(:tv) and not was_cut {
        seen.push((minute, health.examine(state.history, calendar.date_of(minute))))
      }
    }
  }

  // The television has had no order, so its present figures make no difference.
  for (minute, evidence) in seen {
    entry = state.cutoffs.latest(:tv, minute, 1)[0]
    expect queries.answer(state, :why(:tv, minute), room: 1000)
      .ends_with(explain(:tv, entry, evidence, now: entry.cutoff.reading).join("\n"))
  }
}

test "a cutoff that was saved without its evidence is explained with its day's" {
  var state = with_a_dusty_panel()
  state.live(240, Conditions { sunshine: 0, demands: asking(tv: 100 * watt) })

  entry = state.cutoffs.latest(:tv, last_minute, 1)[0]
  state.cutoffs = CutoffLog()
  state.cutoffs.record(:tv, entry.at, :cut(entry.cutoff))
  expect queries.answer(state, :why(:tv, last_minute), room: 1000).contains("dusty: it gave 80% ")
}

// ## The rules of every change

// Returns the rule that an edit breaks, in a box that has had one order and has run across
// midnight.
fn rule_broken_by(make_edit: fn(edit State)) -> Text? {
  var before = State {}, tx = saved_state.fake_tx("", Moment.epoch())
  before.order(:tv, :high)
  for _ in 0..2 { before.live(240, idle) }
  var after = copy before
  make_edit(edit after)
  saved_state.run_rules(before, after, edit tx)
  tx.broken_rule.map(rule => "{rule}")
}

test "the rules allow the next stretch and the next order" {
  expect rule_broken_by(state => state.live(10, idle)) is none
  expect rule_broken_by(state => state.order(each(Outlet.tv, Outlet.fan), :off)) is none
}

test "the clock can't go back" {
  expect rule_broken_by(state => state.latest_stretch = none) == "the clock never goes back"
}

test "the box and its records can't change between stretches, and no minute can be skipped" {
  rule = "the box and its records change only with the next stretch"
  var box = Controller()
  step = box.step(0, Conditions { sunshine: 0, demands: [1; 6] }, [:off; 6])
  cut = step.switchings[Int(Outlet.lamp1)] else panic("the order cuts it")

  expect rule_broken_by(state => state.controller.wipe_panel()) == rule
  expect rule_broken_by(state => state.history.add_minute(0, idle, step)) == rule
  expect rule_broken_by(state => state.cutoffs.record(:lamp1, 0, cut)) == rule
  expect rule_broken_by(state => {
    state.latest_stretch = Stretch { start: 9000, end: 9001, conditions: idle, is_wiped: false }
  }) == rule
}

test "the count of minutes moves only with a stretch, and by its length" {
  rule = "each minute that's run is counted once"
  error = each(-1, 1)
  expect rule_broken_by(state => state.minutes_run += error) == rule
  expect rule_broken_by(state => {
    state.live(10, idle)
    state.minutes_run += error
  }) == rule
}

test "a setting can't be removed, or saved with any revision but the next" {
  rule = "a setting changes only to its next revision"
  wrong = Setting { lasting: :low, revision: each(0, 1, 3) }
  expect rule_broken_by(state => state.settings.put("tv", wrong)) == rule
  expect rule_broken_by(state => state.settings.remove("tv")) == rule
}

test "an order that repeats a new box's setting saves nothing" {
  var state = State {}
  expect state.give_order(:tv, Order { priority: :normal, revision: 0 })
  expect state.setting(:tv) == Setting { lasting: :normal }
  expect state.settings.size() == 0
}
