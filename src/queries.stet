// The replies to the requests that only read. Each has to fit in one datagram.
import time
import ./battery { full_gauge }
import ./calendar { Minute }
import ./controller { idle }
import ./cutoffs { Entry }
import ./explain { explain }
import ./health { BatteryEvidence, PanelEvidence }
import ./history { Day }
import ./outlets { Outlet }
import ./protocol { Query }
import ./rationing { Situation }
import ./state { State }
import ./units { format_energy, format_power }

const cutoffs_per_page = 6
const days_per_page = 7

// `room` is how many bytes of the datagram the reply may take.
pub fn answer(state: State, query: Query, room: Int) -> Text {
  match query {
    :status => status(state)
    :outlook => outlook_report(state)
    :cutoffs(outlet, through) => cutoff_page(state, outlet, through, room)
    :why(outlet, through) => why(state, outlet, through)
    :history(through) => history_page(state, through)
    :health(through) => health_report(state, through)
  }
}

pub fn clock_field(state: State) -> Text {
  "clock={state.clock().map(minute => calendar.format(minute)) else "unset"}"
}

pub fn setting_fields(state: State, outlet: Outlet) -> Text {
  "priority={state.priority(outlet).name} revision={state.setting(outlet).revision}"
}

// How a line about the outlet ends, which is with nothing unless its priority is timed.
pub fn lapse_fields(state: State, outlet: Outlet) -> Text {
  setting = state.setting(outlet)
  left = setting.minutes_left(state.minutes_run) else return ""
  " left={left} then={setting.lasting.name}"
}

// Until the clock is set, replies show what the box would keep at noon.
fn minute_shown(state: State) -> Minute { state.clock() else (12 * 60) }

// What the box has and keeps now. None of that depends on the next minute's sun or usage.
fn present(state: State) -> Situation {
  state.controller.situation(minute_shown(state), idle, state.priorities())
}

fn status(state: State) -> Text {
  now = present(state)
  battery = now.battery
  var reply = "OK {clock_field(state)} charge={format_energy(battery.charge)}"
    + " capacity={format_energy(battery.capacity)} floor={format_energy(battery.floor())}"
    + " reserve={format_energy(now.lighting_reserve)}"
  for outlet in Outlet.all {
    power = if state.controller.is_cut(outlet) { "cut" } else { "on" }
    reply.add("\n{outlet.name} power={power}")
    reply.add(" {setting_fields(state, outlet)} held={format_energy(now.socket(outlet).held)}")
    reply.add(lapse_fields(state, outlet))
  }

  reply
}

fn outlook_report(state: State) -> Text {
  outlook = state.controller.outlook(minute_shown(state))
  "OK night={format_energy(outlook.night)} morning={format_energy(outlook.morning)}"
    + " this_morning={format_energy(outlook.this_morning)} counted={format_energy(outlook.counted)}"
    + " reserve={format_energy(outlook.reserve())}"
}

fn cutoff_page(state: State, outlet: Outlet, through: Minute, room: Int) -> Text {
  entries = state.cutoffs.latest(outlet, through, cutoffs_per_page + 1)
  for count in reverse 1..=cutoffs_per_page {
    reply = cutoff_list(entries, count)
    if reply.size <= room { return reply }
  }

  panic("one cutoff fits in a datagram")
}

// Lists up to `count` of the entries, and names the next.
fn cutoff_list(entries: [Entry], count: Size) -> Text {
  page = entries.first_items(count)
  var reply = "OK count={page.size}"
  if entries.get(count) is some(next) { reply.add(" next={calendar.format(next.at)}") }
  for entry in page { reply.add("\n{cutoff_line(entry)}") }
  reply
}

fn cutoff_line(entry: Entry) -> Text {
  reading = entry.cutoff.reading
  "{calendar.format(entry.at)} cause={entry.cutoff.cause.name}"
    + " back={entry.back.map(minute => calendar.format(minute)) else "no"}"
    + " priority={reading.priority.name} demand={format_power(reading.demand)}"
    + " load={format_power(reading.load)} solar={format_power(reading.solar)}"
    + " charge={format_energy(reading.charge)} capacity={format_energy(reading.capacity)}"
    + " floor={format_energy(reading.floor)} reserve={format_energy(reading.reserve)}"
    + " held={format_energy(reading.held)}"
    + (entry.cutoff.waiting.map(outlet => " waiting={outlet.name}") else "")
    + (if reading.counted > 0 { " counted={format_energy(reading.counted)}" } else { "" })
}

fn why(state: State, outlet: Outlet, through: Minute) -> Text {
  [entry] = state.cutoffs.latest(outlet, through, 1)[..] else return "OK cause=none"

  // For a cutoff that was saved without its evidence, the nearest thing is that of its whole day.
  found = state.cutoffs.evidence_at(entry.at)
    else health.examine(state.history, calendar.date_of(entry.at))
  lines = explain(outlet, entry, found, present(state).reading(outlet))
  "OK cause={entry.cutoff.cause.name}\n{lines.join("\n")}"
}

fn history_page(state: State, through: time.Date) -> Text {
  days = state.history.latest(through, days_per_page + 1)
  page = days.first_items(days_per_page)
  var reply = "OK count={page.size}"
  if days.get(days_per_page) is some((next, _)) { reply.add(" next={next}") }
  for (date, day) in page { reply.add("\n{day_line(date, day)}") }
  reply
}

fn day_line(date: time.Date, day: Day) -> Text {
  cut_outlets = Outlet.all.filter(outlet => day.cutoffs[Int(outlet)] > 0)
  counts = cut_outlets.map(outlet => "{outlet.name}:{day.cutoffs[Int(outlet)]}")
  "{date} minutes={day.minutes} solar={format_energy(day.solar)} used={format_energy(day.used)}"
    + " unmet={format_energy(day.unmet)} battery={day.lowest_gauge / 10}-{day.highest_gauge / 10}%"
    + " cut={if counts.is_empty() { "none" } else { counts.join(",") }}"
}

fn health_report(state: State, through: time.Date) -> Text {
  found = health.examine(state.history, through)
  "OK\n{panel_line(found.panel)}\n{battery_line(found.battery)}"
}

fn panel_line(found: PanelEvidence?) -> Text {
  evidence = found else return "panel verdict=unknown"
  "panel verdict={if evidence.is_dusty() { "dusty" } else { "good" }} percent={evidence.percent()}"
    + " since={evidence.since} gave={format_energy(evidence.gave)}"
    + " expected={format_energy(evidence.expected)}"
}

fn battery_line(found: BatteryEvidence?) -> Text {
  evidence = found else return "battery verdict=unknown"
  "battery verdict={if evidence.is_worn() { "worn" } else { "good" }} percent={evidence.percent()}"
    + " since={evidence.since} gave={format_energy(evidence.gave)}"
    + " gauge_fell={evidence.gauge_fall * 100 / full_gauge}% holds={format_energy(evidence.capacity())}"
}
