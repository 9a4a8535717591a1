// The replies to the requests that only read. Each has to fit in one datagram.
import ./calendar { Minute }
import ./cutoffs { Entry }
import ./outlets { Outlet }
import ./protocol { Query }
import ./state { State }
import ./units { format_energy, format_power }

const cutoffs_per_page = 6

pub fn answer(state: State, query: Query) -> Text {
  match query {
    :status => status(state)
    :cutoffs(outlet, through) => cutoff_page(state, outlet, through)
  }
}

pub fn clock_field(state: State) -> Text {
  "clock={state.clock().map(minute => calendar.format(minute)) else "unset"}"
}

fn status(state: State) -> Text {
  controller = state.controller
  battery = controller.battery

  // Until the clock is set, this shows what the box would keep at noon.
  minute = state.clock() else (12 * 60)
  var reply = "OK {clock_field(state)} charge={format_energy(battery.charge)}"
    + " capacity={format_energy(battery.capacity)} floor={format_energy(battery.floor())}"
    + " reserve={format_energy(controller.lighting_reserve(minute))}"
  for outlet in Outlet.all {
    setting = state.setting(outlet)
    held = controller.held_from(outlet, minute, state.priorities())
    reply.add("\n{outlet.name} power={if controller.is_cut(outlet) { "cut" } else { "on" }}")
    reply.add(
      " priority={setting.priority.name} revision={setting.revision} held={format_energy(held)}"
    )
  }

  reply
}

fn cutoff_page(state: State, outlet: Outlet, through: Minute) -> Text {
  entries = state.cutoffs.latest(outlet, through, cutoffs_per_page + 1)
  page = entries.first_items(cutoffs_per_page)
  var reply = "OK count={page.size}"
  if entries.get(cutoffs_per_page) is some(next) { reply.add(" next={calendar.format(next.at)}") }
  for entry in page { reply.add("\n{cutoff_line(entry)}") }
  reply
}

fn cutoff_line(entry: Entry) -> Text {
  reading = entry.cutoff.reading
  "{calendar.format(entry.at)} cause={entry.cutoff.cause.name}"
    + " back={entry.back.map(minute => calendar.format(minute)) else "no"}"
    + " priority={reading.priority.name} demand={format_power(reading.demand)}"
    + " load={format_power(reading.load)} solar={format_power(reading.solar)}"
    + " charge={format_energy(reading.charge)} capacity={format_energy(reading.capacity)}"
    + " floor={format_energy(reading.floor)} reserve={format_energy(reading.reserve)}"
    + " held={format_energy(reading.held)}"
}
