// The replies to the requests that only read. Each has to fit in one datagram.
import ./calendar
import ./outlets { Outlet }
import ./protocol { Query }
import ./state { State }
import ./units { format_energy }

pub fn answer(state: State, query: Query) -> Text {
  match query {
    :status => status(state)
  }
}

pub fn clock_field(state: State) -> Text {
  "clock={state.clock().map(minute => calendar.format(minute)) else "unset"}"
}

fn status(state: State) -> Text {
  controller = state.controller
  battery = controller.battery

  // Until the clock is set, this shows what the box would keep at noon.
  minute = state.clock() else (12 * 60)
  var reply = "OK {clock_field(state)} charge={format_energy(battery.charge)}"
    + " capacity={format_energy(battery.capacity)} floor={format_energy(battery.floor())}"
    + " reserve={format_energy(controller.lighting_reserve(minute))}"
  for outlet in Outlet.all {
    setting = state.setting(outlet)
    held = controller.held_from(outlet, minute, state.priorities())
    reply.add("\n{outlet.name} power={if controller.is_cut(outlet) { "cut" } else { "on" }}")
    reply.add(
      " priority={setting.priority.name} revision={setting.revision} held={format_energy(held)}"
    )
  }

  reply
}
