// Explains a cutoff in sentences that a support agent can pass on.
import ./calendar
import ./controller { Cutoff }
import ./cutoffs { Entry }
import ./health { Health }
import ./outlets { Outlet }
import ./rationing { Reading }
import ./units { format_energy, format_power }

// `health` is as of the cutoff, and `now` is the outlet's reading at present.
pub fn explain(outlet: Outlet, entry: Entry, health: Health, now: Reading) -> List<Text> {
  reading = entry.cutoff.reading
  var lines: List<Text> = [
    "The {outlet.name} outlet was cut at {calendar.format(entry.at)}, {reason(entry.cutoff)}",
    "The battery had {format_energy(reading.charge)} Wh, the panel gave {format_power(reading.solar)} W, "
      + "and the outlet asked for {format_power(reading.demand)} W.",
  ]
  if entry.cutoff.cause is not :order {
    if reading.load > reading.demand {
      lines.push(
        "With the outlets of its rank or higher, the load was {format_power(reading.load)} W."
      )
    }

    if reading.counted > 0 {
      lines.push(
        "The box was counting on {format_energy(reading.counted)} Wh more from the sun before dusk."
      )
    }
  }

  if entry.back is some(minute) {
    lines.push("It came back at {calendar.format(minute)}.")
  } else {
    lines.push("It's still off, and its priority is {now.priority.name}.")
    if entry.cutoff.cause is :order and now.priority is not :off {
      lines.push("That order no longer holds. {what_is_kept(outlet, now)}")
    }
  }

  // Neither fault has anything to do with an order.
  if entry.cutoff.cause is :order { return lines }
  if health.panel is some(panel) and panel.is_dusty() {
    lines.push("The panel looked dusty: it gave {panel.percent()}% of what a clean one would.")
  }

  if health.battery is some(battery) and battery.is_worn() {
    lines.push("The battery looked worn: it held {battery.percent()}% of what a new one does.")
  }

  lines
}

fn what_is_kept(outlet: Outlet, now: Reading) -> Text {
  kept = now.floor + now.reserve + now.held
  ending = if outlet.is_lamp {
    "."
  } else {
    ", including {format_energy(now.reserve)} Wh for the lights."
  }

  "The battery now has {format_energy(now.charge)} Wh, and keeps {format_energy(kept)} Wh "
    + "from this outlet{ending}"
}

fn reason(cutoff: Cutoff) -> Text {
  reading = cutoff.reading
  match cutoff.cause {
    :order => "because a remote order had switched it off."
    :floor => "to protect the battery, which must keep {format_energy(reading.floor)} Wh."
    :reserve => "to keep {format_energy(reading.reserve)} Wh for the lights, "
      + "above the battery's floor of {format_energy(reading.floor)} Wh."
    :priority => "to keep {format_energy(reading.held)} Wh for outlets with a higher priority than "
      + "{reading.priority.name}, above the {format_energy(reading.floor + reading.reserve)} Wh "
      + "that it may never use."
    :outranked => {
      waiting = cutoff.waiting else panic("the controller names the outlet that outranked it")
      "because the more important {waiting.name} outlet was waiting for power."
    }
  }
}
