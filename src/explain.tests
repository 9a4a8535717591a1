import time
import ./battery
import ./health { BatteryEvidence, PanelEvidence }
import ./rationing { Cause }
import ./units { Energy, watt, watt_hour }

fn explain_with(
  cause: Cause,
  health: Health = Health { panel: none, battery: none },
  load: Energy = 30 * watt,
  counted: Energy = 0,
) -> List<Text> {
  reading = Reading {
    priority: :low,
    demand: 30 * watt,
    load,
    solar: 2 * watt,
    charge: 70 * watt_hour,
    capacity: 200 * watt_hour,
    floor: 40 * watt_hour,
    reserve: 20 * watt_hour,
    held: 11 * watt_hour,
    counted,
  }

  explain(
    :fan,
    Entry {
      at: 60,
      cutoff: Cutoff { cause, reading, waiting: if cause is :outranked { :lamp1 } else { none } },
      back: 120,
    },
    health,
    now: reading,
  )
}

test "each cause is explained with its own figures" {
  (cause, words) = each(
    (Cause.order, "because a remote order had switched it off."),
    (Cause.floor, "to protect the battery, which must keep 40.0 Wh."),
    (Cause.reserve, "to keep 20.0 Wh for the lights, above the battery's floor of 40.0 Wh."),
    (
      Cause.priority,
      "to keep 11.0 Wh for outlets with a higher priority than low, above the 60.0 Wh that it may never use.",
    ),
    (Cause.outranked, "because the more important lamp1 outlet was waiting for power."),
  )
  expect explain_with(cause) == [
    "The fan outlet was cut at 1970-01-01T01:00, {words}",
    "The battery had 70.0 Wh, the panel gave 2.0 W, and the outlet asked for 30.0 W.",
    "It came back at 1970-01-01T02:00.",
  ]
}

test "the load of other outlets and the counted sun are each given if there was any, but not for an order" {
  cause = each(Cause.floor, Cause.reserve, Cause.priority, Cause.outranked)
  (load, counted) = (36 * watt, 90 * watt_hour)
  with_others = "With the outlets of its rank or higher, the load was 36.0 W."
  counting = "The box was counting on 90.0 Wh more from the sun before dusk."
  back = "It came back at 1970-01-01T02:00."
  expect explain_with(cause, load: load)[2..] == [with_others, back]
  expect explain_with(cause, counted: counted)[2..] == [counting, back]
  expect explain_with(cause, load: load, counted: counted)[2..] == [with_others, counting, back]
  expect explain_with(:order, load: load, counted: counted)[2..] == [back]
}

fn health_at(percent: u8) -> Health {
  since = time.Date.from_day_number(0)
  Health {
    panel: PanelEvidence { since, gave: percent, expected: 100 },
    battery: BatteryEvidence {
      since,
      gave: battery.new_capacity * percent / 100,
      gauge_fall: battery.full_gauge,
    },
  }
}

test "dust and wear are mentioned only if they were found, and may be to blame" {
  expect explain_with(:reserve, health_at(70))[3..] == [
    "The panel looked dusty: it gave 70% of what a clean one would.",
    "The battery looked worn: it held 70% of what a new one does.",
  ]
  expect explain_with(:reserve, health_at(85)).size == 3
  expect explain_with(:order, health_at(70)).size == 3
}
