import ./battery { new_capacity }
import ./controller { Cutoff }
import ./rationing { Reading }
import ./units { watt, watt_hour }

const longest_heading = "123456789012 OK count=6 next=2027-01-06T18:00\n"

test "six of the longest cutoffs fit in a datagram, if no sun was counted on" {
  most_kept = 20_000 * watt_hour  // more than three outlets can ask for in a night
  reading = Reading {
    priority: :normal,
    demand: 500 * watt,
    load: 3000 * watt,
    solar: 75 * watt,
    charge: new_capacity,
    capacity: new_capacity,
    floor: new_capacity / 5,
    reserve: most_kept,
    held: most_kept,
  }

  line = cutoff_line(Entry {
    at: 0,
    cutoff: Cutoff { cause: :outranked, reading, waiting: :lamp1 },
    back: 1,
  })

  expect longest_heading.size + cutoffs_per_page * (line.size + 1) <= protocol.max_datagram_size
}

test "a page of the longest days fits in a datagram" {
  most = 6 * 500 * 24 * watt_hour
  day = Day {
    minutes: 1440,
    solar: most,
    used: most,
    unmet: most,
    highest_gauge: 1000,
    cutoffs: [720; 6],
  }

  line = day_line(calendar.date_of(0), day)
  expect longest_heading.size + days_per_page * (line.size + 1) <= protocol.max_datagram_size
}

test "a cutoff's line has each figure of its reading under its own name" {
  reading = Reading {
    priority: :low,
    demand: 1 * watt,
    load: 2 * watt,
    solar: 3 * watt,
    charge: 70 * watt_hour,
    capacity: 200 * watt_hour,
    floor: 40 * watt_hour,
    reserve: 20 * watt_hour,
    held: 11 * watt_hour,
  }

  expect cutoff_line(Entry { at: 60, cutoff: Cutoff { cause: :priority, reading }, back: 125 })
    == "1970-01-01T01:00 cause=priority back=1970-01-01T02:05 priority=low demand=1.0 load=2.0"
      + " solar=3.0 charge=70.0 capacity=200.0 floor=40.0 reserve=20.0 held=11.0"
}

test "a worn battery is reported with its evidence" {
  evidence = BatteryEvidence {
    since: calendar.date_of(0),
    gave: 90 * watt_hour,
    gauge_fall: full_gauge / 2,
  }

  expect battery_line(evidence)
    == "battery verdict=worn percent=75 since=1970-01-01 gave=90.0 gauge_fell=50% holds=180.0"
}
