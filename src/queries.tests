import ./battery { new_capacity }
import ./controller { Cutoff }
import ./rationing { Reading }
import ./units { watt, watt_hour }

const longest_heading = "123456789012 OK count=6 next=2027-01-06T18:00\n"

test "a page of the longest cutoffs fits in a datagram" {
  most_kept = 20_000 * watt_hour  // more than three outlets can ask for in a night
  reading = Reading {
    priority: :normal,
    demand: 500 * watt,
    load: 3000 * watt,
    solar: 75 * watt,
    charge: new_capacity,
    capacity: new_capacity,
    floor: new_capacity / 5,
    reserve: most_kept,
    held: most_kept,
  }

  line = cutoff_line(Entry {
    at: 0,
    cutoff: Cutoff { cause: :outranked, reading, waiting: :lamp1 },
    back: 1,
  })

  expect longest_heading.size + cutoffs_per_page * (line.size + 1) <= protocol.max_datagram_size
}

test "a page of the longest days fits in a datagram" {
  most = 6 * 500 * 24 * watt_hour
  day = Day {
    minutes: 1440,
    solar: most,
    used: most,
    unmet: most,
    highest_gauge: 1000,
    cutoffs: [720; 6],
  }

  line = day_line(calendar.date_of(0), day)
  expect longest_heading.size + days_per_page * (line.size + 1) <= protocol.max_datagram_size
}
