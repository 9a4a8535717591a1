import ./helpers { asking, with_spare }
import ./units { watt }

const dawn = 6 * 60
const lamp1: PerOutlet<Demand> = asking(lamp1: 6 * watt)
const lamp2: PerOutlet<Demand> = asking(lamp2: 6 * watt)

// Lives through days on which something is asked for in the first minutes from 06:00.
fn Mornings.live(edit self, days: Int, minutes: Int, demands: PerOutlet<Demand> = lamp1) {
  for _ in 0..days {
    for elapsed in 0..calendar.minutes_per_day {
      @observe(dawn + elapsed, if elapsed < minutes { demands } else { [0; outlet_count] })
    }
  }
}

test "a morning's need is learned in two mornings, whichever lamp was used" {
  var mornings = Mornings()
  mornings.live(days: 1, minutes: 120)
  expect mornings.whole_need() == 0
  mornings.live(days: 1, minutes: 90, demands: lamp2)
  expect mornings.whole_need() == with_spare(9)
}

test "unlike a night, a morning with no lamp replaces the oldest" {
  var mornings = Mornings()
  mornings.live(days: 7, minutes: 60)
  mornings.live(days: 5, minutes: 0)
  expect mornings.whole_need() == with_spare(6)
  mornings.live(days: 1, minutes: 0)
  expect mornings.whole_need() == 0
}

test "only the lamps count, and only from 06:00 until 08:00" {
  var mornings = Mornings()
  mornings.live(days: 2, minutes: 24 * 60, demands: [5 * watt; outlet_count])
  expect mornings.whole_need() == with_spare(20)
  expect mornings.need_left(dawn) == with_spare(20)
  expect mornings.need_left(dawn + 119) == with_spare(10)
  expect mornings.need_left(dawn - 1) == 0 and mornings.need_left(dawn + 120) == 0
}

test "what a lamp has used comes off its own share of this hour, and off nothing else" {
  var mornings = Mornings()
  mornings.live(days: 2, minutes: 120, demands: asking(lamp1: 3 * watt, lamp2: 1 * watt))
  for minute in dawn..dawn + 20 { mornings.observe(minute, lamp1) }
  expect mornings.need_left(dawn + 20) == with_spare(6)
  for minute in dawn + 20..dawn + 59 { mornings.observe(minute, lamp1) }
  expect mornings.need_left(dawn + 59) == with_spare(5)
  expect mornings.whole_need() == with_spare(8)
}
