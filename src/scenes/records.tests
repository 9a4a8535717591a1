// What the box reports of the present, and of its cutoffs and days.
import server/scenarios { power_loss, start }
import ../main { ask, evening, evening_cutoffs, exchange, feed, live, support_token, with_server }

with scenarios

// ## STATUS

test "the status shows an evening on which the television was cut" {
  with_server(() => {
    expect feed(evening) == "OK clock=2027-01-06T22:00"
    expect ask("STATUS") == """
      OK clock=2027-01-06T22:00 charge=62.7 capacity=240.0 floor=48.0 reserve=13.2
      lamp1 power=on priority=normal revision=0 held=0.0
      lamp2 power=on priority=normal revision=0 held=0.0
      phone power=on priority=high revision=0 held=0.0
      radio power=on priority=normal revision=0 held=0.0
      tv power=cut priority=normal revision=0 held=0.0
      fan power=on priority=low revision=0 held=0.0
      """
  })
}

test "the status shows what's kept at that hour, and the floor of a battery that has aged" {
  with_server(() => {
    for day in 1..=30 {
      _ = feed("2027-01-{day.zero_pad(2)}T00:00 1440 sun=1000 lamp1=2 lamp2=1 phone=4 tv=5")
    }

    _ = feed("2027-01-31T00:00 120 sun=1000")
    _ = ask("PRIORITY lamp1 high 1")

    // Four hours of the night are left. The reserve also has the two since midnight, in which no
    // lamp was used, and the morning's two. Each need has a tenth to spare.
    expect ask("STATUS") == """
      OK clock=2027-01-31T02:00 charge=239.3 capacity=239.3 floor=47.9 reserve=26.4
      lamp1 power=on priority=high revision=1 held=0.0
      lamp2 power=on priority=normal revision=0 held=8.8
      phone power=on priority=high revision=0 held=0.0
      radio power=on priority=normal revision=0 held=17.6
      tv power=on priority=normal revision=0 held=17.6
      fan power=on priority=low revision=0 held=39.6
      """
  })
}

// ## CUTOFFS

test "a cutoff is recorded once with its reading, however long it lasts, and across a restart" {
  with_server(() => {
    _ = feed(evening)
    expect ask("CUTOFFS tv") == evening_cutoffs()
    power_loss()
    start([])

    expect feed("2027-01-06T22:00 480 tv=50") == "OK clock=2027-01-07T06:00"
    expect ask("CUTOFFS tv") == evening_cutoffs()
    expect ask("CUTOFFS tv 2027-01-06T21:03") == "OK count=0"
    expect ask("CUTOFFS radio") == "OK count=0"
  })
}

test "a cutoff keeps its first cause, though an order switches the outlet off meanwhile" {
  with_server(() => {
    _ = feed(evening)
    why = ask("WHY tv")
    expect ask("PRIORITY tv off 1 10").starts_with("OK ")
    live(20, "tv=50")
    expect ask("CUTOFFS tv") == evening_cutoffs()
    expect ask("WHY tv") == why and why.ends_with("It's still off, and its priority is normal.")
  })
}

test "a cutoff for the sake of a waiting outlet names it" {
  with_server(() => {
    // The phone is cut just above the reserve, which leaves room for the radio but not a restart.
    _ = feed("2027-01-06T18:00 170 phone=60")
    _ = feed("2027-01-06T20:50 1 phone=1 radio=1")
    expect ask("CUTOFFS radio").ends_with(" waiting=phone")
    expect ask("WHY radio").contains("because the more important phone outlet was waiting")
  })
}

test "cutoffs come in pages, newest first" {
  with_server(() => {
    for hour in 0..7 {
      _ = ask("PRIORITY fan off {2 * hour + 1}")
      _ = feed("2027-01-06T0{hour}:00 30 fan=1")
      _ = ask("PRIORITY fan low {2 * hour + 2}")
      _ = feed("2027-01-06T0{hour}:30 30 fan=1")
    }

    lines = ask("CUTOFFS fan").lines().map(line => Text(line))
    expect lines[0] == "OK count=6 next=2027-01-06T00:00" and lines.size == 7
    expect lines[1].starts_with("2027-01-06T06:00 cause=order back=2027-01-06T06:30 priority=off ")
    expect lines[6].starts_with("2027-01-06T01:00 ")
    expect ask("CUTOFFS fan 2027-01-06T00:00").starts_with("OK count=1\n2027-01-06T00:00 ")
  })
}

test "a page has as many cutoffs as fit in the datagram, beside its tag and any `next=`" {
  with_server(() => {
    for _ in 0..7 { live(1440, "sun=400 wiped lamp1=15") }
    live(240, "sun=1500")
    live(20, "sun=300 phone=500")

    // The phone now waits to restart, and the radio is cut behind it until it has a new priority.
    for cutoffs in 1..=7 {
      live(1, "sun=400 phone=1 radio=10")
      _ = ask("PRIORITY radio low {2 * cutoffs - 1}")
      live(1, "sun=400")
      _ = ask("PRIORITY radio normal {2 * cutoffs}")
      if cutoffs == 6 {
        expect exchange("agent", "{support_token} 123456789012 CUTOFFS radio")
          .starts_with("123456789012 OK count=6\n")
      }
    }

    full = exchange("agent", "{support_token} 12 CUTOFFS radio")
    expect full.starts_with("12 OK count=6 next=2027-01-13T10:20\n") and full.size == 1200

    lines = exchange("agent", "{support_token} 123 CUTOFFS radio").lines().map(line => Text(line))
    expect lines[0] == "123 OK count=5 next=2027-01-13T10:22" and lines.size == 6
    expect lines[5].starts_with("2027-01-13T10:24 cause=outranked ")
    expect lines[5].ends_with(" waiting=phone counted=113.8")
    expect ask("CUTOFFS radio 2027-01-13T10:22").starts_with("OK count=2\n2027-01-13T10:22 ")
  })
}

// ## HISTORY

test "the history splits a stretch at midnight" {
  with_server(() => {
    expect ask("HISTORY") == "OK count=0"
    _ = feed(evening)
    _ = feed("2027-01-06T22:00 480 lamp1=1")
    _ = feed("2027-01-07T06:00 600 sun=500")
    expect ask("HISTORY") == """
      OK count=2
      2027-01-07 minutes=960 solar=249.0 used=6.0 unmet=0.0 battery=22-100% cut=none
      2027-01-06 minutes=360 solar=0.0 used=179.3 unmet=46.7 battery=25-100% cut=tv:1
      """
  })
}

test "the history comes a week at a time, newest first" {
  with_server(() => {
    for day in 1..=8 { _ = feed("2027-01-0{day}T00:00 1440") }
    expect ask("HISTORY").starts_with("OK count=7 next=2027-01-01\n2027-01-08 ")
    expect ask("HISTORY 2027-01-01").starts_with("OK count=1\n2027-01-01 ")
    expect ask("HISTORY 2026-12-31") == "OK count=0"
    expect ask("HISTORY 2027-02-30") == "ERR syntax"
  })
}

test "a day's range takes in its last minute, and WHY gives that outlet's own priority" {
  with_server(() => {
    _ = feed("2027-01-06T12:00 23 fan=500")
    expect ask("WHY fan").ends_with("It's still off, and its priority is low.")
    _ = feed("2027-01-06T12:23 1 lamp1=500")
    expect ask("HISTORY").contains(" battery=34-100% ")
  })
}

// ## HEALTH

test "the health report shows its evidence, for today or an earlier day" {
  with_server(() => {
    _ = feed("2027-01-06T18:00 720 tv=10")
    _ = feed("2027-01-07T06:00 600 sun=500")
    _ = feed("2027-01-07T16:00 1440 sun=500 wiped")
    expect ask("HEALTH 2027-01-06") == """
      OK
      panel verdict=unknown
      battery verdict=good percent=100 since=2027-01-06 gave=60.0 gauge_fell=25% holds=240.0
      """
    expect ask("HEALTH").lines()[1]
      == "panel verdict=good percent=99 since=2027-01-08 gave=398.4 expected=400.0"
  })
}

test "passing clouds don't make a new battery seem to hold less" {
  with_server(() => {
    // The battery is full between the clouds, and each takes a minute of a phone's charging from
    // it.
    for minute in 0..30 {
      _ = feed("2027-01-06T17:{(2 * minute).zero_pad(2)} 1 phone=2")
      _ = feed("2027-01-06T17:{(2 * minute + 1).zero_pad(2)} 1 phone=2 sun=500")
    }

    _ = feed("2027-01-06T18:00 240 tv=12")
    expect ask("HEALTH").ends_with(" gave=49.0 gauge_fell=20% holds=240.0")
  })
}

// ## WHY

test "an agent learns why the television went off, and that the sun brought it back" {
  with_server(() => {
    expect ask("WHY tv") == "OK cause=none"
    _ = feed(evening)
    expect ask("WHY tv") == """
      OK cause=reserve
      The tv outlet was cut at 2027-01-06T21:04, to keep 19.4 Wh for the lights, above the battery's floor of 48.0 Wh.
      The battery had 68.3 Wh, the panel gave 0.0 W, and the outlet asked for 50.0 W.
      With the outlets of its rank or higher, the load was 56.0 W.
      It's still off, and its priority is normal.
      """

    // No priority reaches into the reserve.
    _ = ask("PRIORITY tv high 1")
    _ = feed("2027-01-06T22:00 480 lamp1=1 tv=500")
    expect ask("WHY tv").ends_with("It's still off, and its priority is high.")

    _ = feed("2027-01-07T06:00 600 sun=800")
    expect ask("WHY tv").contains("It came back at 2027-01-07T06:")
    expect ask("WHY tv 2027-01-06T21:03") == "OK cause=none"
  })
}

test "once an order has lapsed, WHY says what the battery keeps from an outlet that's still off" {
  with_server(() => {
    _ = ask("PRIORITY tv off 1 240")
    _ = feed("2027-01-06T18:00 300 lamp1=4 lamp2=4 tv=50 fan=45")
    expect ask("WHY tv") == """
      OK cause=order
      The tv outlet was cut at 2027-01-06T18:00, because a remote order had switched it off.
      The battery had 240.0 Wh, the panel gave 0.0 W, and the outlet asked for 50.0 W.
      It's still off, and its priority is normal.
      That order no longer holds. The battery now has 52.3 Wh, and keeps 54.6 Wh from this outlet, including 6.6 Wh for the lights.
      """

    _ = ask("PRIORITY lamp1 off 1 1")
    live(1, "lamp1=4")
    expect ask("WHY lamp1").ends_with(
      "\nThat order no longer holds. The battery now has 52.3 Wh, and keeps 48.0 Wh from this outlet."
    )
  })
}

test "an explanation has the evidence of the cutoff's day, and not of today or the day asked about" {
  with_server(() => {
    _ = feed("2027-01-01T08:00 600 sun=1000")
    _ = feed("2027-01-01T18:00 360 tv=50")
    for day in 2..=31 { _ = feed("2027-01-{day.zero_pad(2)}T00:00 1440 sun=200") }
    for day in 1..=9 { _ = feed("2027-02-0{day}T00:00 1440 sun=200") }
    expect ask("HEALTH").contains("panel verdict=dusty percent=84 ")
    expect ask("WHY tv").contains("was cut at 2027-01-01T") and not ask("WHY tv").contains("dusty")

    _ = feed("2027-02-10T00:00 1440 sun=200 tv=50")
    _ = feed("2027-02-11T00:00 1440 sun=200 wiped")
    expect ask("HEALTH").contains("panel verdict=good percent=100 ")
    for request in ["WHY tv", "WHY tv 2027-02-11T23:00"] {
      expect ask(request)
        .ends_with("The panel looked dusty: it gave 84% of what a clean one would.")
    }
  })
}

test "an explanation still blames the dust after the panel is wiped that day" {
  with_server(() => {
    for day in 1..=31 { _ = feed("2027-01-{day.zero_pad(2)}T00:00 1440 sun=200") }
    for day in 1..=9 { _ = feed("2027-02-0{day}T00:00 1440 sun=200") }
    _ = feed("2027-02-10T00:00 360 tv=50")
    blame = "The panel looked dusty: it gave 84% of what a clean one would."
    expect ask("WHY tv").ends_with(blame)

    _ = feed("2027-02-10T06:00 720 sun=800 wiped")
    expect ask("HEALTH").contains("panel verdict=good percent=100 ")
    expect ask("WHY tv").ends_with(blame)

    power_loss()
    start([])
    expect ask("WHY tv").ends_with(blame)
  })
}
