// Orders, with an end or without one.
import server/scenarios
import ../main {
  afternoon_cutoffs, ask, exchange, feed, feed_token, live, live_until_the_eighth_dusk, only_cutoff,
  status_of, switch_the_fan_off_for_two_hours, with_server,
}

with scenarios

// ## Orders with no end

test "an order can be repeated, and a late one doesn't undo a newer one" {
  with_server(() => {
    for _ in 0..2 {
      expect ask("PRIORITY tv off 1") == "OK priority=off revision=1"
    }

    expect ask("PRIORITY tv high 2") == "OK priority=high revision=2"
    expect ask("PRIORITY tv off 1") == "ERR stale priority=high revision=2"
    expect ask("PRIORITY tv low 4") == "ERR stale priority=high revision=2"
    expect ask("PRIORITY fan high 2") == "ERR stale priority=low revision=0"
  })
}

test "an order sets the outlet and the priority that it names, and no other" {
  outlet = each("lamp1", "lamp2", "phone", "radio", "tv", "fan")
  with_server(() => {
    for index, priority in ["off", "low", "normal", "high"] {
      setting = "priority={priority} revision={index + 1}"
      expect ask("PRIORITY {outlet} {priority} {index + 1}") == "OK {setting}"
      status = ask("STATUS")
      expect status.contains("\n{outlet} power=on {setting} ") and status.count("revision=0") == 5
    }
  })
}

// ## Timed orders

test "the fan is off for an afternoon, and comes back by itself" {
  with_server(() => {
    switch_the_fan_off_for_two_hours()
    live(119, "fan=15")
    expect status_of("fan") == "fan power=cut priority=off revision=1 held=0.0 left=1 then=low"
    expect ask("WHY fan").ends_with("It's still off, and its priority is off.")
    live(1, "fan=15")
    expect status_of("fan") == "fan power=cut priority=low revision=1 held=0.0"
    expect ask("WHY fan").ends_with(
      "It's still off, and its priority is low.\nThat order no longer holds. The battery now has"
        + " 237.5 Wh, and keeps 87.6 Wh from this outlet, including 39.6 Wh for the lights."
    )
    live(1, "fan=15")
    expect status_of("fan") == "fan power=on priority=low revision=1 held=0.0"
    expect ask("CUTOFFS fan") == afternoon_cutoffs()
    expect ask("PRIORITY fan normal 2") == "OK priority=normal revision=2"
  })
}

test "an order lapses in the middle of a stretch" {
  with_server(() => {
    switch_the_fan_off_for_two_hours()
    live(300, "fan=15")
    expect ask("HISTORY").contains(" used=47.5 unmet=30.0 ")
    expect ask("CUTOFFS fan") == afternoon_cutoffs()
  })
}

test "the level that an outlet already has can be timed" {
  with_server(() => {
    expect ask("PRIORITY tv normal 1 30") == "OK priority=normal revision=1 left=30 then=normal"
  })
}

test "a timed order that's refused changes nothing" {
  with_server(() => {
    status = ask("STATUS")
    for minutes in ["0", "1441", "1.5", "30 30", "-1", "+30", "soon", "99999999999999999999"] {
      expect ask("PRIORITY tv high 1 {minutes}") == "ERR syntax"
    }

    expect exchange("feed", "{feed_token} 1 PRIORITY tv high 1 30") == "1 ERR denied\n"
    for order in ["high 2 30", "normal 0 30"] {
      expect ask("PRIORITY tv {order}") == "ERR stale priority=normal revision=0"
    }

    expect ask("STATUS") == status
  })
}

test "a repeat of a timed order doesn't start its minutes again, even once they're up" {
  with_server(() => {
    switch_the_fan_off_for_two_hours()
    live(20)
    expect ask("PRIORITY fan off 1 120") == "OK priority=off revision=1 left=100 then=low"
    for other in ["off 1", "off 1 100", "low 1", "high 1 120"] {
      expect ask("PRIORITY fan {other}") == "ERR stale priority=off revision=1 left=100 then=low"
    }

    live(100)
    expect ask("PRIORITY fan off 1 120") == "OK priority=low revision=1"
    for other in ["off 1", "low 1", "low 1 120"] {
      expect ask("PRIORITY fan {other}") == "ERR stale priority=low revision=1"
    }

    expect status_of("fan") == "fan power=on priority=low revision=1 held=0.0"
  })
}

test "a timed order replaces another, whose level never comes back" {
  minutes = each(30, 100, 200)
  with_server(() => {
    switch_the_fan_off_for_two_hours()
    live(20)
    setting = "priority=high revision=2 left={minutes} then=low"
    expect ask("PRIORITY fan high 2 {minutes}") == "OK {setting}"
    expect ask("PRIORITY fan off 1 120") == "ERR stale {setting}"
    live(minutes - 1)
    expect status_of("fan") == "fan power=on priority=high revision=2 held=0.0 left=1 then=low"
    live(1)
    expect status_of("fan") == "fan power=on priority=low revision=2 held=0.0"
  })
}

test "an order with no end replaces a timed one, and is what the next goes back to" {
  with_server(() => {
    switch_the_fan_off_for_two_hours()
    expect ask("PRIORITY fan off 2") == "OK priority=off revision=2"
    live(200)
    expect status_of("fan") == "fan power=on priority=off revision=2 held=0.0"
    expect ask("PRIORITY fan high 3 1") == "OK priority=high revision=3 left=1 then=off"
  })
}

test "a stretch that's repeated or out of turn takes none of an order's minutes" {
  with_server(() => {
    switch_the_fan_off_for_two_hours()
    expect feed("2027-01-06T12:00 10 fan=15") == "OK clock=2027-01-06T12:10"
    expect feed("2027-01-06T13:00 10") == "ERR turn clock=2027-01-06T12:10"
    expect status_of("fan").ends_with(" left=120 then=low")
  })
}

test "an outlet that was cut under a timed order doesn't wait for its 5% after the lapse" {
  with_server(() => {
    _ = ask("PRIORITY tv high 1 30")
    _ = feed("2027-01-06T12:00 19 tv=500")
    live(20, "tv=1")
    expect ask("CUTOFFS tv").starts_with(
      "OK count=1\n2027-01-06T12:18 cause=reserve back=2027-01-06T12:30 priority=high "
    )
  })
}

// ## A television that's raised for a match

test "a television that's raised for a match is cut only after it" {
  is_raised = each(true, false)
  with_server(() => {
    for day in 6..=7 {
      _ = feed("2027-01-0{day}T18:00 240 lamp1=5 phone=10")
      live(480)
      live(720, "sun=400")
    }

    if is_raised {
      expect ask("PRIORITY tv high 1 120") == "OK priority=high revision=1 left=120 then=normal"
      expect status_of("tv") == "tv power=on priority=high revision=1 held=0.0 left=120 then=normal"
    }

    live(180, "lamp1=5 tv=65")
    if is_raised {
      expect ask("CUTOFFS tv") == """
        OK count=1
        2027-01-08T20:01 cause=priority back=no priority=normal demand=65.0 load=70.0 solar=0.0 charge=98.7 capacity=239.9 floor=48.0 reserve=28.5 held=22.0
        """
      expect status_of("tv") == "tv power=cut priority=normal revision=1 held=11.0"
    } else {
      expect ask("CUTOFFS tv 2027-01-08T19:50").starts_with("OK count=1\n2027-01-08T19:50 ")
    }
  })
}

test "a television that's raised for a match takes the phone with it when it's cut" {
  is_raised = each(true, false)
  with_server(() => {
    live_until_the_eighth_dusk("lamp1=5 phone=5")
    if is_raised { expect ask("PRIORITY tv high 1 240").starts_with("OK ") }
    live(240, "lamp1=5 phone=5 tv=65")
    if is_raised {
      for outlet in ["tv", "phone"] {
        cutoff = only_cutoff(outlet, at: "2027-01-13T20:26")
        expect cutoff.contains(" cause=reserve ") and cutoff.contains(" load=75.0 ")
      }
    } else {
      expect only_cutoff("tv", at: "2027-01-13T20:18").contains(" cause=priority ")
      expect ask("CUTOFFS phone") == "OK count=0"
    }
  })
}
