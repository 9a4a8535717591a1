// What the box learns, and how it keeps the lights on.
import server/scenarios { power_loss, start }
import ../main {
  ask, back_from, feed, live, live_full_sun_days, live_midday_sun_days, live_until_the_eighth_dusk,
  only_cutoff, with_server,
}

with scenarios

// ## What's learned

test "the outlook shows what the box has learned, and that survives a crash" {
  with_server(() => {
    for (days, figures) in [
      (0, "night=39.6 morning=0.0 this_morning=0.0 counted=0.0 reserve=39.6"),
      (1, "night=39.6 morning=0.0 this_morning=0.0 counted=0.0 reserve=39.6"),
      (1, "night=39.6 morning=3.3 this_morning=3.3 counted=0.0 reserve=46.2"),
      (4, "night=22.0 morning=3.3 this_morning=3.3 counted=0.0 reserve=28.6"),
      (1, "night=22.0 morning=3.3 this_morning=3.3 counted=90.0 reserve=3.3"),
    ] {
      live_midday_sun_days(days)
      expect ask("OUTLOOK") == "OK {figures}"
    }

    power_loss()
    start([])
    expect ask("OUTLOOK") == "OK night=22.0 morning=3.3 this_morning=3.3 counted=90.0 reserve=3.3"
  })
}

test "a week with every outlet switched off teaches the box the same" {
  with_server(() => {
    for outlet in ["lamp1", "lamp2", "phone", "radio", "tv", "fan"] {
      expect ask("PRIORITY {outlet} off 1").starts_with("OK ")
    }

    live_midday_sun_days(7)
    expect ask("OUTLOOK") == "OK night=22.0 morning=3.3 this_morning=3.3 counted=90.0 reserve=3.3"
  })
}

test "someone who looks in each evening doesn't erase the habits of a family that's away" {
  with_server(() => {
    live_full_sun_days(7)
    live_full_sun_days(6, minutes: 5)
    outlook = ask("OUTLOOK")
    live_full_sun_days(2, "lamp1=5 tv=60")
    expect ask("CUTOFFS lamp1") == "OK count=0"
    expect outlook.starts_with("OK night=22.0 ")
  })
}

test "a night is learned once its lamps have asked for 2 Wh" {
  (minutes, night) = each((23, "22.0"), (24, "2.2"))
  with_server(() => {
    live_full_sun_days(7)
    live_full_sun_days(6, minutes: minutes)
    expect ask("OUTLOOK").starts_with("OK night={night} ")
  })
}

test "mornings are learned even while the nights are ignored" {
  with_server(() => {
    live_full_sun_days(7)
    for _ in 0..6 {
      live(60, "sun=400 lamp1=3")
      live(660, "sun=400")
      live(240, "phone=10")
      live(480)
    }

    live(720, "sun=400")
    expect ask("STATUS").count(" held=0.0") == 6
    expect ask("OUTLOOK") == "OK night=22.0 morning=3.3 this_morning=0.0 counted=0.0 reserve=25.3"
  })
}

// ## The night's reserve

test "the usual lights last when they come on an hour late" {
  with_server(() => {
    live_until_the_eighth_dusk()
    live(60, "tv=50")
    outlook = ask("OUTLOOK")
    live(240, "lamp1=5 tv=50")
    expect ask("CUTOFFS lamp1") == "OK count=0"
    expect outlook.starts_with("OK night=22.0 ")
    expect ask("CUTOFFS tv") == """
      OK count=1
      2027-01-13T21:25 cause=reserve back=no priority=normal demand=50.0 load=55.0 solar=0.0 charge=56.9 capacity=239.8 floor=48.0 reserve=8.7 held=0.0
      """
  })
}

test "unused light is kept until 06:00, and using more early takes nothing from the later hours" {
  (minutes, fields, night) = each((719, "", "22.0"), (60, "lamp2=20", "16.5"))
  with_server(() => {
    live_until_the_eighth_dusk()
    live(minutes, fields)
    expect ask("OUTLOOK").starts_with("OK night={night} ")
  })
}

test "a lamp is cut for the usual hours of a more important one, even if that isn't in use" {
  with_server(() => {
    live_until_the_eighth_dusk()
    expect ask("PRIORITY lamp1 high 1").starts_with("OK ")
    live(240, "lamp2=5 tv=60")
    expect ask("CUTOFFS lamp2") == """
      OK count=1
      2027-01-13T20:57 cause=priority back=2027-01-13T21:00 priority=normal demand=5.0 load=5.0 solar=0.0 charge=59.0 capacity=239.8 floor=48.0 reserve=0.0 held=11.0
      """
  })
}

// ## The morning's lights

test "a television that's on all night leaves the morning's lamp its share" {
  with_server(() => {
    for day in 1..=7 {
      _ = feed("2027-01-0{day}T08:00 600 sun=800")
      _ = feed("2027-01-0{day}T18:00 840 lamp1=3 tv=50")
    }

    // The lamp was cut only while the box was learning.
    expect ask("WHY tv").contains(" was cut at 2027-01-07T")
    expect ask("CUTOFFS lamp1") == ask("CUTOFFS lamp1 2027-01-03T08:00")
  })
}

test "the morning's share of the reserve is used up, even across a crash" {
  with_server(() => {
    live_midday_sun_days(7)
    live(20, "lamp1=3")
    power_loss()
    start([])
    expect ask("OUTLOOK") == "OK night=22.0 morning=3.3 this_morning=2.2 counted=90.0 reserve=2.2"
    live(40, "lamp1=3")
    expect ask("OUTLOOK") == "OK night=22.0 morning=3.3 this_morning=0.0 counted=90.0 reserve=0.0"
  })
}

test "the morning's lamp is kept, and the radio's cutoff has the sun that was counted on" {
  with_server(() => {
    live_midday_sun_days(7)
    live(60, "lamp1=3 radio=4 tv=200")
    expect ask("CUTOFFS lamp1") == "OK count=0"
    expect ask("CUTOFFS radio") == """
      OK count=1
      2027-01-13T06:43 cause=reserve back=no priority=normal demand=4.0 load=207.0 solar=0.0 charge=51.4 capacity=239.7 floor=47.9 reserve=0.9 held=0.0 counted=90.0
      """
    expect ask("WHY radio") == """
      OK cause=reserve
      The radio outlet was cut at 2027-01-13T06:43, to keep 0.9 Wh for the lights, above the battery's floor of 47.9 Wh.
      The battery had 51.4 Wh, the panel gave 0.0 W, and the outlet asked for 4.0 W.
      With the outlets of its rank or higher, the load was 207.0 W.
      The box was counting on 90.0 Wh more from the sun before dusk.
      It's still off, and its priority is normal.
      """
  })
}

// ## The sun that's counted on

test "the morning radio plays on a low battery, since the sun is counted on" {
  with_server(() => {
    live_midday_sun_days(6)
    live_midday_sun_days(1, also_in_evening: "tv=33")
    status = ask("STATUS")
    expect status.contains(" charge=67.8 capacity=239.7 floor=47.9 reserve=3.3\n")
    expect status.count(" held=0.0") == 6

    live(60, "lamp1=3 radio=4")
    live(60, "radio=4")
    expect ask("CUTOFFS radio") == "OK count=0"
  })
}

test "when the sun doesn't come, the box keeps more as dusk nears, and counts on none tomorrow" {
  with_server(() => {
    live_midday_sun_days(7)
    live(60, "lamp1=3")
    for (minutes, time, figures, held) in [
      (359, "12:59", " counted=30.0 reserve=0.0", " held=17.3"),
      (60, "13:59", " counted=15.0 reserve=10.3", " held=22.0"),
    ] {
      live(minutes)
      expect ask("OUTLOOK").ends_with(figures)
      status = ask("STATUS")
      expect status.starts_with("OK clock=2027-01-13T{time} ")
      expect status.lines().filter(line => line.ends_with(held)).map(line => line.cut(' ').0)
        == ["radio", "tv", "fan"]
    }

    live(241)
    expect ask("OUTLOOK") == "OK night=22.0 morning=3.3 this_morning=0.0 counted=0.0 reserve=25.3"
    live(720)
    expect ask("OUTLOOK") == "OK night=22.0 morning=3.3 this_morning=3.3 counted=0.0 reserve=28.6"
  })
}

test "if the sun that's counted on doesn't come, a television by day can leave the night dark" {
  with_server(() => {
    live_full_sun_days(7)
    live(720, "tv=50")
    live(240, "lamp1=5")
    tv = only_cutoff("tv", at: "2027-01-13T09:26")
    expect tv.contains(" cause=floor ") and tv.contains(" reserve=0.0 ")
    expect tv.ends_with(" counted=125.2")
    expect only_cutoff("lamp1", at: "2027-01-13T18:02").contains(" cause=floor ")
  })
}

// ## When a lamp comes back

test "a lamp that's cut with a big load comes back once that's gone" {
  with_server(() => {
    live_until_the_eighth_dusk()
    live(180, "lamp1=5 tv=65")
    live(1, "lamp1=5 lamp2=500")
    live(59, "lamp1=5")
    expect back_from("lamp1", cut_at: "2027-01-13T21:00") == "2027-01-13T21:01"
    expect back_from("lamp2", cut_at: "2027-01-13T21:00") == "no"
  })
}

test "in the morning, a lamp that's wanted comes back before one that isn't" {
  with_server(() => {
    _ = feed("2027-01-06T18:00 720 lamp1=10 lamp2=10")
    live(120, "sun=200 lamp1=3")
    expect back_from("lamp1", cut_at: "2027-01-07T03:36") == "2027-01-07T06:09"
    expect back_from("lamp2", cut_at: "2027-01-07T03:36") == "2027-01-07T07:39"
  })
}

test "a lamp that was cut last night has the reserve that was kept for it tonight" {
  // Each is 9 Wh. There won't be 30 minutes of the brighter lamp to spare, so it needs the dusk.
  tonight = each("180 lamp1=3", "20 lamp1=27")
  with_server(() => {
    for day in 1..=6 {
      _ = feed("2027-01-0{day}T18:00 180 lamp1=3")
      _ = feed("2027-01-0{day}T21:00 1260 sun=800")
    }

    // One long night takes the battery to its floor, and a dull day just refills the reserve.
    _ = feed("2027-01-07T18:00 720 lamp1=20")
    _ = feed("2027-01-08T06:00 720 sun=18")
    expect ask("STATUS").contains(" charge=58.7 capacity=239.8 floor=48.0 reserve=9.9\n")

    _ = feed("2027-01-08T18:00 {tonight}")
    expect ask("WHY lamp1").ends_with("It came back at 2027-01-08T18:00.")
    expect ask("STATUS").contains("lamp1 power=on ")
  })
}

test "only dusk brings back a lamp that has less than 30 minutes of its load to spare" {
  with_server(() => {
    _ = feed("2027-01-06T18:00 720 lamp1=20")
    live(660)
    live(60, "sun=100")
    expect ask("STATUS").contains(" charge=53.0 capacity=239.9 floor=48.0 ")
    live(10, "lamp1=20")
    expect back_from("lamp1", cut_at: "2027-01-07T03:36") == "2027-01-07T18:00"
  })
}

test "a cut lamp that's switched off over dusk comes back as the order lapses" {
  with_server(() => {
    live_until_the_eighth_dusk("lamp1=2")
    live(720, "lamp1=20 tv=50")
    live(660, "sun=20")
    expect ask("PRIORITY lamp1 off 1 61").starts_with("OK ")
    live(60)
    live(240, "lamp1=2")
    expect back_from("lamp1", cut_at: "2027-01-13T20:50") == "2027-01-14T18:01"
  })
}
