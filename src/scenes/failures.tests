// Requests that are repeated or arrive at once, and crashes and disk faults.
import tasks
import server/scenarios { power_loss, set_disk_fault, start }
import ../main {
  afternoon_cutoffs, ask, evening, evening_cutoffs, feed, live, status_of,
  switch_the_fan_off_for_two_hours, with_server,
}

with scenarios

// ## Repeats

test "a stretch counts once, however it's repeated or reordered" {
  with_server(() => {
    for _ in 0..2 {
      expect feed("2027-01-06T18:00 60 tv=10") == "OK clock=2027-01-06T19:00"
    }

    expect feed("2027-01-06T20:00 60 tv=30") == "ERR turn clock=2027-01-06T19:00"
    expect feed("2027-01-06T18:00 60 tv=11") == "ERR turn clock=2027-01-06T19:00"
    expect feed("2027-01-06T19:00 60 tv=20") == "OK clock=2027-01-06T20:00"
    expect feed("2027-01-06T18:00 60 tv=10") == "ERR turn clock=2027-01-06T20:00"
    expect ask("STATUS").contains(" charge=210.0 ")
  })
}

test "a late or repeated wipe doesn't clean the panel again" {
  with_server(() => {
    _ = feed("2027-01-06T12:00 1440 wiped")
    expect feed("2027-01-06T12:00 1440 wiped") == "OK clock=2027-01-07T12:00"
    _ = feed("2027-01-07T12:00 1440")
    expect feed("2027-01-06T12:00 1440 wiped") == "ERR turn clock=2027-01-08T12:00"

    // Two midnights have left their dust.
    _ = feed("2027-01-08T12:00 600 sun=1000")
    expect ask("HEALTH").contains(" gave=496.0 expected=500.0")
  })
}

// ## Races

test "when two agents give an order at once, one is told that it's stale" {
  with_server(() => {
    replies = simulate(only: [], () => {
      tasks.map(["low", "high"], priority => ask("PRIORITY tv {priority} 1", client: priority))
    })

    expect replies == ["OK priority=low revision=1", "ERR stale priority=low revision=1"]
      or replies == ["ERR stale priority=high revision=1", "OK priority=high revision=1"]
  })
}

test "copies of a stretch that arrive at once make one cutoff" {
  with_server(() => {
    replies = simulate(only: [], () => tasks.map_index(3, i => feed(evening, client: "feed-{i}")))
    expect replies.all(reply => reply == "OK clock=2027-01-06T22:00")
    expect ask("CUTOFFS tv") == evening_cutoffs()
  })
}

test "an order that races a stretch and its copy applies to all of the stretch, or to none of it" {
  with_server(() => {
    replies = simulate(only: [], () => tasks.map_index(3, i => {
      if i == 1 {
        ask("PRIORITY tv off 1")
      } else {
        feed("2027-01-06T18:00 2 tv=30", client: "feed-{i}")
      }
    }))

    expect replies
      == ["OK clock=2027-01-06T18:02", "OK priority=off revision=1", "OK clock=2027-01-06T18:02"]
    day = ask("HISTORY")
    expect day.ends_with(" minutes=2 solar=0.0 used=1.0 unmet=0.0 battery=99-100% cut=none")
      or day.ends_with(" minutes=2 solar=0.0 used=0.0 unmet=1.0 battery=100-100% cut=tv:1")
  })
}

test "a timed order and its copy that race a stretch hold for their minutes once" {
  with_server(() => {
    replies = simulate(only: [], () => tasks.map_index(3, i => {
      if i == 1 {
        feed("2027-01-06T18:00 2 tv=30")
      } else {
        ask("PRIORITY tv off 1 4", client: "agent-{i}")
      }
    }))

    expect replies.all(reply => reply.starts_with("OK "))
    live(10, "tv=30")
    expect ask("HISTORY").contains(" minutes=12 solar=0.0 used=4.0 unmet=2.0 ")
  })
}

// ## Crashes and disk faults

test "a confirmed order survives a power failure, and one that can't be saved isn't confirmed" {
  with_server(() => {
    expect ask("PRIORITY tv high 1") == "OK priority=high revision=1"
    set_disk_fault(:full)
    expect ask("PRIORITY tv low 2") == "ERR down"
    set_disk_fault(:ok)

    power_loss()
    start([])
    expect ask("PRIORITY tv low 1") == "ERR stale priority=high revision=1"
  })
}

test "an order can be timed before the clock is set, and counts on across a crash" {
  with_server(() => {
    expect ask("PRIORITY lamp2 high 1 1440") == "OK priority=high revision=1 left=1440 then=normal"
    _ = feed("2027-01-06T12:00 40")
    power_loss()
    start([])
    expect status_of("lamp2")
      == "lamp2 power=on priority=high revision=1 held=0.0 left=1400 then=normal"
    live(1400)
    expect status_of("lamp2") == "lamp2 power=on priority=normal revision=1 held=0.0"
  })
}

// This runs many times, with a crash, a power loss or a bad disk at each write and sync in turn.
test "whatever fails, a confirmed stretch is kept, and sending it again makes no second cutoff" {
  with_server(() => {
    reply = simulate(() => feed(evening))
    if reply.starts_with("OK") { expect ask("CUTOFFS tv") == evening_cutoffs() }

    expect feed(evening, client: "retry") == "OK clock=2027-01-06T22:00"
    expect ask("CUTOFFS tv") == evening_cutoffs()
    expect ask("STATUS").contains(" charge=62.7 ")
  })
}

test "whatever fails, a confirmed order is kept, and sending it again takes no second revision" {
  with_server(() => {
    // The order has a client of its own, since a repeated datagram leaves a second reply there.
    reply = simulate(() => ask("PRIORITY tv high 1", client: "first"))
    if reply.starts_with("OK") {
      expect ask("STATUS").contains("tv power=on priority=high revision=1")
    }

    expect ask("PRIORITY tv high 1", client: "retry") == "OK priority=high revision=1"
  })
}

test "whatever fails in a stretch that an order lapses in, it lapses in the same minute" {
  with_server(() => {
    switch_the_fan_off_for_two_hours()
    _ = simulate(() => feed("2027-01-06T12:10 300 fan=15", client: "first"))
    expect feed("2027-01-06T12:10 300 fan=15", client: "retry") == "OK clock=2027-01-06T17:10"
    expect ask("CUTOFFS fan") == afternoon_cutoffs()
  })
}

test "an order that the network repeats while the disk falters takes one revision" {
  with_server(() => {
    faults = "repeated(datagram, 1), error(Disk.stat_file, 1, failed(other))"
    reply = simulate(replay: faults, () => ask("PRIORITY tv high 1", client: "first"))
    expect reply == "OK priority=high revision=1"
    expect ask("STATUS").contains("tv power=on priority=high revision=1")
  })
}

test "once its disk works again, the box takes the stretch that it couldn't save" {
  with_server(() => {
    _ = feed("2027-01-06T17:00 60")
    set_disk_fault(each(:full, :error))
    expect not feed(evening).starts_with("OK")
    set_disk_fault(:ok)
    scenarios.wait(30s)
    expect feed(evening, client: "retry") == "OK clock=2027-01-06T22:00"
    expect ask("CUTOFFS tv") == evening_cutoffs()
  })
}

// A repeat has nothing of its own to save, so it could be answered before the first copy is safe.
test "nobody is told of a change that's still on its way to the disk" {
  with_server(() => {
    _ = feed("2027-01-06T18:00 1")
    set_disk_fault(:slow(60s))
    for client in ["first", "repeat"] {
      expect not feed("2027-01-06T18:01 1", client: "{client} feed").starts_with("OK")
      expect not ask("PRIORITY tv high 1", client: "{client} agent").starts_with("OK")
    }

    status = ask("STATUS")
    expect status.starts_with("OK clock=2027-01-06T18:01 ") and not status.contains("revision=1")
  })
}
