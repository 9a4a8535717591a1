// These tests run the real main on a simulated network, disk and clock. So do those in scenes/,
// which share the helpers here.
import codec
import server/scenarios { checkpoint, send_sigterm, start, udp_connect_to, write_bytes }

with scenarios

pub const support_token = "support-0123456789"
pub const feed_token = "feed-0123456789abc"

// ## Talking to the box

pub fn with_server(scenario: fn()) {
  scenarios.run(
    main,
    settings: [
      "--listen",
      "127.0.0.1:8090",
      "SUPPORT_TOKEN={support_token}",
      "FEED_TOKEN={feed_token}",
    ],
    scenario,
  )
}

// Returns the datagram that comes back, which is empty if none does.
pub fn exchange(client: Str, datagram: [u8]) -> Text {
  udp_connect_to(client, 8090)
  write_bytes(client, datagram, 10s).bytes().utf8_lossy()
}

// Sends a request from the support tools, and returns the reply without its tag.
pub fn ask(request: Str, client: Str = "agent") -> Text {
  exchange(client, "{support_token} 7 {request}").trim_prefix("7 ").trim_end()
}

// The same, from the feed.
pub fn feed(stretch: Str, client: Str = "feed") -> Text {
  exchange(client, "{feed_token} 7 RUN {stretch}").trim_prefix("7 ").trim_end()
}

// Feeds the next stretch. A new box starts at 2027-01-06T06:00.
pub fn live(minutes: Int, fields: Str = "") {
  clock = ask("STATUS").words().list()[1].trim_prefix("clock=").replace("unset", "2027-01-06T06:00")
  expect feed("{clock} {minutes} {fields}").starts_with("OK ")
}

// ## Reading its replies

// The outlet's line of STATUS.
pub fn status_of(outlet: Str) -> Text {
  status = ask("STATUS")
  Text(status.lines().first_where(line => line.starts_with("{outlet} ")) else panic("{status}"))
}

// The line of the outlet's only cutoff, which was at that time.
pub fn only_cutoff(outlet: Str, at: Str) -> Text {
  reply = ask("CUTOFFS {outlet}")
  expect reply.starts_with("OK count=1\n{at} ")
  Text(reply.lines()[1])
}

// When the outlet came back from its only cutoff, which was at that time.
pub fn back_from(outlet: Str, cut_at: Str) -> Text {
  cutoff = only_cutoff(outlet, at: cut_at)
  back = cutoff.words().first_where(word => word.starts_with("back=")) else panic("{cutoff}")
  Text(back.trim_prefix("back="))
}

// ## Households

// On a new box, this stretch cuts the television at 21:04.
pub const evening = "2027-01-06T18:00 240 lamp1=3 lamp2=3 tv=50"

// The reply to `CUTOFFS tv` after `evening`.
pub fn evening_cutoffs() -> Text {
  "OK count=1\n2027-01-06T21:04 cause=reserve back=no priority=normal demand=50.0 load=56.0"
    + " solar=0.0 charge=68.3 capacity=240.0 floor=48.0 reserve=19.4 held=0.0"
}

// Each day is from 06:00 to 06:00, and is sunny from dawn until dusk. Nothing is used but a lamp in
// the evening, which usually takes 20 Wh.
pub fn live_full_sun_days(days: Int, in_evening: Str = "lamp1=5", minutes: Int = 240) {
  for _ in 0..days {
    live(720, "sun=400")
    live(minutes, in_evening)
    live(720 - minutes)
  }
}

// A week of those, and another day's sun. It ends at 2027-01-13T18:00.
pub fn live_until_the_eighth_dusk(in_evening: Str = "lamp1=5") {
  live_full_sun_days(7, in_evening)
  live(720, "sun=400")
}

// Each day is from 06:00 to 06:00, and has sun only from 09:00 to 15:00, which gives 120 Wh. A lamp
// is on in the morning, and the lamp and the phone in the evening.
pub fn live_midday_sun_days(days: Int, also_in_evening: Str = "") {
  for _ in 0..days {
    live(60, "lamp1=3")
    live(120)
    live(360, "sun=400 wiped")
    live(180)
    live(240, "lamp1=5 phone=5 {also_in_evening}")
    live(480)
  }
}

pub fn switch_the_fan_off_for_two_hours() {
  _ = feed("2027-01-06T12:00 10 fan=15")
  expect ask("PRIORITY fan off 1 120") == "OK priority=off revision=1 left=120 then=low"
}

// The reply to `CUTOFFS fan` once that order has lapsed.
pub fn afternoon_cutoffs() -> Text {
  "OK count=1\n2027-01-06T12:10 cause=order back=2027-01-06T14:10 priority=off demand=15.0"
    + " load=15.0 solar=0.0 charge=237.5 capacity=240.0 floor=48.0 reserve=39.6 held=0.0"
}

// ## Starting and stopping

test "the box won't start with a short token" {
  (support, feeds) = each((support_token, "short"), ("0123456789abcde", feed_token))
  scenarios.run(
    main,
    autostart: false,
    settings: ["SUPPORT_TOKEN={support}", "FEED_TOKEN={feeds}"],
    () => {
      expect scenarios.run_command("--listen 127.0.0.1:8090").exit_code == 2
    },
  )
}

test "the box won't start with one token for both callers, or one that no request can carry" {
  support = each(feed_token, "support 0123456789", "support-0123456789\n")
  scenarios.run(main, autostart: false, settings: [], () => {
    since = checkpoint()
    start(["--listen", "127.0.0.1:8090", "SUPPORT_TOKEN={support}", "FEED_TOKEN={feed_token}"])
    expect since.exit_codes() == [2]
  })
}

// Each has whether it's fit to be a token, if the other caller's is different.
fn token_settings() -> List<(Text, Bool)> {
  [
    (support_token, true),
    ("ñ,é:0123456789=#\"", true),
    ("z".repeat(16), true),
    ("x".repeat(1000), true),
    ("hex:{codec.hex(support_token)}", true),
    ("", false),
    (" {feed_token}", false),
    ("feed\t0123456789abc", false),
    ("{feed_token}\r", false),
    ("y".repeat(1100), false),
  ]
}

test "a box that starts lets each caller make its own requests, and none of the other's" {
  (support, is_support_fit) = each(token_settings())
  (feeds, is_feed_fit) = each(token_settings())
  watts = ["lamp1", "lamp2", "phone", "radio", "tv", "fan"].map(outlet => "{outlet}=500.000")
  longest_run = "123456789012 RUN 2027-01-06T18:00 0001 sun=1500 wiped {watts.join(" ")}\r\n"
  scenarios.run(main, autostart: false, settings: [], () => {
    since = checkpoint()
    start(["--listen", "127.0.0.1:8090", "SUPPORT_TOKEN={support}", "FEED_TOKEN={feeds}"])
    if since.exit_codes().is_empty() {
      expect exchange("feed", "{feeds} {longest_run}").starts_with("123456789012 OK ")
      expect exchange("agent", "{support} 1 STATUS").starts_with("1 OK ")
      expect exchange("feed", "{feeds} 2 PRIORITY lamp1 off 1") == "2 ERR denied\n"
      expect exchange("agent", "{support} 3 RUN 2027-01-06T18:01 1") == "3 ERR denied\n"
    } else {
      expect since.exit_codes() == [2]
      expect support == feeds or not is_support_fit or not is_feed_fit
    }
  })
}

test "the box stops cleanly when it's told to" {
  with_server(() => {
    since = checkpoint()
    send_sigterm()
    expect since.exit_codes() == [0]
  })
}

// ## Datagrams

test "a reply carries its request's tag" {
  with_server(() => {
    expect exchange("agent", "{support_token} 0042 PRIORITY tv high 1\n")
      == "0042 OK priority=high revision=1\n"
    expect exchange("agent", "{support_token} 43 DANCE") == "43 ERR syntax\n"
  })
}

test "a datagram of another protocol gets no reply" {
  with_server(() => {
    expect exchange("stranger", "GET / HTTP/1.1") == ""
    expect exchange("stranger", [0, 1, 255, 254]) == ""
    expect exchange("another box", "123456789012 ERR denied\n") == ""
  })
}

test "OUTLOOK takes no arguments" {
  with_server(() => { expect ask("OUTLOOK tv") == "ERR syntax" })
}

// ## Tokens

test "an order needs the support tools' token" {
  with_server(() => {
    for token in ["a-guess-0123456789", feed_token] {
      expect exchange("stranger", "{token} 1 PRIORITY tv off 1") == "1 ERR denied\n"
    }

    expect ask("PRIORITY tv high 1") == "OK priority=high revision=1"
  })
}

test "the feed's token can only feed, and the support tools can't" {
  with_server(() => {
    expect ask("RUN 2027-01-06T18:00 60") == "ERR denied"
    expect exchange("feed", "{feed_token} 1 STATUS") == "1 ERR denied\n"
    expect ask("STATUS").starts_with("OK clock=unset charge=240.0 ")
  })
}

test "no command works with the other caller's token, or with one that's nearly right" {
  with_server(() => {
    _ = feed(evening)
    status = ask("STATUS")
    for command in [
      "RUN 2027-01-06T22:00 60",
      "PRIORITY tv off 1",
      "STATUS",
      "OUTLOOK",
      "WHY tv",
      "CUTOFFS tv",
      "HISTORY",
      "HEALTH",
    ] {
      (own, other) = if command.starts_with("RUN") {
        (feed_token, support_token)
      } else {
        (support_token, feed_token)
      }

      for token in [Text(other), Text(own.first_bytes(17)), "{own}0", own.upper_ascii()] {
        expect exchange("stranger", "{token} 1 {command}") == "1 ERR denied\n"
      }
    }

    expect ask("STATUS") == status
  })
}
