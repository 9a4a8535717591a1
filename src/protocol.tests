import ./helpers { asking }

fn parse_line(line: Str) -> Request? { parse(line.words().list()) }

test "a stretch has its fields in any order, and what's left out is 0" {
  expect parse_line("RUN 1970-01-01T01:00 30 tv=18 wiped lamp2=2.5 sun=800") == :run(Stretch {
    start: 60,
    end: 90,
    conditions: Conditions { sunshine: 800, demands: asking(lamp2: 2500, tv: 18_000) },
    is_wiped: true,
  })
}

test "a stretch with a bad field is refused" {
  fields = each(
    "sun=1501",
    "sun=-1",
    "sun",
    "tv=500.001",
    "tv=1.0001",
    "tv=",
    "tv=.5",
    "tv=1.",
    "tv=-0",
    "tv=1 tv=2",
    "tv=99999999999999999999",
    "fridge=1",
    "wiped=1",
  )
  expect parse_line("RUN 2027-01-06T18:00 60 {fields}") is none
}

test "a stretch lasts from a minute to a day, and ends by the year 9999" {
  expect parse_line("RUN 2027-01-06T18:00 1440 sun=1500 tv=500") is not none
  expect parse_line("RUN 2027-01-06T18:00 {each(0, 1441)}") is none
  expect parse_line("RUN 9999-12-31T23:58 1") is not none
  expect parse_line("RUN 9999-12-31T23:58 2") is none
}

test "no datagram makes the parser panic" (datagram: List<u8>, words: List<Text>) {
  _ = open_envelope(datagram)
  _ = parse_line(
    "{each("", "RUN 2027-01-06T18:00", "PRIORITY tv low", "PRIORITY tv low 1")} {words.join(" ")}"
  )
}
