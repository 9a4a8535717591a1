// Reads a datagram as a request. README.md describes the protocol.
import time
import ./access { Caller }
import ./calendar { Minute }
import ./controller { Conditions }
import ./feed { Minutes, Stretch }
import ./outlets { Order, Outlet, outlet_count, per_outlet, PerOutlet, Priority, Revision, Term }
import ./units { Demand, Sunshine }

// A datagram of this size crosses a mobile network in one piece.
pub const max_datagram_size = 1200

const max_tag_size = 12

// The reply begins with the request's tag, so that a client can tell which request it answers.
pub data Envelope { token: Str, tag: Str, words: List<Str> }

pub type Request = run(Stretch) | set_priority(Outlet, Order) | query(Query)

pub type Query =
  | status
  | outlook
  | cutoffs(Outlet, through: Minute)
  | why(Outlet, through: Minute)
  | history(through: time.Date)
  | health(through: time.Date)

// Who may make the request.
pub fn Request.caller(self) -> Caller {
  match self {
    :run(_) => :feed
    :set_priority(_, _) | :query(_) => :support
  }
}

// Returns none for a datagram that isn't in this protocol. That includes the box's own replies,
// since a tag is too short to be a token, so two boxes can't be set to answer each other forever.
pub fn open_envelope(datagram: [u8]) -> Envelope? {
  words = (try datagram.utf8()).words().list()
  [token, tag, _, ..] = words[..] else return none
  if token.size < access.min_token_size { return none }
  if tag.size > max_tag_size or not tag.bytes.all(byte => byte.is_digit()) { return none }
  Envelope { token, tag, words: copy words[2..] }
}

pub fn parse(words: [Str]) -> Request? {
  match words {
    ["RUN", start, minutes, ..] => :run(try parse_stretch(start, minutes, words[3..]))
    ["STATUS"] => :query(:status)
    ["OUTLOOK"] => :query(:outlook)
    ["HISTORY", ..] => :query(:history(try parse_last_date(words[1..])))
    ["HEALTH", ..] => :query(:health(try parse_last_date(words[1..])))
    ["WHY", outlet, ..] =>
      :query(:why(try Outlet.from_name(outlet), try parse_last_minute(words[2..])))
    ["CUTOFFS", outlet, ..] =>
      :query(:cutoffs(try Outlet.from_name(outlet), try parse_last_minute(words[2..])))
    ["PRIORITY", outlet, priority, revision, ..] =>
      :set_priority(try Outlet.from_name(outlet), try parse_order(priority, revision, words[4..]))
    else => none
  }
}

fn parse_order(priority: Str, revision: Str, rest: [Str]) -> Order? {
  order = Order {
    priority: try Priority.from_name(priority),
    revision: try Revision.of(try revision.parse_digits(10)),
  }

  match rest {
    [] => order
    [minutes] => Order { ..order, term: try Term.of(try minutes.parse_digits(10)) }
    else => none
  }
}

// A query that names no time is about the latest.
fn parse_last_minute(words: [Str]) -> Minute? {
  match words {
    [] => calendar.last_minute
    [text] => calendar.parse(text)
    else => none
  }
}

fn parse_last_date(words: [Str]) -> time.Date? {
  match words {
    [] => calendar.date_of(calendar.last_minute)
    [text] => time.Date.parse(text)
    else => none
  }
}

// Each field is `sun=N`, `OUTLET=WATTS` or `wiped`, and may come once.
fn parse_stretch(start_text: Str, minutes_text: Str, fields: [Str]) -> Stretch? {
  start = try calendar.parse(start_text)
  minutes = try Minutes.of(try minutes_text.parse_digits(10))
  var conditions = Conditions { sunshine: 0, demands: [0; outlet_count] }, is_wiped = false
  var seen = Set<Text>()
  for field in fields {
    (name, value) = field.cut('=')
    if not seen.add(name) { return none }
    match (name, value) {
      ("wiped", none) => is_wiped = true
      ("sun", some(number)) => conditions.sunshine = try Sunshine.of(try number.parse_digits(10))
      (_, some(watts)) =>
        conditions.demands[Int(try Outlet.from_name(name))] = try parse_watts(watts)
      (_, none) => return none
    }
  }

  Stretch { start, end: try Minute.of(start + minutes), conditions, is_wiped }
}

// Reads watts with up to three decimals.
fn parse_watts(text: Str) -> Demand? {
  (whole, fraction) = text.cut('.')
  decimals = fraction else "0"
  if whole.is_empty() or not 1 <= decimals.size <= 3 { return none }
  Demand.of(try "{whole}{decimals.pad_end(3, '0')}".parse_digits(10))
}
