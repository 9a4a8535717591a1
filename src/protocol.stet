// Reads a datagram as a request. README.md describes the protocol.
import ./outlets { Outlet, Priority, Revision, Setting }

// A datagram of this size crosses a mobile network in one piece.
pub const max_datagram_size = 1200

const max_tag_size = 12

// The reply begins with the request's tag, so that a client can tell which request it answers.
pub data Envelope { tag: Str, words: List<Str> }

pub type Request = set_priority(Outlet, Setting)

// Returns none for a datagram that isn't in this protocol.
pub fn open_envelope(datagram: [u8]) -> Envelope? {
  words = (try datagram.utf8()).words().list()
  [tag, _, ..] = words[..] else return none
  if tag.size > max_tag_size or not tag.bytes.all(byte => byte.is_digit()) { return none }
  Envelope { tag, words: copy words[1..] }
}

pub fn parse(words: [Str]) -> Request? {
  match words {
    ["PRIORITY", outlet, priority, revision] => :set_priority(
      try Outlet.from_name(outlet),
      Setting {
        priority: try Priority.from_name(priority),
        revision: try Revision.of(try revision.parse_digits(10)),
      },
    )
    else => none
  }
}
