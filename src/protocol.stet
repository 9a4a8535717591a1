// Reads a datagram as a request. README.md describes the protocol.
import ./access { Caller }
import ./outlets { Outlet, Priority, Revision, Setting }

// A datagram of this size crosses a mobile network in one piece.
pub const max_datagram_size = 1200

const max_tag_size = 12

// The reply begins with the request's tag, so that a client can tell which request it answers.
pub data Envelope { token: Str, tag: Str, words: List<Str> }

pub type Request = set_priority(Outlet, Setting)

// Who may make the request.
pub fn Request.caller(self) -> Caller {
  match self {
    :set_priority(_, _) => :support
  }
}

// Returns none for a datagram that isn't in this protocol. That includes the box's own replies,
// since a tag is too short to be a token, so two boxes can't be set to answer each other forever.
pub fn open_envelope(datagram: [u8]) -> Envelope? {
  words = (try datagram.utf8()).words().list()
  [token, tag, _, ..] = words[..] else return none
  if token.size < access.min_token_size { return none }
  if tag.size > max_tag_size or not tag.bytes.all(byte => byte.is_digit()) { return none }
  Envelope { token, tag, words: copy words[2..] }
}

pub fn parse(words: [Str]) -> Request? {
  match words {
    ["PRIORITY", outlet, priority, revision] => :set_priority(
      try Outlet.from_name(outlet),
      Setting {
        priority: try Priority.from_name(priority),
        revision: try Revision.of(try revision.parse_digits(10)),
      },
    )
    else => none
  }
}
