// Tells who sent a request, from its token.
import settings { Secret }
import sha256

// The support tools give orders and read. The feed reports sunshine and usage.
pub type Caller = support | feed

// Nothing slows down a caller who guesses, so a short token is refused.
pub const min_token_size = 16

// This leaves room in a datagram for the longest request.
const max_token_size = 1000

pub type Tokens { support: Secret, feed: Secret }

pub fn read_tokens() -> Tokens {
  support = usable(settings.secret("SUPPORT_TOKEN")) else fail unusable("SUPPORT_TOKEN")
  feed = usable(settings.secret("FEED_TOKEN")) else fail unusable("FEED_TOKEN")
  tokens = Tokens { support, feed }
  if tokens.admits(:support, feed.expose()) {
    fail settings.invalid("FEED_TOKEN", "must differ from SUPPORT_TOKEN")
  }

  tokens
}

// A token has to be the first word of a request, which is in UTF-8.
fn usable(setting: Secret?) -> Secret? {
  bytes = (try setting).expose().exact_bytes()
  token = try bytes.utf8()
  is_one_word = not token.bytes.any(byte => byte.is_space())
  if is_one_word and min_token_size <= token.size <= max_token_size { setting } else { none }
}

fn unusable(name: Literal) -> settings.Invalid {
  settings.invalid(
    name,
    "must have {min_token_size} to {max_token_size} bytes of UTF-8 and no white space",
  )
}

pub fn Tokens.admits(self, caller: Caller, token: Str) -> Bool {
  claim if caller is :feed { result == (token.bytes == @feed.expose().bytes) }
  claim if caller is :support { result == (token.bytes == @support.expose().bytes) }

  secret = match caller {
    :support => @support
    :feed => @feed
  }

  sha256.constant_time_eq(secret.expose(), token)
}
