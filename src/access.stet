// Tells who sent a request, from its token.
import keys
import settings

// The support tools give orders and read. The feed reports sunshine and usage.
pub type Caller = support | feed

pub const min_token_size = 16

pub type Tokens { support: keys.Key, feed: keys.Key }

// Nothing slows down a caller who guesses, so a short token is refused.
pub fn read_tokens() -> Tokens {
  Tokens {
    support: long_enough(Keys.get("SUPPORT_TOKEN"))
      else fail settings.invalid("SUPPORT_TOKEN", "must have at least {min_token_size} bytes"),
    feed: long_enough(Keys.get("FEED_TOKEN"))
      else fail settings.invalid("FEED_TOKEN", "must have at least {min_token_size} bytes"),
  }
}

fn long_enough(token: keys.Key?) -> keys.Key? {
  if keys.has_min_size(try token, min_token_size) { token } else { none }
}

pub fn Tokens.admits(self, caller: Caller, token: Str) -> Bool {
  claim if succeeds {
    last keys.equal(compared, given) returned matched
      and identical(compared, if caller is :feed { @feed } else { @support })
      and given == token.bytes
      and result == (matched is not none)
  }

  key = match caller {
    :support => @support
    :feed => @feed
  }

  keys.equal(key, token) is not none
}
