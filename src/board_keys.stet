// A board signs in with a key, so that a broken one can't speak for its neighbors. This module says
// what a key may be. Only its hash is kept.
import sha256
import ./owner_tokens { OwnerTokens }

const min_size = 16   // A broken board could hit on a shorter key.
const max_size = 200  // This fits in a REPLACE with any name.

// Whether ADD or REPLACE may give a board this key. With a token, it could sign in as the owner.
pub fn can_be_given(key: Str, tokens: OwnerTokens) -> Bool {
  min_size <= key.size <= max_size and not tokens.has(key)
}

// Whether a board could have this key. One that's already saved goes on working, even if it's too
// long to be given today, or has since become a token.
pub fn can_be_held(key: Str) -> Bool { key.size >= min_size }

pub type KeyHash = [u8; 32]

pub fn hash_of(key: Str) -> KeyHash {
  claim result == sha256.sha256(key)

  sha256.sha256(key)
}
