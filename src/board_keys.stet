// A board signs in with a key, so that a broken one can't speak for its neighbors. Only the key's
// hash is kept.
import sha256

const min_key_size = 16

// This fits in a REPLACE with any name. A longer key that's already saved can still sign in.
pub const max_new_key_size = 200

pub type KeyHash = [u8; 32]

// Returns none if the key is so short that a board could hit on it.
pub fn hash_of(key: Str) -> KeyHash? {
  claim if key.size >= 16 { result == sha256.sha256(key) } else { result is none }

  if key.size < min_key_size { none } else { sha256.sha256(key) }
}
