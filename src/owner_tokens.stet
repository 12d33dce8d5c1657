// Reads the owner's tokens, and refuses any that couldn't be used to sign in.
import json
import settings
import sha256
import server/config
import ./requests

const min_size = 16
const max_size = requests.max_size - "OWNER ".size

const forms: Literal =
  `Write NAME:TOKEN,NAME:TOKEN, or {"TOKEN":"NAME"} if either has a colon, a comma or a quote`

// The library's table signs the owner in. Searching it uses the clock, which a change to the bench
// can't do, so the same tokens' hashes are kept beside it.
pub type OwnerTokens { pub readonly for_sign_in: config.Tokens, hashes: List<[u8; 32]> }

pub fn OwnerTokens.has(self, text: Str) -> Bool { @hashes.has(sha256.sha256(text)) }

// The library keeps only the tokens' hashes, so they're checked in the setting's text.
pub fn from_env() -> OwnerTokens {
  var hashes = List<[u8; 32]>()
  if settings.secret("OWNER_TOKENS") is some(setting) {
    tokens = parse(setting.expose()) else fail config.invalid(
      "OWNER_TOKENS",
      "each token has to be one word, of {min_size} to {max_size} bytes. {forms}",
    )
    hashes = tokens.map(token => sha256.sha256(token))
  }

  OwnerTokens { for_sign_in: config.tokens_from_env("OWNER_TOKENS"), hashes }
}

fn parse(setting: Str) -> List<Text>? {
  tokens = if setting.trim_start().starts_with(`{`) {
    (try json.try_decode<Map<Text, Text>>(setting)).keys()
  } else {
    try parse_pairs(setting)
  }

  if tokens.all(is_token) { tokens } else { none }
}

fn parse_pairs(setting: Str) -> List<Text>? {
  if setting.has('"') { return none }
  var tokens = List<Text>()
  for pair in setting.split(',') {
    // The library would take a token's own colon for the end of the name, and keep just the rest.
    [_, token] = pair.split(':').list() else return none
    tokens.push(token)
  }

  tokens
}

fn is_token(text: Str) -> Bool {
  min_size <= text.size <= max_size and text.words().list() == [text]
}
