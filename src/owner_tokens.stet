// Reads the owner's tokens, and refuses any that couldn't be used to sign in.
import json
import settings
import server/config

const min_size = 16
const max_size = 250  // what's left of a request after "OWNER "

const rule: Literal = "each token has to be one word, of 16 to 250 bytes"

const forms: Literal =
  `Write NAME:TOKEN,NAME:TOKEN, or {"TOKEN":"NAME"} if either has a colon, a comma or a quote`

// The library keeps only the tokens' hashes, so they're checked in the setting's text.
pub fn from_env() -> config.Tokens {
  if settings.secret("OWNER_TOKENS") is some(setting) and not is_usable(setting.expose()) {
    fail config.invalid("OWNER_TOKENS", "{rule}. {forms}")
  }

  config.tokens_from_env("OWNER_TOKENS")
}

fn is_usable(setting: Str) -> Bool {
  if setting.trim_start().starts_with(`{`) {
    json.try_decode<Map<Text, Text>>(setting) is some(names) and names.keys().all(is_token)
  } else {
    // The library would take a token's own colon for the end of the name, and keep just the rest.
    not setting.has('"')
      and setting.split(',').all(pair => pair.split(':').list() is [_, token] and is_token(token))
  }
}

fn is_token(text: Str) -> Bool {
  min_size <= text.size <= max_size and text.words().list() == [text]
}
