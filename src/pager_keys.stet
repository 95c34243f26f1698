// Reads the pagers' keys, and refuses any that can't be sent in a request or could soon be guessed.
import json
import settings
import server/config

const min_key_bytes = 16
const max_key_bytes = 400  // The longest request is then 505 bytes, with its line ending.

// The library only keeps the keys' hashes, so they're checked here before it reads them.
pub fn from_env() -> config.Tokens {
  setting = settings.secret("PAGER_KEYS").map(secret => secret.expose().exact_bytes().utf8_lossy())
  if not has_usable_keys(setting else "") {
    rule: LogLine = "{min_key_bytes} to {max_key_bytes} bytes with no white space"
    fail settings.invalid(
      "PAGER_KEYS",
      "it needs at least one NAME:KEY, and every key has to be {rule}",
    )
  }

  config.tokens_from_env("PAGER_KEYS")
}

fn has_usable_keys(setting: Str) -> Bool {
  keys = keys_in(setting) else return false
  not keys.is_empty() and keys.all(key => {
    min_key_bytes <= key.size <= max_key_bytes and not key.chars.any(char => char.is_space())
  })
}

// The library takes NAME:KEY pairs, or a JSON object that maps each key to its name.
fn keys_in(setting: Str) -> List<Text>? {
  if setting.trim().starts_with("\{") {
    names = json.decode_strict<Map<Text, Text>>(setting) catch _ { return none }
    return names.keys()
  }

  var keys = List<Text>()
  for pair in setting.split(',') { keys.push(try pair.cut(':').1) }
  keys
}
