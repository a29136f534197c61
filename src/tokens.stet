// Reads the staff's tokens from the setting TOKENS.
import json
import settings
import server/config

// An AUTH line has room for a token this long.
const max_token_size = 500

// Fails unless every token can sign in.
pub fn read_tokens() -> config.Tokens {
  tokens = config.tokens_from_env("TOKENS")

  // The library only keeps their hashes, so their text has to come from the setting.
  setting = settings.secret("TOKENS") else panic("the library refuses an unset TOKENS")
  if not listed_in(setting.expose()).all(token => can_sign_in(token)) {
    fail config.invalid(
      "TOKENS",
      "each token has to be one word, of at most {max_token_size} bytes",
    )
  }

  tokens
}

// The library has accepted the setting, so it's either name:token pairs or a JSON object that maps
// each token to a name.
fn listed_in(setting: Str) -> List<Text> {
  if setting.trim_start().starts_with("\{") {
    names = json.decode<Map<Text, Text>>(setting) catch _ {
      // The decoder's own message could quote a token.
      fail config.invalid("TOKENS", "it isn't a JSON object that maps each token to a name")
    }

    return names.keys()
  }

  setting.split(',').map(pair => "{pair.cut(':').1 else panic("a pair has a colon")}")
}

fn can_sign_in(token: Str) -> Bool {
  token.size <= max_token_size and token.words().list() == [token]
}
