// Reads the scanners' tokens from TOKENS, and refuses any that an AUTH line couldn't carry.
import json
import settings
import server/config
import ./talk

const max_token_size = talk.max_line_size - "AUTH ".size

pub fn read_tokens() -> config.Tokens {
  tokens = config.tokens_from_env("TOKENS")

  // That has checked the setting's form, but keeps only the tokens' hashes.
  setting = settings.secret("TOKENS") else panic("it has just been read")
  for token in tokens_in(setting.expose()) {
    if token.bytes.any(byte => byte.is_space()) {
      fail settings.invalid("TOKENS", "a token can't have a space in it")
    }

    if token.size > max_token_size {
      fail settings.invalid("TOKENS", "a token can't be longer than {max_token_size} bytes")
    }
  }

  tokens
}

// The setting is either `crew:token` pairs, or a JSON object that maps each token to its crew.
fn tokens_in(setting: Str) -> List<Text> {
  if not setting.trim_start().starts_with("\{") {
    return setting.split(',').map(pair => copy (pair.cut(':').1 else panic("a pair has a colon")))
  }

  // The parser's own message could show a token.
  (json.parse(setting).root().entries().map(member => copy member.name)) catch _ {
    fail settings.invalid("TOKENS", "it isn't valid JSON")
  }
}
