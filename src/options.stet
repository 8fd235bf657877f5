// Reads and checks the operator's settings: the flags, and the scanners' tokens in TOKENS. The
// store reads DATA and DATA_THERE itself.
import cli
import json
import net
import settings
import server/config
import ./commands { Policy, TimeAllowed }
import ./names { Crew }
import ./protocol { max_token_size }
import ./quota { WritesPerHour }

data Flags is cli.Cli {
  listen: net.Address,                       // where scanners connect
  expire_after: Duration = 15m,              // how long a handover may stay open
  writes_per_hour: WritesPerHour = 100_000,  // how many new writes each crew may make
}

pub data Options {
  listen: net.Address,
  tokens: config.Tokens,
  policy: Policy,
  writes_per_hour: WritesPerHour,
}

pub fn read_options() -> Options {
  flags = cli.read<Flags>("custody")
  expire_after = TimeAllowed.of(flags.expire_after)
    else fail cli.invalid("custody", "--expire-after has to be more than 0s")

  tokens = read_tokens()
  policy = Policy { crews: crews_in(tokens), expire_after }
  Options { listen: flags.listen, tokens, policy, writes_per_hour: flags.writes_per_hour }
}

// It refuses any token that an AUTH line couldn't carry.
fn read_tokens() -> config.Tokens {
  tokens = config.tokens_from_env("TOKENS")

  // That has checked the setting's form, but keeps only the tokens' hashes.
  setting = settings.secret("TOKENS") else panic("it has just been read")
  for token in tokens_in(setting.expose()) {
    if token.bytes.any(byte => byte.is_space()) {
      fail settings.invalid("TOKENS", "a token can't have a space in it")
    }

    if token.size > max_token_size {
      fail settings.invalid("TOKENS", "a token can't be longer than {max_token_size} bytes")
    }
  }

  tokens
}

// The setting is either `crew:token` pairs, or a JSON object that maps each token to its crew.
fn tokens_in(setting: Str) -> List<Text> {
  if not setting.trim_start().starts_with("\{") {
    return setting.split(',').map(pair => copy (pair.cut(':').1 else panic("a pair has a colon")))
  }

  // The parser's own message could show a token.
  (json.parse(setting).root().entries().map(member => copy member.name)) catch _ {
    fail settings.invalid("TOKENS", "it isn't valid JSON")
  }
}

fn crews_in(tokens: config.Tokens) -> List<Crew> {
  tokens.names().map(name => {
    Crew.of(name)
      else fail settings.invalid("TOKENS", "a crew's name is 1 to 64 of a-z, 0-9, - and _")
  })
}
