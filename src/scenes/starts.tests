// Which settings the server starts with, and which it refuses.
import json
import random
import server/scenarios { start }
import ../model { pick }
import ./scanners { send, token, tokens_setting }
import ./server { try_to_start, with_server, without_server }

with scenarios

test "the server won't start if handovers would expire at once" {
  without_server(tokens_setting(), () => {
    expect try_to_start("--expire-after 0s").wait_for_exit(5s) == 2
  })
}

test "the server won't start with a crew's name that the protocol can't carry" {
  without_server("TOKENS=Ramp 2:{token("ramp")}", () => {
    expect try_to_start().wait_for_exit(5s) == 2
  })
}

test "the server won't start with a token that can't sign in, and says why without showing any" {
  (bad, reason): (Text, Str) = each(
    ("example token with a space", "space"),
    ("x".repeat(1_020), "1019 bytes"),
    ("é".repeat(510), "1019 bytes"),
  )
  setting = "TOKENS=ramp:example-token-ramp,warehouse:{bad}"
  without_server(setting, () => {
    server = try_to_start()
    expect server.wait_for_exit(5s) == 2
    message = server.stdout() + server.stderr()
    expect message.contains("TOKENS") and message.contains(reason)
    expect not message.contains("example") and not message.contains(bad.first_bytes(8))
  })
}

test "the longest token signs in, and so does one with an accent" {
  given: Text = each("x".repeat(1_019), "example-token-é-accent")
  with_server(() => {
    start(["TOKENS=ramp:example-token-ramp,warehouse:{given}"])
    expect send("a", "AUTH {given}") == "OK warehouse"
  })
}

// In a setting, this stands for a byte that isn't UTF-8.
const reserved = "\u{10fe80}"

fn fits_auth_line(given: Str) -> Bool {
  "AUTH {given}".size <= 1_024 and given.words().count() == 1 and not given.contains(reserved)
}

// It has odd characters inside, and is either short or about as long as a line allows.
fn random_token(edit rng: random.Rng, crew: Str, is_json: Bool) -> Text {
  var pieces: List<Text> = ["x", " ", ":", "\\", "\{", "}", "é", "\u{a0}", "\u{1f4e6}"]
  if is_json { pieces.append([",", "\""]) }
  if rng.below(8) == 0 { pieces.append(["\t", "\n", "\r", "\u{c}", reserved]) }
  begun = "{crew}{pick(edit rng, pieces)}{pick(edit rng, pieces)}"
  begun + "x".repeat([20, 20, 1_018, 1_019, 1_019, 1_020][rng.below(6)] - begun.size)
}

test "the server starts just if AUTH can carry every token, and then each signs in" (seed: u32) {
  set_time_limit(120s)
  var rng = random.new(seed)
  is_json = rng.below(2) == 0
  given = ["warehouse", "ramp"].map(crew => (crew, random_token(edit rng, crew, is_json)))
  setting = if is_json {
    " \{{given.map(((crew, it)) => "{json.quote(it)}: {json.quote(crew)}").join(", ")}}"
  } else {
    given.map(((crew, it)) => "{crew}:{it}").join(",")
  }

  without_server("TOKENS={setting}", () => {
    exit_code = try_to_start().wait_for_exit(5s)
    if given.all(((_, it)) => fits_auth_line(it)) {
      expect exit_code is none
      for (crew, it) in given {
        expect send(crew, "AUTH {it}{pick(edit rng, ["", "\r"])}") == "OK {crew}"
      }
    } else {
      expect exit_code == 2
    }
  })
}
