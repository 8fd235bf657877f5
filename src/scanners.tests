// Helpers that play scanners against the real main, on a simulated network, disk and clock.
import server/scenarios { close, write_bytes }

pub fn token(crew: Str) -> Text { "a-long-token-of-{crew}" }

// The ramp crew has a second scanner, with a token of its own.
pub fn tokens_setting() -> Text {
  pairs = ["warehouse", "ramp", "airline"].map(crew => "{crew}:{token(crew)}")
  "TOKENS={pairs.join(",")},ramp:{token("ramp-spare")}"
}

// Sends a line on the named connection, which stays open. Returns the reply, which is empty if
// there wasn't one.
pub fn send(connection: Str, line: Str) -> Text {
  write_bytes(connection, "{line}\n", 10s).bytes().utf8_lossy().trim_end()
}

// Signs in on a new connection, sends one request, and drops off.
pub fn ask(crew: Str, request: Str, connection: Str = "scanner") -> Text {
  _ = send(connection, "AUTH {token(crew)}")
  reply = send(connection, request)
  close(connection)
  reply
}
