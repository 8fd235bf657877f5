// Helpers that play scanners against the real main, on a simulated network, disk and clock.
import time
import server/scenarios { close, write_bytes, write_bytes_until }

pub fn token(crew: Str) -> Text { "a-long-token-of-{crew}" }

// The ramp crew has a second scanner, with a token of its own.
pub fn tokens_setting() -> Text {
  pairs = ["warehouse", "ramp", "airline"].map(crew => "{crew}:{token(crew)}")
  "TOKENS={pairs.join(",")},ramp:{token("ramp-spare")}"
}

// Sends a line on the named connection, which stays open. Returns the reply, which is empty if
// there wasn't one.
pub fn send(connection: Str, line: Str) -> Text {
  write_bytes(connection, "{line}\n", 10s).bytes().utf8_lossy().trim_end()
}

// Signs in on a new connection, sends one request, and drops off. If a crash closes the connection
// first, the request isn't sent, since it would go on another that hasn't signed in.
pub fn ask(crew: Str, request: Str, connection: Str = "scanner") -> Text {
  greeting = write_bytes(connection, "AUTH {token(crew)}\n", 10s)
  is_signed_in = greeting.bytes().starts_with("OK ") and not greeting.is_closed()
  reply: Text = if is_signed_in { send(connection, request) } else { "" }
  close(connection)
  reply
}

// Signs in on a new connection, and sends the lines together. Returns the replies, followed by
// "closed" if the server then closed the connection.
pub fn send_backlog(crew: Str, lines: [Text]) -> List<Text> {
  sent = "AUTH {token(crew)}\n{lines.join("\n")}\n"
  heard = write_bytes_until("backlog", sent, 10s, _ => false)
  close("backlog")

  var replies = heard.bytes().utf8_lossy().trim_prefix("OK {crew}\n").lines().map(it => copy it)
  if heard.is_closed() { replies.push("closed") }
  replies
}

// Each row is a crew, its request and the whole reply, in which T stands for a time.
pub fn expect_replies(conversation: [(Str, Str, Str)]) {
  for (crew, request, reply) in conversation { expect without_times(ask(crew, request)) == reply }
}

// The warehouse holds AKE1, and has opened handover 1 to the ramp crew.
pub fn open_handover() {
  expect ask("warehouse", "REGISTER register AKE1") == "OK"
  expect ask("warehouse", "OPEN open AKE1 ramp") == "OK 1"
}

// As `open_handover`, and then both sides have scanned the seal S1.
pub fn open_and_scan() {
  open_handover()
  expect ask("warehouse", "SCAN scan 1 AKE1 S1") == "OK awaiting_scans"
  expect ask("ramp", "SCAN scan 1 AKE1 S1") == "OK awaiting_confirmation"
}

// As `open_and_scan`, and then the ramp crew has confirmed. So it holds AKE1, with S1 on record.
pub fn transfer_to_ramp() {
  open_and_scan()
  expect ask("ramp", "CONFIRM confirm 1") == "OK transferred"
}

// Replaces each word that's a whole RFC 3339 time with T, even if it was scanned as a seal.
pub fn without_times(reply: Str) -> Text {
  lines = reply.split('\n').map(line => line.split(' ').map(hide_time).join(" "))
  lines.join("\n")
}

fn hide_time(word: Str) -> Text {
  if time.parse(word) is none { word } else { "T" }
}

expect without_times("OK 1\n1 S:1 ramp packed 2027-03-01T09:00:00.000Z -")
  == "OK 1\n1 S:1 ramp packed T -"
