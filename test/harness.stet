// Helpers for the scripts, which start the built server and play its scanners.
import exec
import net
import streams
import time

const readme: Str = embed "../README.md"

// Returns the indented lines under that heading in README.md.
pub fn commands_under(heading: Str) -> Text {
  below = readme.cut_text("\n### {heading}\n").1 else panic("README.md has no such heading")
  below.cut_text("\n#").0.lines().filter(line => line.starts_with("    ")).join("\n")
}

pub type Scanner { socket: net.Conn, lines: streams.LineReader }

pub fn sign_in(port: net.Port, crew: Str) -> Scanner {
  socket = net.connect("127.0.0.1", port)
  var scanner = Scanner { socket, lines: streams.LineReader.new_fail_fast(1_024) }
  scanner.expect_reply("AUTH example-token-{crew}", "OK {crew}")
  scanner
}

pub fn Scanner.next_line(edit self) -> Text {
  if not @socket.next_line(edit @lines) { panic("the server hung up") }
  @lines.line().utf8_lossy()
}

pub fn Scanner.ask(edit self, request: Str) -> Text {
  @socket.add("{request}\n".bytes)
  @next_line()
}

pub fn Scanner.expect_reply(edit self, request: Str, expected: Str) {
  reply = @ask(request)
  if reply != expected { panic("{request} got {reply}, and not {expected}") }
}

// Reads a line of a page, which is a handover's record or an entry in a log of seals. In
// `expected`, T stands for a word that's a whole RFC 3339 time.
pub fn Scanner.expect_page_line(edit self, expected: Str) {
  line = @next_line()
  words = line.split(' ').map(word => if time.parse(word) is none { word } else { "T" })
  if words.join(" ") != expected { panic("the page has {line}, and not {expected}") }
}

pub const tokens = exec.EnvVar {
  name: "TOKENS",
  value: "warehouse:example-token-warehouse,ramp:example-token-ramp",
}

pub fn server_command(port: net.Port, flags: [Text] = []) -> exec.Command {
  program = Env.get("PROGRAM") else panic("PROGRAM isn't set")
  exec.any_program(program, ["--listen", "127.0.0.1:{port}"] + flags)
}

pub fn start_server(port: net.Port) -> exec.Child {
  options = exec.Start { output: :pipe, error: :inherit, settings: [tokens] }
  :started(server) = exec.start(server_command(port), options) else panic("the server didn't start")
  if Exec.stream(server, :output)?.next() is none { panic("the server didn't start") }
  server
}

// Starts the server, gives `scenario` the warehouse's scanner and the ramp crew's, and stops it.
pub fn with_scanners<E>(port: net.Port, scenario: fn(edit Scanner, edit Scanner) fails E) {
  server = start_server(port)
  var warehouse = sign_in(port, "warehouse"), ramp = sign_in(port, "ramp")
  scenario(edit warehouse, edit ramp)
  if exec.stop(server, :term, 10s) is not :exited(0) { panic("the server didn't stop cleanly") }
}
