// Runs the built server on real sockets and a real disk. Many pairs of scanners pass containers
// back and forth at once, with the longest numbers allowed. The server is then killed, and every
// request is sent again.
//
// It starts in an empty folder, with the program's path in PROGRAM and a free port in PORT.
import exec
import net
import settings
import streams
import tasks

const container_count = 100
const handovers_each = 101  // This is one more than a page of history.
const crews: List<Text> = ["warehouse", "ramp"]

type Scanner { socket: net.Conn, lines: streams.LineReader }

fn sign_in(port: net.Port, crew: Str) -> Scanner {
  socket = net.connect("127.0.0.1", port)
  var scanner = Scanner { socket, lines: streams.LineReader.new_fail_fast(1_024) }
  scanner.expect_reply("AUTH a-long-token-of-{crew}", "OK {crew}")
  scanner
}

fn Scanner.next_line(edit self) -> Text {
  if not @socket.next_line(edit @lines) { panic("the server hung up") }
  @lines.line().utf8_lossy()
}

fn Scanner.ask(edit self, request: Str) -> Text {
  @socket.add("{request}\n".bytes)
  @next_line()
}

fn Scanner.expect_reply(edit self, request: Str, expected: Str) {
  reply = @ask(request)
  if reply != expected { panic("{request} got {reply}, and not {expected}") }
}

// Returns the handovers' numbers. The requests are the same each time that it's called.
fn pass_back_and_forth(port: net.Port, index: Int) -> List<Text> {
  container = index.zero_pad(32)
  seal = "S".repeat(64)
  var sender = sign_in(port, crews[0]), receiver = sign_in(port, crews[1]), numbers = List<Text>()
  sender.expect_reply("REGISTER {container} {container}", "OK")
  for round in 0..handovers_each {
    id = "{container}{round.zero_pad(31)}"
    opened = sender.ask("OPEN {id}o {container} {crews[(round + 1) % 2]}")
    number = opened.strip_prefix("OK ") else panic("OPEN got {opened}")
    scan = "SCAN {id}s {number} {container} {seal}"
    sender.expect_reply(scan, "OK awaiting_scans")
    receiver.expect_reply(scan, "OK awaiting_confirmation")
    receiver.expect_reply("CONFIRM {id}c {number}", "OK transferred")
    numbers.push(number)
    swap(edit sender, edit receiver)
  }

  sender.expect_reply("HOLDER {container}", "OK {crews[handovers_each % 2]} -")
  sender.expect_reply("HISTORY {container}", "OK 100")
  for number in numbers.last_items(100).reversed() {
    line = sender.next_line()
    if not line.starts_with("{number} {container} ") or not line.contains(" transferred ") {
      panic("the history has {line}")
    }
  }

  numbers
}

fn start_server(port: net.Port) -> exec.Child {
  program = Env.get("PROGRAM") else panic("PROGRAM isn't set")
  command = exec.any_program(program, ["--listen", "127.0.0.1:{port}"])
  tokens = exec.EnvVar {
    name: "TOKENS",
    value: "warehouse:a-long-token-of-warehouse,ramp:a-long-token-of-ramp",
  }

  :started(server) = exec.start(command, exec.Start {
    output: :pipe,
    error: :inherit,
    settings: [tokens],
  }) else panic("the server didn't start")

  if Exec.stream(server, :output)?.next() is none { panic("the server didn't start") }
  server
}

fn main() {
  port = settings.port("PORT") else panic("PORT isn't set")
  first = start_server(port)
  originals = tasks.map_index(container_count, index => pass_back_and_forth(port, index))
  _ = exec.stop(first, :kill, 10s)

  second = start_server(port)
  repeats = tasks.map_index(container_count, index => pass_back_and_forth(port, index))
  if repeats != originals { panic("a repeat opened another handover") }
  if exec.stop(second, :term, 10s) is not :exited(0) { panic("the server didn't stop cleanly") }
}
