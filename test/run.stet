// Runs the built server on real sockets and a real disk. Many pairs of scanners pass containers
// back and forth at once, and then reseal them, with the longest numbers allowed. The server is
// then killed, and every request is sent again. Last, their one seal is traced through all of them.
//
// It starts in an empty folder, with the program's path in PROGRAM and a free port in PORT.
import exec
import net
import settings
import tasks
import ./harness { Scanner, sign_in, start_server }

const container_count = 100
const handovers_each = 101  // This is one more than a page of history.
const entries_each = 101    // This is one more than a page of seals.
const crews: List<Text> = ["warehouse", "ramp"]
const shared_seal = "S".repeat(64)

// Returns the handovers' numbers. The requests are the same each time that it's called.
fn pass_back_and_forth(port: net.Port, index: Int) -> List<Text> {
  container = index.zero_pad(32)
  var sender = sign_in(port, crews[0]), receiver = sign_in(port, crews[1]), numbers = List<Text>()
  sender.expect_reply("REGISTER {container} {container}", "OK")
  for round in 0..handovers_each {
    id = "{container}{round.zero_pad(31)}"
    opened = sender.ask("OPEN {id}o {container} {crews[(round + 1) % 2]}")
    number = opened.strip_prefix("OK ") else panic("OPEN got {opened}")
    scan = "SCAN {id}s {number} {container} {shared_seal}"
    sender.expect_reply(scan, "OK awaiting_scans")
    receiver.expect_reply(scan, "OK awaiting_confirmation")
    receiver.expect_reply("CONFIRM {id}c {number}", "OK transferred")
    numbers.push(number)
    swap(edit sender, edit receiver)
  }

  sender.expect_reply("HOLDER {container}", "OK {crews[handovers_each % 2]} -")
  sender.expect_reply("HISTORY {container}", "OK 100")
  for number in numbers.last_items(100).reversed() {
    line = sender.next_line()
    if not line.starts_with("{number} {container} ") or not line.contains(" transferred ") {
      panic("the history has {line}")
    }
  }

  reseal(edit sender, container, shared_seal, numbers)
  numbers
}

// Fills the log of a container that has been through these handovers under `first_seal`.
fn reseal(edit holder: Scanner, container: Str, first_seal: Str, handovers: [Text]) {
  for n in 2..=entries_each {
    request = "RESEAL {container}{n.zero_pad(32)} {container} {n.zero_pad(64)} unexplained"
    holder.expect_reply(request, "OK {n}")
  }

  holder.expect_reply("SEALS {container}", "OK 100")
  crew = crews[handovers_each % 2]
  for n in reverse 2..=entries_each {
    holder.expect_page_line(
      "{n} {n.zero_pad(64)} {crew} unexplained T {handovers[handovers_each - 1]}"
    )
  }

  holder.expect_reply("SEALS {container} 2", "OK 1")
  holder.expect_page_line("1 {first_seal} {crews[0]} transfer T {handovers[0]}")
}

// Every page is full, and together they have each handover once, newest first.
fn trace_every_handover(port: net.Port) {
  var scanner = sign_in(port, crews[0]), number = container_count * handovers_each, before = ""
  while number > 0 {
    scanner.expect_reply("TRACE {shared_seal} {before}", "OK 100")
    for _ in 0..100 {
      line = scanner.next_line()
      if not line.starts_with("{number} ") or not line.ends_with("/{shared_seal}") {
        panic("the trace has {line} in place of handover {number}")
      }

      before = "{number}"
      number -= 1
    }
  }

  scanner.expect_reply("TRACE {shared_seal} {before}", "OK 0")
}

fn main() {
  port = settings.port("PORT") else panic("PORT isn't set")
  first = start_server(port)
  originals = tasks.map_index(container_count, index => pass_back_and_forth(port, index))
  _ = exec.stop(first, :kill, 10s)

  second = start_server(port)
  repeats = tasks.map_index(container_count, index => pass_back_and_forth(port, index))
  if repeats != originals { panic("a repeat opened another handover") }
  trace_every_handover(port)
  if exec.stop(second, :term, 10s) is not :exited(0) { panic("the server didn't stop cleanly") }
}
