// A helper that answers requests as talk.stet does, but with no network, no disk and no clock.
import ./commands { Policy }
import ./names { Crew, HandoverId }
import ./protocol
import ./queries
import ./writes
import ./state { State }

pub data Desk { state: State = State {}, now: Moment = Moment.epoch(), request_count: Int = 0 }

fn policy() -> Policy {
  Policy { crews: ["warehouse", "ramp", "airline"], expire_after: 15m }
}

// The warehouse holds AKE1, and has opened handover 1 to the ramp crew. Each crew in `scanned_by`
// has then scanned AKE1 and the seal S1.
pub fn Desk.with_open_handover(scanned_by: [Crew] = []) -> Desk {
  var desk = Desk {}
  desk.write("warehouse", "REGISTER", "AKE1")
  desk.write("warehouse", "OPEN", "AKE1 ramp")
  for crew in scanned_by { desk.write(crew, "SCAN", "1 AKE1 S1") }
  desk
}

pub fn Desk.send(edit self, crew: Crew, line: Str) -> Text {
  match protocol.parse(line) catch e { panic("{e}") } {
    :sign_in(_) => panic("a desk has no sessions")
    :query(query) => queries.answer(@state, crew, query)
    :write(id, command) => writes.run_once(edit @state, policy(), crew, id, command, @now).text
  }
}

// Sends a write with a new ID, and fails the test if it's refused.
pub fn Desk.write(edit self, crew: Crew, verb: Str, arguments: Str) {
  @request_count += 1
  expect @send(crew, "{verb} auto-{@request_count} {arguments}").starts_with("OK")
}

// Catches up with the deadlines, as the server's background job would.
pub fn Desk.run_expiry_job(edit self) {
  for id in 1..=@state.handover_count {
    if @state.handovers.get(HandoverId(id)) is some(it) and it.deadline <= @now {
      commands.expire_if_overdue(edit @state, HandoverId(id), @now)
    }
  }
}
