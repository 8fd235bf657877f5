// What each reply promises about the records. These are only for `receipts.run_once` to claim. They
// spell out the protocol's words again, so that a slip in the server's wording can't change both.
import ./commands { Policy }
import ./handover { Ending, Handover, Outcome, Step }
import ./names { ContainerNumber, Crew, HandoverId }
import ./protocol { Command }
import ./state { Container, State }

// Whether `reply` is the right OK for a command that was carried out, as `after` shows.
pub spec fn is_true_ok(
  reply: Str,
  before: State,
  after: State,
  policy: Policy,
  crew: Crew,
  command: Command,
  now: Moment,
) -> Bool {
  match command {
    :register(number) => reply == "OK"
      and before.containers.row(number) is none
      and after.containers.row(number) == Container { holder: crew }
    :open(number, receiver) => after.containers.row(number)?.open_handover is some(id)
      and reply == "OK {id}"
      and before.handovers.row(id) is none
      and after.handovers.row(id) is some(opened)
      and opened.container == number
      and opened.sender == crew
      and opened.receiver == receiver
      and opened.opened_at == now
      and opened.deadline == now + policy.expire_after
      and opened.ending is none
    :step(id, step) => after.handovers.row(id) is some(current)
      and reply == ok_for(current)
      and is_on_record(current, crew, step, now)
  }
}

spec fn is_on_record(current: Handover, crew: Crew, step: Step, now: Moment) -> Bool {
  match step {
    :scan(scan) => (crew == current.sender and current.sender_scan == scan)
      or (crew == current.receiver and current.receiver_scan == scan)
    :confirm => crew == current.receiver
      and current.ending == Ending { outcome: :transferred, at: now }
    :cancel => (crew == current.sender and current.ending == Ending { outcome: :canceled, at: now })
      or (crew == current.receiver and current.ending == Ending { outcome: :declined, at: now })
  }
}

spec fn ok_for(current: Handover) -> Str {
  match current.ending?.outcome {
    none if current.sender_scan is none or current.receiver_scan is none => "OK awaiting_scans"
    none => "OK awaiting_confirmation"
    some(:transferred) => "OK transferred"
    some(:seal_mismatch) => "OK seal_mismatch"
    some(:container_mismatch) => "OK container_mismatch"
    some(:canceled) => "OK canceled"
    some(:declined) => "OK declined"
    some(:expired) => "OK expired"
  }
}
