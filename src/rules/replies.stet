// What a write's reply promises about the saved data. This is rule 8 in NOTES.md. The protocol's
// words are spelled out again here, so that a slip in the server's wording can't change both.
import ../commands { Policy }
import ../handover { Ending, Handover, Outcome, Step }
import ../names { ContainerNumber, Crew, HandoverId }
import ../protocol { Command }
import ../seals { SealEntry }
import ../state { Container, State }

// A first reply that isn't a refusal says what was done, and `after` has that on record.
pub spec fn is_true_ok(
  reply: Str,
  before: State,
  after: State,
  policy: Policy,
  crew: Crew,
  command: Command,
  now: Moment,
) -> Bool {
  match command {
    :register(number) => reply == "OK"
      and before.containers.row(number) is none
      and after.containers.row(number) == Container { holder: crew }
    :open(number, receiver) => after.containers.row(number)?.open_handover is some(id)
      and reply == "OK {id}"
      and before.handovers.row(id) is none
      and after.handovers.row(id) is some(opened)
      and opened.container == number
      and opened.sender == crew
      and opened.receiver == receiver
      and policy.crews.has(receiver)
      and opened.opened_at == now
      and opened.deadline == now + policy.expire_after
      and opened.ending is none
    :step(id, step) => after.handovers.row(id) is some(current)
      and reply == ok_for(current)
      and is_on_record(current, crew, step, now)
    :reseal(number, seal, reason) => after.containers.row(number)?.seal_count is some(newest)
      and reply == "OK {newest}"
      and before.seals.row((number, newest)) is none
      and after.seals.row((number, newest)) is some(entry)
      and entry == SealEntry { ..entry, seal, crew, reason: :reseal(reason), at: now }
  }
}

spec fn is_on_record(current: Handover, crew: Crew, step: Step, now: Moment) -> Bool {
  match step {
    :scan(scan) => (crew == current.sender and current.sender_scan == scan)
      or (crew == current.receiver and current.receiver_scan == scan)
    :confirm => crew == current.receiver
      and current.ending == Ending { outcome: :transferred, at: now }
    :cancel => (crew == current.sender and current.ending == Ending { outcome: :canceled, at: now })
      or (crew == current.receiver and current.ending == Ending { outcome: :declined, at: now })
  }
}

spec fn ok_for(current: Handover) -> Str {
  match current.ending?.outcome {
    none if current.sender_scan is none or current.receiver_scan is none => "OK awaiting_scans"
    none => "OK awaiting_confirmation"
    some(:transferred) => "OK transferred"
    some(:seal_mismatch) => "OK seal_mismatch"
    some(:container_mismatch) => "OK container_mismatch"
    some(:canceled) => "OK canceled"
    some(:declined) => "OK declined"
    some(:expired) => "OK expired"
    some(:seal_changed) => "OK seal_changed"
  }
}

// Whether `reply` is a refusal whose reason is true of `state`. None is true of a fair request.
pub spec fn is_true_refusal(
  reply: Str,
  state: State,
  policy: Policy,
  crew: Crew,
  command: Command,
  now: Moment,
) -> Bool {
  match command {
    :register(number) =>
      reply == "ERR already_registered" and state.containers.row(number) is not none
    :open(number, receiver) => {
      container = state.containers.row(number) else return reply == "ERR unknown_container"
      (reply == "ERR not_holder" and crew != container.holder)
        or (reply == "ERR unknown_crew" and not policy.crews.has(receiver))
        or (reply == "ERR own_crew" and receiver == crew)
        or is_true_already_open(reply, state, number, now)
    }
    :step(id, step) => {
      current = state.handovers.row(id) else return reply == "ERR unknown_handover"
      if crew != current.sender and crew != current.receiver { return reply == "ERR not_party" }
      if outcome_at(current, now) is some(outcome) { return reply == refusal_after(outcome) }
      is_true_refusal_of_step(reply, current, crew, step)
    }
    :reseal(number, seal, _) => {
      container = state.containers.row(number) else return reply == "ERR unknown_container"
      if crew != container.holder { return reply == "ERR not_holder" }
      is_true_already_open(reply, state, number, now)
        or (reply == "ERR same_seal"
          and state.seals.row((number, container.seal_count))?.seal == seal)
    }
  }
}

spec fn is_true_already_open(
  reply: Str,
  state: State,
  number: ContainerNumber,
  now: Moment,
) -> Bool {
  state.containers.row(number)?.open_handover is some(id)
    and reply == "ERR already_open {id}"
    and state.handovers.row(id) is some(pending)
    and pending.container == number
    and outcome_at(pending, now) is none
}

spec fn is_true_refusal_of_step(reply: Str, pending: Handover, crew: Crew, step: Step) -> Bool {
  match step {
    :scan(_) => reply == "ERR already_scanned"
      and ((crew == pending.sender and pending.sender_scan is not none)
        or (crew == pending.receiver and pending.receiver_scan is not none))
    :confirm if crew != pending.receiver => reply == "ERR not_receiver"
    :confirm => reply == "ERR scans_missing"
      and (pending.sender_scan is none or pending.receiver_scan is none)
    :cancel => false
  }
}

// An overdue handover has ended, even if that hasn't been saved yet.
spec fn outcome_at(current: Handover, now: Moment) -> Outcome? {
  if current.ending is none and not current.is_in_time(now) {
    :expired
  } else {
    current.ending?.outcome
  }
}

spec fn refusal_after(outcome: Outcome) -> Str {
  match outcome {
    :transferred => "ERR ended transferred"
    :seal_mismatch => "ERR ended seal_mismatch"
    :container_mismatch => "ERR ended container_mismatch"
    :canceled => "ERR ended canceled"
    :declined => "ERR ended declined"
    :expired => "ERR ended expired"
    :seal_changed => "ERR ended seal_changed"
  }
}

// A crew first hears "transferred" only if the container has just passed to it from the sender.
pub spec fn transferred_is_true(
  reply: Str,
  before: State,
  after: State,
  crew: Crew,
  command: Command,
) -> Bool {
  if reply == "OK transferred" {
    command is :step(named, :confirm)
      and before.handovers.row(named) is some(pending)
      and before.containers.row(pending.container)?.holder == pending.sender
      and after.containers.row(pending.container)?.holder == crew
      and crew != pending.sender
  }
}

// Nobody becomes answerable for a container without being told.
pub spec fn new_holder_is_told(reply: Str, before: State, after: State, command: Command) -> Bool {
  every number: ContainerNumber {
    if after.containers.row(number)?.holder != before.containers.row(number)?.holder {
      if command is :register(_) { reply == "OK" } else { reply == "OK transferred" }
    }
  }
}

// No crew is led to think that the scans agree when they don't.
pub spec fn agreement_is_true(reply: Str, after: State, command: Command) -> Bool {
  if reply == "OK awaiting_confirmation" {
    command is :step(named, :scan(scan))
      and after.handovers.row(named) is some(pending)
      and scan.container == pending.container
      and pending.sender_scan == scan
      and pending.receiver_scan == scan
  }
}
