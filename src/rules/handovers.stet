// How a handover opens, changes and ends. These are rules 4, 6 and 16 in NOTES.md, and the rule on
// deadlines. Rule 3, on seals that differ, is claimed of the Handover type itself.
import server/saved_state
import ../handover { Handover, Outcome, Scan, Step }
import ../names { Crew, HandoverId }
import ../protocol { Command }
import ../state { State }

// ## Checked at every change to the store, and proved

pub fn guard_openings(before: State, after: State, edit tx: saved_state.Tx) {
  holds = after.handovers.all_changes(before.handovers, (id, was, current) => {
    if was is none and current is some(opened) {
      was_opened_by_holder(after, id, opened)
    } else {
      true
    }
  })

  tx.guard_rule("only the holder opens a handover", holds)
  if not tx.skips_proof {
    proved require holds
  }
}

fn was_opened_by_holder(after: State, id: HandoverId, opened: Handover) -> Bool {
  container = after.containers.get(opened.container) else return false
  container.holder == opened.sender and container.open_handover == id
}

pub fn guard_endings(before: State, after: State, edit tx: saved_state.Tx) {
  holds = after.handovers.all_old_rows(before.handovers, was => was.ending is none)
  tx.guard_rule("a handover that has ended is never changed or removed", holds)
  if not tx.skips_proof {
    proved require holds
  }
}

pub fn guard_end_times(before: State, after: State, edit tx: saved_state.Tx) {
  holds = after.handovers.all_changes(before.handovers, (_, _, current) => {
    if current is some(row) and row.ending is some(ending) {
      ending.at >= row.opened_at
    } else {
      true
    }
  })

  tx.guard_rule("a handover doesn't end before it opened", holds)
  if not tx.skips_proof {
    proved require if before.is_valid() { holds }
  }
}

// ## Claimed of every write

// Nobody opens a handover in another crew's name.
pub spec fn are_opened_by_their_sender(
  before: State,
  after: State,
  crew: Crew,
  command: Command,
) -> Bool {
  every number: HandoverId {
    if before.handovers.row(number) is none and after.handovers.row(number) is some(opened) {
      opened.sender == crew
        and command == :open(opened.container, opened.receiver)
        and opened.sender_scan is none
        and opened.receiver_scan is none
    }
  }
}

// A handover keeps its terms, and a side's scan comes only from that side's own request.
pub spec fn keep_their_terms_and_scans(
  before: State,
  after: State,
  crew: Crew,
  command: Command,
) -> Bool {
  every number: HandoverId {
    if before.handovers.row(number) is some(was) {
      after.handovers.row(number) is some(current)
        and current.has_terms_of(was)
        and (current.sender_scan == was.sender_scan
          or (crew == was.sender and is_scan(command, number, current.sender_scan)))
        and (current.receiver_scan == was.receiver_scan
          or (crew == was.receiver and is_scan(command, number, current.receiver_scan)))
    }
  }
}

spec fn is_scan(command: Command, number: HandoverId, recorded: Scan?) -> Bool {
  command is :step(target, :scan(scan)) and target == number and recorded == scan
}

// A handover changes only by a request that names it and is from one of its sides, or by expiring.
pub spec fn change_only_by_a_side_or_expiry(
  before: State,
  after: State,
  crew: Crew,
  command: Command,
  now: Moment,
) -> Bool {
  every number: HandoverId {
    if before.handovers.row(number) is some(was)
        and after.handovers.row(number) is some(current)
        and current != was {
      if not was.is_in_time(now) {
        current.has_expired_from(was)
      } else {
        (crew == was.sender or crew == was.receiver)
          and command is :step(named, _)
          and named == number
      }
    }
  }
}

// A handover that ends in time is recorded with the true cause and time, so no crew is blamed for
// an ending that it had no part in.
pub spec fn end_with_the_true_cause(
  before: State,
  after: State,
  crew: Crew,
  command: Command,
  now: Moment,
) -> Bool {
  every number: HandoverId {
    if before.handovers.row(number) is some(was)
        and was.ending is none
        and was.is_in_time(now)
        and after.handovers.row(number)?.ending is some(ending) {
      ending.at == now and command is :step(_, step) and can_cause(was, crew, step, ending.outcome)
    }
  }
}

spec fn can_cause(pending: Handover, crew: Crew, step: Step, outcome: Outcome) -> Bool {
  match outcome {
    :transferred => step is :confirm and crew == pending.receiver
    :seal_mismatch | :container_mismatch | :seal_changed => step is :scan(_)
    :canceled => step is :cancel and crew == pending.sender
    :declined => step is :cancel and crew == pending.receiver
    :expired => false
  }
}

// A new write that finds an open handover out of time expires it, even if the write is refused.
pub spec fn expire_when_found_overdue(
  before: State,
  after: State,
  command: Command,
  now: Moment,
) -> Bool {
  if handover_of(before, command) is some(number)
      and before.handovers.row(number) is some(was)
      and was.ending is none
      and not was.is_in_time(now) {
    after.handovers.row(number) is some(current) and current.has_expired_from(was)
  }
}

// The handover that a command names, or that would stand in its way.
spec fn handover_of(state: State, command: Command) -> HandoverId? {
  match command {
    :step(id, _) => id
    :open(number, _) | :reseal(number, _, _) => state.containers.row(number)?.open_handover
    :register(_) => none
  }
}

// A refused request opens nothing and records nothing, though it may save an expiry.
pub spec fn are_unchanged_unless_overdue(before: State, after: State, now: Moment) -> Bool {
  every number: HandoverId {
    after.handovers.row(number) == before.handovers.row(number)
      or (before.handovers.row(number) is some(was) and not was.is_in_time(now))
  }
}
