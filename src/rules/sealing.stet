// The seal on record, and the log of seals. These are rules 10, 11 and 12 in NOTES.md.
import server/saved_state
import ../names { ContainerNumber, Crew, HandoverId }
import ../protocol { Command }
import ../seals { SealEntry }
import ../state { Container, State }

// ## Checked at every change to the store, and proved

pub fn guard_transfers(before: State, after: State, edit tx: saved_state.Tx) {
  holds = after.containers.all_changes(before.containers, (number, was, current) => {
    if was is some(from) and current is some(to) and from.holder != to.holder {
      was_scanned_as_recorded(before, after, number, from)
    } else {
      true
    }
  })

  tx.guard_rule("a container changes hands only under its seal on record", holds)
  if not tx.skips_proof {
    proved require if before.is_valid() { holds }
  }
}

// Whether both sides of the container's open handover scanned its seal on record, if it had one.
fn was_scanned_as_recorded(
  before: State,
  after: State,
  number: ContainerNumber,
  from: Container,
) -> Bool {
  seal = before.seal_on_record(number) else return true
  id = from.open_handover else return false
  current = after.handovers.get(id) else return false
  current.sender_scan?.seal == seal and current.receiver_scan?.seal == seal
}

pub fn guard_new_entries(before: State, after: State, edit tx: saved_state.Tx) {
  holds = after.containers.all_changes(before.containers, (number, was, current) => {
    if was is some(from) and current is some(to) and from.seal_count != to.seal_count {
      was_sealed_by_holder(after, number, from, to)
    } else {
      true
    }
  })

  tx.guard_rule("only the holder changes the seal on record, between handovers", holds)
  if not tx.skips_proof {
    proved require if before.is_valid() { holds }
  }
}

// Whether the log gained one entry in the holder's name: its first, as the container changed hands,
// or a new seal with no handover open.
fn was_sealed_by_holder(
  after: State,
  number: ContainerNumber,
  from: Container,
  to: Container,
) -> Bool {
  entry = after.seals.get((number, to.seal_count)) else return false
  is_timely = match entry.reason {
    :transfer => from.seal_count == 0 and to.holder != from.holder
    :reseal(_) => to.holder == from.holder and to.open_handover is none
  }

  to.seal_count == from.seal_count + 1 and entry.crew == from.holder and is_timely
}

pub fn guard_old_entries(before: State, after: State, edit tx: saved_state.Tx) {
  holds = after.seals.all_old_rows(before.seals, _ => false)
  tx.guard_rule("an entry in a log of seals is never changed or removed", holds)
  if not tx.skips_proof {
    proved require holds
  }
}

// ## Claimed of every write

// No crew takes a container under any seal but the one on record, and it has one afterward.
pub spec fn transfers_have_the_seal_on_record(before: State, after: State) -> Bool {
  every number: HandoverId {
    if after.handovers.row(number) is some(ended)
        and ended.ending?.outcome == :transferred
        and before.handovers.row(number) != ended {
      after.newest_entry(ended.container) is some(entry)
        and ended.receiver_scan?.seal == entry.seal
        and (if before.newest_entry(ended.container) is some(was) { was == entry })
    }
  }
}

// No crew is blamed for a changed seal unless both sides scanned one that isn't on record.
pub spec fn seal_changed_is_true(before: State, after: State) -> Bool {
  every number: HandoverId {
    if after.handovers.row(number) is some(ended)
        and ended.ending?.outcome == :seal_changed
        and before.handovers.row(number) != ended {
      ended.sender_scan is some(scan)
        and ended.receiver_scan == scan
        and scan.container == ended.container
        and before.newest_entry(ended.container) is some(entry)
        and entry.seal != scan.seal
    }
  }
}

// A new entry is the next in its log, and says truly who put that seal on record, when and why.
pub spec fn new_entries_are_true(
  reply: Str,
  before: State,
  after: State,
  crew: Crew,
  command: Command,
  now: Moment,
) -> Bool {
  every number: ContainerNumber {
    every n: Int {
      if before.seals.row((number, n)) is none and after.seals.row((number, n)) is some(entry) {
        before.containers.row(number) is some(was)
          and n == was.seal_count + 1
          and entry.crew == was.holder
          and entry.at == now
          and not reply.starts_with("ERR ")
          and can_add(before, crew, command, number, entry)
      }
    }
  }
}

// Whether the command confirms a transfer under the container's first seal, or is that crew's own
// RESEAL with a new one, at a time when any handover is over.
spec fn can_add(
  state: State,
  crew: Crew,
  command: Command,
  number: ContainerNumber,
  entry: SealEntry,
) -> Bool {
  open_handover = state.containers.row(number)?.open_handover
  match entry.reason {
    :transfer => state.newest_entry(number) is none
      and open_handover is some(id)
      and command == :step(id, :confirm)
      and entry.handover == id
      and state.handovers.row(id)?.sender_scan?.seal == entry.seal
    :reseal(reason) => command == :reseal(number, entry.seal, reason)
      and crew == entry.crew
      and state.newest_entry(number)?.seal != entry.seal
      and (if open_handover is some(id) {
        state.handovers.row(id) is some(pending) and not pending.is_in_time(entry.at)
      })
  }
}
