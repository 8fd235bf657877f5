// The seal on record, and the log of seals. These are rules 10, 11 and 12 in NOTES.md.
import ../names { ContainerNumber, Crew, HandoverId }
import ../protocol { Command }
import ../seals { SealEntry }
import ../state { State }

// ## Claimed of every write

// No crew takes a container under any seal but the one on record, and it has one afterward.
pub spec fn transfers_have_the_seal_on_record(before: State, after: State) -> Bool {
  every number: HandoverId {
    if after.handovers.row(number) is some(ended)
        and ended.ending?.outcome == :transferred
        and before.handovers.row(number) != ended {
      after.newest_entry(ended.container) is some(entry)
        and ended.receiver_scan?.seal == entry.seal
        and (if before.newest_entry(ended.container) is some(was) { was == entry })
    }
  }
}

// No crew is blamed for a changed seal unless both sides scanned one that isn't on record.
pub spec fn seal_changed_is_true(before: State, after: State) -> Bool {
  every number: HandoverId {
    if after.handovers.row(number) is some(ended)
        and ended.ending?.outcome == :seal_changed
        and before.handovers.row(number) != ended {
      ended.sender_scan is some(scan)
        and ended.receiver_scan == scan
        and scan.container == ended.container
        and before.newest_entry(ended.container) is some(entry)
        and entry.seal != scan.seal
    }
  }
}

// A new entry is the next in its log, and says truly who put that seal on record, when and why.
pub spec fn new_entries_are_true(
  reply: Str,
  before: State,
  after: State,
  crew: Crew,
  command: Command,
  now: Moment,
) -> Bool {
  every number: ContainerNumber {
    every n: Int {
      if before.seals.row((number, n)) is none and after.seals.row((number, n)) is some(entry) {
        before.containers.row(number) is some(was)
          and n == was.seal_count + 1
          and entry.crew == was.holder
          and entry.at == now
          and not reply.starts_with("ERR ")
          and can_add(before, crew, command, number, entry)
      }
    }
  }
}

// Whether the command confirms a transfer under the container's first seal, or is that crew's own
// RESEAL with a new one, at a time when any handover is over.
spec fn can_add(
  state: State,
  crew: Crew,
  command: Command,
  number: ContainerNumber,
  entry: SealEntry,
) -> Bool {
  open_handover = state.containers.row(number)?.open_handover
  match entry.reason {
    :transfer => state.newest_entry(number) is none
      and open_handover is some(id)
      and command == :step(id, :confirm)
      and entry.handover == id
      and state.handovers.row(id)?.sender_scan?.seal == entry.seal
    :reseal(reason) => command == :reseal(number, entry.seal, reason)
      and crew == entry.crew
      and state.newest_entry(number)?.seal != entry.seal
      and (if open_handover is some(id) {
        state.handovers.row(id) is some(pending) and not pending.is_in_time(entry.at)
      })
  }
}
