// Proves that no reply gives away a seal while its handover is open, so that one side can't copy
// the other's scan. This is rule 9 in NOTES.md. Nothing calls this code.
//
// A proof can't compare two walks of a table on disk, so the reads with pages are covered in parts:
// - HISTORY and TRACE are made of records, and `records_hide_scans` covers each record.
// - `queries.handovers_with_seal` claims that no TRACE goes by another crew's scan.
// - SEALS shows a log of seals, and `after_scan` claims that the logs are untouched.
import ../commands { Policy }
import ../handover { Handover, Scan }
import ../names { ContainerNumber, Crew, HandoverId, RequestId, SealNumber }
import ../protocol { Command, Query }
import ../queries
import ../writes
import ../state { State }

// Everything about a SCAN but its seal.
pub data Scanning {
  crew: Crew,
  id: RequestId,
  handover: HandoverId,
  container: ContainerNumber,
  at: Moment,
}

// Returns the state after that request, or none if the handover isn't open then.
fn after_scan(state: State, policy: Policy, scanning: Scanning, seal: SealNumber) -> State? {
  // A scan that leaves its handover open changes no container, log of seals or other handover.
  claim if result is some(scanned) {
    identical(scanned.containers, state.containers)
      and identical(scanned.seals, state.seals)
      and scanned.handovers.differs_only_at(state.handovers, scanning.handover)
  }

  // Whether it's recorded doesn't depend on its seal.
  spec is_new = state.receipts.row((scanning.crew, scanning.id)) is none
  claim if result is some(scanned) {
    state.handovers.row(scanning.handover) is some(was)
      and scanned.handovers.row(scanning.handover) is some(current)
      and current.ending is none
      and current.has_terms_of(was)
      and (current.sender_scan is not none)
        == (was.sender_scan is not none or (is_new and scanning.crew == was.sender))
      and (current.receiver_scan is not none)
        == (was.receiver_scan is not none or (is_new and scanning.crew == was.receiver))
  }

  Scanning { crew, id, handover: number, container, at } = scanning
  command = Command.step(number, :scan(Scan { container, seal }))
  var after = copy state
  _ = writes.run_once(edit after, policy, crew, id, command, at)
  found = try after.handovers.get(number)
  if found.ending is none { after } else { none }
}

// Whichever seal was scanned, every HOLDER and STATUS gets the same reply.
pub fn holder_and_status_hide_seal(
  state: State,
  policy: Policy,
  scanning: Scanning,
  seal: SealNumber,
  other_seal: SealNumber,
  crew: Crew,
  container: ContainerNumber,
  number: HandoverId,
) -> Bool fails nothing {
  claim result

  one = after_scan(state, policy, scanning, seal) else return true
  other = after_scan(state, policy, scanning, other_seal) else return true
  holder = Query.holder(container)
  status = Query.status(number)
  queries.answer(one, crew, holder) == queries.answer(other, crew, holder)
    and queries.answer(one, crew, status) == queries.answer(other, crew, status)
}

// An open handover's record shows which sides have scanned, and nothing of what they scanned.
pub proof fn records_hide_scans(id: HandoverId, one: Handover, other: Handover) {
  require differ_only_in_open_scans(one, other)

  claim queries.describe(id, one) == queries.describe(id, other)
}

// Whichever seals are on record, a write gets the same reply, unless it's a scan that doesn't match
// one of them. That ends the handover, so there's no second guess.
pub fn writes_hide_seal(
  state: State,
  policy: Policy,
  number: HandoverId,
  other: Handover,
  crew: Crew,
  id: RequestId,
  command: Command,
  now: Moment,
) -> ProofOnly<Bool> fails nothing {
  claim result

  one = state.handovers.get(number) else return proof_only(true)
  reply = reply_with(state, number, one, policy, crew, id, command, now)
  other_reply = reply_with(state, number, other, policy, crew, id, command, now)
  spec is_hidden = if differ_only_in_open_scans(one, other) {
    reply == other_reply or reply == "OK seal_mismatch" or other_reply == "OK seal_mismatch"
  }

  // The proof is too long unless it takes one kind of command at a time.
  prove if command is :register(_) { is_hidden }

  // An OPEN needs a long search unless it's split further. Only the holder's gets far.
  prove if command is :open(container, _) and state.containers.row(container)?.holder != crew {
    is_hidden
  }

  // It may never read this handover.
  prove if command is :open(container, _)
      and state.containers.row(container)?.open_handover != number {
    is_hidden
  }

  // It doesn't expire one that's in time.
  prove if command is :open(_, _) and one.is_in_time(now) { is_hidden }

  // Expiring one frees its container, whichever seals were scanned.
  prove if command is :open(container, _) and container == one.container { is_hidden }
  prove if command is :open(_, _) { is_hidden }

  // A step in another handover never reads this one.
  prove if command is :step(named, _) and named != number { is_hidden }

  proof_only(is_hidden)
}

// Returns the reply that the write would get if handover `number` were `row`.
fn reply_with(
  state: State,
  number: HandoverId,
  row: Handover,
  policy: Policy,
  crew: Crew,
  id: RequestId,
  command: Command,
  now: Moment,
) -> Text {
  var supposed = copy state

  // allow(lost-edit): only the reply matters
  supposed.handovers.put(number, row)
  writes.run_once(edit supposed, policy, crew, id, command, now).text
}

spec fn differ_only_in_open_scans(one: Handover, other: Handover) -> Bool {
  one.ending is none
    and other.ending is none
    and one.has_terms_of(other)
    and (one.sender_scan is none) == (other.sender_scan is none)
    and (one.receiver_scan is none) == (other.receiver_scan is none)
}
