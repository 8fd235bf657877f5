// Runs a scanner's write just once. Its reply is saved in a receipt, in the same change as its
// effects, and is kept for good, since nothing limits how long a scanner can be out of reach.
import ./commands { Policy }
import ./handover { Handover, Outcome, Scan, Step }
import ./names { ContainerNumber, Crew, HandoverId, RequestId }
import ./protocol { Command }
import ./rules/replies
import ./seals { SealEntry }
import ./state { Receipt, State }

// Returns none if the crew hasn't used this ID.
pub fn reply_to_repeat(state: State, crew: Crew, id: RequestId, command: Command) -> Text? {
  claim (result is none) == (state.receipts.row((crew, id)) is none)
  claim if state.receipts.row((crew, id)) is some(saved) {
    if saved.command == command { result == saved.reply } else { result == "ERR id_reused" }
  }

  receipt = try state.receipts.get((crew, id))
  if receipt.command == command { receipt.reply } else { "ERR id_reused" }
}

// Runs the command unless it's a repeat, and returns the reply.
pub fn run_once(
  edit state: State,
  policy: Policy,
  crew: Crew,
  id: RequestId,
  command: Command,
  now: Moment,
) -> Text {
  // A used ID changes nothing. A repeat gets the reply on its receipt, and any other request is
  // refused, so that it can't be taken to have been done.
  claim if (old state).receipts.row((crew, id)) is some(receipt) {
    identical(state, old state)
      and (if receipt.command == command { result == receipt.reply })
      and (if receipt.command != command { result == "ERR id_reused" })
  } else {
    state.receipts.row((crew, id)) is some(saved)
      and saved.command == command
      and saved.reply == result
  }

  // Nobody is made answerable for a container except by their own request, which has to name that
  // container or its open handover.
  claim if (old state).is_valid() {
    every number: ContainerNumber {
      if state.containers.row(number)?.holder != (old state).containers.row(number)?.holder {
        state.containers.row(number)?.holder == crew
          and asks_for_custody(old state, crew, command, number)
      }
    }
  }

  // Nobody opens a handover in another crew's name.
  claim every number: HandoverId {
    if (old state).handovers.row(number) is none and state.handovers.row(number) is some(opened) {
      opened.sender == crew
        and command == :open(opened.container, opened.receiver)
        and opened.sender_scan is none
        and opened.receiver_scan is none
    }
  }

  // A handover keeps its terms, and a side's scan comes only from that side's own request.
  claim every number: HandoverId {
    if (old state).handovers.row(number) is some(was) {
      state.handovers.row(number) is some(current)
        and current.has_terms_of(was)
        and (current.sender_scan == was.sender_scan
          or (crew == was.sender and is_scan(command, number, current.sender_scan)))
        and (current.receiver_scan == was.receiver_scan
          or (crew == was.receiver and is_scan(command, number, current.receiver_scan)))
    }
  }

  // A handover changes only by a request that names it and is from one of its sides, or by
  // expiring.
  claim every number: HandoverId {
    if (old state).handovers.row(number) is some(was)
        and state.handovers.row(number) is some(current)
        and current != was {
      if not was.is_in_time(now) {
        current.has_expired_from(was)
      } else {
        (crew == was.sender or crew == was.receiver)
          and command is :step(named, _)
          and named == number
      }
    }
  }

  // A handover that ends in time is recorded with the true cause and time, so no crew is blamed for
  // an ending that it had no part in.
  claim every number: HandoverId {
    if (old state).handovers.row(number) is some(was)
        and was.ending is none
        and was.is_in_time(now)
        and state.handovers.row(number)?.ending is some(ending) {
      ending.at == now and command is :step(_, step) and can_cause(was, crew, step, ending.outcome)
    }
  }

  // A transfer that's on record has moved custody.
  claim every number: HandoverId {
    if state.handovers.row(number) is some(ended)
        and ended.ending?.outcome == :transferred
        and (old state).handovers.row(number) != ended {
      state.containers.row(ended.container)?.holder == ended.receiver
    }
  }

  // No crew takes a container under any seal but the one on record, and it has one afterward.
  claim if (old state).is_valid() {
    every number: HandoverId {
      if state.handovers.row(number) is some(ended)
          and ended.ending?.outcome == :transferred
          and (old state).handovers.row(number) != ended {
        state.newest_entry(ended.container) is some(entry)
          and ended.receiver_scan?.seal == entry.seal
          and (if (old state).newest_entry(ended.container) is some(was) { was == entry })
      }
    }
  }

  // No crew is blamed for a changed seal unless both sides scanned one that isn't on record.
  claim every number: HandoverId {
    if state.handovers.row(number) is some(ended)
        and ended.ending?.outcome == :seal_changed
        and (old state).handovers.row(number) != ended {
      ended.sender_scan is some(scan)
        and ended.receiver_scan == scan
        and scan.container == ended.container
        and (old state).newest_entry(ended.container) is some(entry)
        and entry.seal != scan.seal
    }
  }

  // A new entry is the next in its log, and says truly who put that seal on record, when and why.
  claim if (old state).is_valid() {
    every number: ContainerNumber {
      every n: Int {
        if (old state).seals.row((number, n)) is none
            and state.seals.row((number, n)) is some(entry) {
          (old state).containers.row(number) is some(was)
            and n == was.seal_count + 1
            and entry.crew == was.holder
            and entry.at == now
            and not result.starts_with("ERR ")
            and can_add(old state, crew, command, number, entry)
        }
      }
    }
  }

  spec is_new = (old state).receipts.row((crew, id)) is none

  // A new write that finds an open handover out of time expires it, even if the write is refused.
  claim if is_new
      and handover_of(old state, command) is some(number)
      and (old state).handovers.row(number) is some(was)
      and was.ending is none
      and not was.is_in_time(now) {
    state.handovers.row(number) is some(current) and current.has_expired_from(was)
  }

  // A first reply that isn't a refusal says what was done, and that's on record.
  claim if is_new and not result.starts_with("ERR ") {
    replies.is_true_ok(result, old state, state, policy, crew, command, now)
  }

  // A first refusal gives a reason that's true, so a fair request is never refused.
  claim if is_new and (old state).is_valid() and result.starts_with("ERR ") {
    replies.is_true_refusal(result, old state, policy, crew, command, now)
  }

  // A refused request opens nothing and records nothing, though it may save an expiry.
  claim if result.starts_with("ERR ") {
    every number: HandoverId {
      state.handovers.row(number) == (old state).handovers.row(number)
        or ((old state).handovers.row(number) is some(was) and not was.is_in_time(now))
    }
  }

  // A crew first hears "transferred" only if the container has just passed to it from the sender.
  claim if is_new and (old state).is_valid() and result == "OK transferred" {
    command is :step(named, :confirm)
      and (old state).handovers.row(named) is some(pending)
      and (old state).containers.row(pending.container)?.holder == pending.sender
      and state.containers.row(pending.container)?.holder == crew
      and crew != pending.sender
  }

  // Nobody becomes answerable for a container without being told.
  claim if (old state).is_valid() {
    every number: ContainerNumber {
      if state.containers.row(number)?.holder != (old state).containers.row(number)?.holder {
        if command is :register(_) { result == "OK" } else { result == "OK transferred" }
      }
    }
  }

  // No crew is led to think that the scans agree when they don't.
  claim if is_new and result == "OK awaiting_confirmation" {
    command is :step(named, :scan(scan))
      and state.handovers.row(named) is some(pending)
      and scan.container == pending.container
      and pending.sender_scan == scan
      and pending.receiver_scan == scan
  }

  if reply_to_repeat(state, crew, id, command) is some(reply) { return reply }

  // A refusal gets a receipt too, or a late repeat could succeed once things have changed.
  reply = commands.run(edit state, policy, crew, command, now) catch refusal { refusal.reply() }

  // The proof is steadier if it takes one kind of command at a time.
  spec is_true = if (old state).is_valid() and reply.starts_with("ERR ") {
    replies.is_true_refusal(reply, old state, policy, crew, command, now)
  }

  prove if command is :register(_) { is_true }
  prove if command is :open(number, _)
      and (old state).containers.row(number)?.open_handover is none {
    is_true
  }

  prove if command is :open(_, _) { is_true }  // `already_open` needs the state to be valid.
  prove if command is :step(_, _) { is_true }
  prove if command is :reseal(_, _, _) { is_true }

  state.receipts.insert((crew, id), Receipt { command, reply })
  reply
}

// The handover that a command names, or that would stand in its way.
spec fn handover_of(state: State, command: Command) -> HandoverId? {
  match command {
    :step(id, _) => id
    :open(number, _) | :reseal(number, _, _) => state.containers.row(number)?.open_handover
    :register(_) => none
  }
}

// Whether the command registers this container while it has no holder, or confirms the handover
// that its holder has opened to this crew.
spec fn asks_for_custody(
  state: State,
  crew: Crew,
  command: Command,
  number: ContainerNumber,
) -> Bool {
  match command {
    :register(named) => named == number and state.containers.row(number) is none
    :step(named, :confirm) => state.containers.row(number) is some(container)
      and container.open_handover == named
      and state.handovers.row(named) is some(pending)
      and pending.container == number
      and pending.sender == container.holder
      and pending.receiver == crew
    else => false
  }
}

spec fn can_cause(pending: Handover, crew: Crew, step: Step, outcome: Outcome) -> Bool {
  match outcome {
    :transferred => step is :confirm and crew == pending.receiver
    :seal_mismatch | :container_mismatch | :seal_changed => step is :scan(_)
    :canceled => step is :cancel and crew == pending.sender
    :declined => step is :cancel and crew == pending.receiver
    :expired => false
  }
}

// Whether the command confirms a transfer under the container's first seal, or is that crew's own
// RESEAL with a new one, at a time when any handover is over.
spec fn can_add(
  state: State,
  crew: Crew,
  command: Command,
  number: ContainerNumber,
  entry: SealEntry,
) -> Bool {
  open_handover = state.containers.row(number)?.open_handover
  match entry.reason {
    :transfer => state.newest_entry(number) is none
      and open_handover is some(id)
      and command == :step(id, :confirm)
      and entry.handover == id
      and state.handovers.row(id)?.sender_scan?.seal == entry.seal
    :reseal(reason) => command == :reseal(number, entry.seal, reason)
      and crew == entry.crew
      and state.newest_entry(number)?.seal != entry.seal
      and (if open_handover is some(id) {
        state.handovers.row(id) is some(pending) and not pending.is_in_time(entry.at)
      })
  }
}

spec fn is_scan(command: Command, number: HandoverId, recorded: Scan?) -> Bool {
  command is :step(target, :scan(scan)) and target == number and recorded == scan
}
