// Runs a scanner's write just once. Its reply is saved in a receipt, in the same change as its
// effects, and is kept for good, since nothing limits how long a scanner can be out of reach.
import ./commands { Policy }
import ./names { Crew, RequestId }
import ./protocol { Command }
import ./rules/custody
import ./rules/handovers
import ./rules/repeats
import ./rules/replies
import ./rules/sealing
import ./state { Receipt, State }

// `is_first` is true if the write's ID was new, so that it has just been given a receipt.
pub data Reply { text: Text, is_first: Bool }

// Returns none if the crew hasn't used this ID.
pub fn reply_to_repeat(state: State, crew: Crew, id: RequestId, command: Command) -> Text? {
  claim (result is none) == (state.receipts.row((crew, id)) is none)
  claim if state.receipts.row((crew, id)) is some(saved) {
    if saved.command == command { result == saved.reply } else { result == "ERR id_reused" }
  }

  receipt = try state.receipts.get((crew, id))
  if receipt.command == command { receipt.reply } else { "ERR id_reused" }
}

// Runs the command unless it's a repeat, and returns the reply. Every write comes through here, so
// this is where the rules are claimed. Each is spelled out in rules/, in the file for its subject.
pub fn run_once(
  edit state: State,
  policy: Policy,
  crew: Crew,
  id: RequestId,
  command: Command,
  now: Moment,
) -> Reply {
  spec was_valid = (old state).is_valid()
  spec is_new = (old state).receipts.row((crew, id)) is none
  spec is_refused = result.text.starts_with("ERR ")

  // Repeats
  claim result.is_first == is_new
  claim repeats.id_is_used_once(result.text, old state, state, crew, id, command)

  // Custody
  claim custody.moves_with_every_transfer(old state, state)
  claim if was_valid {
    custody.moves_only_by_request(old state, state, crew, command)
  }

  // Handovers
  claim handovers.are_opened_by_their_sender(old state, state, crew, command)
  claim handovers.keep_their_terms_and_scans(old state, state, crew, command)
  claim handovers.change_only_by_a_side_or_expiry(old state, state, crew, command, now)
  claim handovers.end_with_the_true_cause(old state, state, crew, command, now)
  claim if is_new {
    handovers.expire_when_found_overdue(old state, state, command, now)
  }

  claim if is_refused {
    handovers.are_unchanged_unless_overdue(old state, state, now)
  }

  // The seal on record
  claim if was_valid { sealing.transfers_have_the_seal_on_record(old state, state) }
  claim sealing.seal_changed_is_true(old state, state)
  claim if was_valid {
    sealing.new_entries_are_true(result.text, old state, state, crew, command, now)
  }

  // Replies
  claim if is_new and not is_refused {
    replies.is_true_ok(result.text, old state, state, policy, crew, command, now)
  }

  claim if is_new and was_valid and is_refused {
    replies.is_true_refusal(result.text, old state, policy, crew, command, now)
  }

  claim if is_new and was_valid {
    replies.transferred_is_true(result.text, old state, state, crew, command)
  }

  claim if was_valid {
    replies.new_holder_is_told(result.text, old state, state, command)
  }

  claim if is_new { replies.agreement_is_true(result.text, state, command) }

  if reply_to_repeat(state, crew, id, command) is some(reply) {
    return Reply { text: reply, is_first: false }
  }

  // A refusal gets a receipt too, or a late repeat could succeed once things have changed.
  reply = commands.run(edit state, policy, crew, command, now) catch refusal { refusal.reply() }

  // The proof is steadier if it takes one kind of command at a time.
  spec is_true = if was_valid and reply.starts_with("ERR ") {
    replies.is_true_refusal(reply, old state, policy, crew, command, now)
  }

  prove if command is :register(_) { is_true }
  prove if command is :open(number, _)
      and (old state).containers.row(number)?.open_handover is none {
    is_true
  }

  prove if command is :open(_, _) { is_true }  // `already_open` needs the state to be valid.
  prove if command is :step(_, _) { is_true }
  prove if command is :reseal(_, _, _) { is_true }

  state.receipts.insert((crew, id), Receipt { command, reply })
  Reply { text: reply, is_first: true }
}
