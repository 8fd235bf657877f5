// Makes a write safe to send again. Its reply is saved in the same change as its effects, and is
// kept for good, since nothing limits how long a scanner can be out of reach.
import ./commands { Policy }
import ./names { Crew, RequestId }
import ./protocol { Command }
import ./state { Receipt, State }

// Returns none if the crew hasn't used this ID.
pub fn reply_to_repeat(state: State, crew: Crew, id: RequestId, command: Command) -> Text? {
  receipt = try state.receipts.get((crew, id))
  if receipt.command == command { receipt.reply } else { "ERR id_reused" }
}

// Runs the command unless it's a repeat, and returns the reply.
pub fn run_once(
  edit state: State,
  policy: Policy,
  crew: Crew,
  id: RequestId,
  command: Command,
  now: Moment,
) -> Text {
  if reply_to_repeat(state, crew, id, command) is some(reply) { return reply }

  // A refusal gets a receipt too, or a late repeat could succeed once things have changed.
  reply = commands.run(edit state, policy, crew, command, now) catch refusal { refusal.reply() }
  state.receipts.insert((crew, id), Receipt { command, reply })
  reply
}
