// Nothing happens twice. This is rule 5 in NOTES.md, and the part of rule 8 about a used ID.
import server/saved_state
import ../names { Crew, RequestId }
import ../protocol { Command }
import ../state { State }

// ## Checked at every change to the store, and proved

pub fn guard_receipts(before: State, after: State, edit tx: saved_state.Tx) {
  holds = after.receipts.all_old_rows(before.receipts, _ => false)
  tx.guard_rule("a receipt is never changed or removed", holds)
  if not tx.skips_proof {
    proved require holds
  }
}

// ## Claimed of every write

// A used ID changes nothing. A repeat gets the reply on its receipt, and any other request is
// refused, so that it can't be taken to have been done. A new ID gets a receipt with its reply.
pub spec fn id_is_used_once(
  reply: Str,
  before: State,
  after: State,
  crew: Crew,
  id: RequestId,
  command: Command,
) -> Bool {
  if before.receipts.row((crew, id)) is some(receipt) {
    identical(after, before)
      and (if receipt.command == command { reply == receipt.reply })
      and (if receipt.command != command { reply == "ERR id_reused" })
  } else {
    after.receipts.row((crew, id)) is some(saved)
      and saved.command == command
      and saved.reply == reply
  }
}
