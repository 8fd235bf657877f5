// Who holds a container. These are rules 1 and 2 in NOTES.md. What a transfer says about the scans
// is claimed of the Handover type itself.
import server/saved_state
import ../names { ContainerNumber, Crew, HandoverId }
import ../protocol { Command }
import ../state { Container, State }

// ## Checked at every change to the store, and proved

pub fn guard_holders(before: State, after: State, edit tx: saved_state.Tx) {
  holds = after.containers.all_changes(before.containers, (number, was, current) => {
    match (was, current) {
      (_, none) => false
      (none, some(_)) => true
      (some(from), some(to)) =>
        from.holder == to.holder or was_handed_over(before, after, number, from, to.holder)
    }
  })

  tx.guard_rule("a container keeps its holder until a handover transfers it", holds)
  if not tx.skips_proof {
    proved require if before.is_valid() { holds }
  }
}

// Whether the container's open handover ended in this change, as a transfer to `receiver`.
fn was_handed_over(
  before: State,
  after: State,
  number: ContainerNumber,
  from: Container,
  receiver: Crew,
) -> Bool {
  id = from.open_handover else return false
  was = before.handovers.get(id) else return false
  current = after.handovers.get(id) else return false
  was.ending is none
    and current.ending?.outcome == :transferred
    and current.container == number
    and current.sender == from.holder
    and current.receiver == receiver
}

// ## Claimed of every write

// Nobody is made answerable for a container except by their own request, which has to name that
// container or its open handover.
pub spec fn moves_only_by_request(
  before: State,
  after: State,
  crew: Crew,
  command: Command,
) -> Bool {
  every number: ContainerNumber {
    if after.containers.row(number)?.holder != before.containers.row(number)?.holder {
      after.containers.row(number)?.holder == crew
        and asks_for_custody(before, crew, command, number)
    }
  }
}

// Whether the command registers this container while it has no holder, or confirms the handover
// that its holder has opened to this crew.
spec fn asks_for_custody(
  state: State,
  crew: Crew,
  command: Command,
  number: ContainerNumber,
) -> Bool {
  match command {
    :register(named) => named == number and state.containers.row(number) is none
    :step(named, :confirm) => state.containers.row(number) is some(container)
      and container.open_handover == named
      and state.handovers.row(named) is some(pending)
      and pending.container == number
      and pending.sender == container.holder
      and pending.receiver == crew
    else => false
  }
}

// A transfer that's on record has moved custody.
pub spec fn moves_with_every_transfer(before: State, after: State) -> Bool {
  every number: HandoverId {
    if after.handovers.row(number) is some(ended)
        and ended.ending?.outcome == :transferred
        and before.handovers.row(number) != ended {
      after.containers.row(ended.container)?.holder == ended.receiver
    }
  }
}
