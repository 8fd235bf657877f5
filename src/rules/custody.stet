// Who holds a container. These are rules 1 and 2 in NOTES.md. What a transfer says about the scans
// is claimed of the Handover type itself.
import ../names { ContainerNumber, Crew, HandoverId }
import ../protocol { Command }
import ../state { State }

// ## Claimed of every write

// Nobody is made answerable for a container except by their own request, which has to name that
// container or its open handover.
pub spec fn moves_only_by_request(
  before: State,
  after: State,
  crew: Crew,
  command: Command,
) -> Bool {
  every number: ContainerNumber {
    if after.containers.row(number)?.holder != before.containers.row(number)?.holder {
      after.containers.row(number)?.holder == crew
        and asks_for_custody(before, crew, command, number)
    }
  }
}

// Whether the command registers this container while it has no holder, or confirms the handover
// that its holder has opened to this crew.
spec fn asks_for_custody(
  state: State,
  crew: Crew,
  command: Command,
  number: ContainerNumber,
) -> Bool {
  match command {
    :register(named) => named == number and state.containers.row(number) is none
    :step(named, :confirm) => state.containers.row(number) is some(container)
      and container.open_handover == named
      and state.handovers.row(named) is some(pending)
      and pending.container == number
      and pending.sender == container.holder
      and pending.receiver == crew
    else => false
  }
}

// A transfer that's on record has moved custody.
pub spec fn moves_with_every_transfer(before: State, after: State) -> Bool {
  every number: HandoverId {
    if after.handovers.row(number) is some(ended)
        and ended.ending?.outcome == :transferred
        and before.handovers.row(number) != ended {
      after.containers.row(ended.container)?.holder == ended.receiver
    }
  }
}
