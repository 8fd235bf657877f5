// The requests that write. Nothing here waits, and a refused command changes nothing.
import ./names { ContainerNumber, Crew }
import ./protocol { Command }
import ./refusal { Refusal }
import ./state { Container, State }

// Returns the reply.
pub fn run(edit state: State, crew: Crew, command: Command) -> Text {
  match command {
    :register(container) => {
      register(edit state, crew, container)
      "OK"
    }
  }
}

fn register(edit state: State, crew: Crew, number: ContainerNumber) {
  if state.containers.has(number) { fail Refusal.already_registered }
  state.containers.insert(number, Container { holder: crew })
}
