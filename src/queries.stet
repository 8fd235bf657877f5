// The requests that only read. Any crew that has signed in may make them.
import ./protocol { Query }
import ./refusal { Refusal }
import ./state { State }

pub fn answer(state: State, query: Query) -> Text {
  match query {
    :holder(number) => {
      container = state.containers.get(number) else return Refusal.unknown_container.reply()
      "OK {container.holder} {container.open_handover.map(id => "{id}") else "-"}"
    }
  }
}
