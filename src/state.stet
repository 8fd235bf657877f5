// The stored data. Its tables only grow, so they're kept on disk.
import server/saved_state
import server/store
import ./handover { Handover }
import ./names { ContainerNumber, Crew, HandoverId, RequestId }
import ./protocol { Command }

pub data Container { holder: Crew, open_handover: HandoverId? = none }

pub data HandoverIndexes { container: store.Index<ContainerNumber>, deadline: store.Due }

pub HandoverIndexes is store.Indexes<HandoverId, Handover> {
  fn add_keys(edit self, _id: HandoverId, row: Handover) {
    @container.add(row.container)
    if row.is_open() { @deadline.add(row.deadline) }
  }
}

// What a write asked for, and the reply that it got, word for word.
pub data Receipt { command: Command, reply: Text }

pub type State {
  pub containers: store.Table<ContainerNumber, Container, store.OnDisk> = store.Table(),
  pub handovers: store.Table<HandoverId, Handover, store.OnDisk, HandoverIndexes> = store.Table(),
  pub handover_count: Size = 0,
  pub receipts: store.Table<(Crew, RequestId), Receipt, store.OnDisk> = store.Table(),
}

pub State is store.Tables

pub const database = saved_state.Database<State>.new()

pub State is saved_state.Stored {
  fn rules(_before: State, _after: State, edit _tx: saved_state.Tx) {}
}
