// The stored data, and the rules that every change to it has to follow. Its tables only grow, so
// they're kept on disk.
import server/saved_state
import server/store
import ./handover { Handover }
import ./names { ContainerNumber, Crew, HandoverId, RequestId, SealNumber }
import ./protocol { Command }
import ./rules/custody
import ./rules/handovers
import ./rules/repeats
import ./rules/sealing
import ./seals { SealEntry }

pub data Container {
  holder: Crew,
  open_handover: HandoverId? = none,
  seal_count: Size = 0,  // The entries in its log of seals are numbered from 1 to this.
}

pub data HandoverIndexes {
  container: store.Index<ContainerNumber>,
  deadline: store.Due,
  ended_seal: store.Index<SealNumber>,
  open_seal: store.Index<(Crew, SealNumber)>,  // Only the crew that scanned it may look it up.
}

pub HandoverIndexes is store.Indexes<HandoverId, Handover> {
  fn add_keys(edit self, _id: HandoverId, row: Handover) {
    // An ended handover is filed under just the seals that were scanned for it.
    claim every seal: SealNumber {
      @ended_seal.has(seal)
        == ((old @ended_seal).has(seal)
          or (row.ending is not none
            and (row.sender_scan?.seal == seal or row.receiver_scan?.seal == seal)))
    }

    // An open one is filed under each side's own scan, so what a crew can find doesn't depend on
    // any other's.
    claim every crew: Crew {
      every seal: SealNumber {
        @open_seal.has((crew, seal))
          == ((old @open_seal).has((crew, seal))
            or (row.ending is none
              and ((crew == row.sender and row.sender_scan?.seal == seal)
                or (crew == row.receiver and row.receiver_scan?.seal == seal))))
      }
    }

    @container.add(row.container)
    if row.is_open() {
      @deadline.add(row.deadline)
      if row.sender_scan is some(sent) { @open_seal.add((row.sender, sent.seal)) }
      if row.receiver_scan is some(got) { @open_seal.add((row.receiver, got.seal)) }
    } else {
      if row.sender_scan is some(sent) { @ended_seal.add(sent.seal) }
      if row.receiver_scan is some(got) and got.seal != row.sender_scan?.seal {
        @ended_seal.add(got.seal)
      }
    }
  }
}

// What a write asked for, and the reply that it got, word for word.
pub data Receipt { command: Command, reply: Text }

pub type State {
  pub containers: store.Table<ContainerNumber, Container, store.OnDisk> = store.Table(),
  pub handovers: store.Table<HandoverId, Handover, store.OnDisk, HandoverIndexes> = store.Table(),
  pub handover_count: Size = 0,
  pub receipts: store.Table<(Crew, RequestId), Receipt, store.OnDisk> = store.Table(),
  pub seals: store.Table<(ContainerNumber, Int), SealEntry, store.OnDisk> = store.Table(),
}

pub State is store.Tables

pub fn State.seal_on_record(self, number: ContainerNumber) -> SealNumber? {
  claim result == @newest_entry(number)?.seal

  container = try @containers.get(number)
  @seals.get((number, container.seal_count))?.seal
}

pub const database = saved_state.Database<State>.new()

// The time for a change to the saved data. The store's `tx.now` won't do, since it stands still
// when the clock is set back by up to a minute, and so hides that the clock is before an opening
// time.
pub fn read_clock() -> Moment { Clock.now().round_down(1ms) }

pub State is saved_state.Stored {
  // This runs after every change, and nothing is saved if a rule is broken. Each rule is also
  // proved of every command and job. Only the tests that break one on purpose skip that proof.
  fn rules(before: State, after: State, edit tx: saved_state.Tx) {
    custody.guard_holders(before, after, edit tx)
    handovers.guard_openings(before, after, edit tx)
    handovers.guard_endings(before, after, edit tx)
    handovers.guard_end_times(before, after, edit tx)
    repeats.guard_receipts(before, after, edit tx)
    sealing.guard_transfers(before, after, edit tx)
    sealing.guard_new_entries(before, after, edit tx)
    sealing.guard_old_entries(before, after, edit tx)

    if not tx.skips_proof {
      proved require if before.is_valid() { after.is_valid() }
    }
  }
}

// The tables agree on which handovers are open, and on each container's seal on record.
pub spec fn State.is_valid(self) -> Bool {
  @open_handovers_are_named()
    and @named_handovers_are_open()
    and @logs_are_counted()
    and @agreed_seals_are_on_record()
    and @deadlines_follow_openings()
}

// Every open handover is from its container's holder, and is the one that the container names. So
// no container has two.
spec fn State.open_handovers_are_named(self) -> Bool {
  every id: HandoverId {
    if @handovers.row(id) is some(row) and row.ending is none {
      @containers.row(row.container) is some(container)
        and container.holder == row.sender
        and container.open_handover == id
    }
  }
}

// A container that named any other handover could never be handed over again.
spec fn State.named_handovers_are_open(self) -> Bool {
  every number: ContainerNumber {
    if @containers.row(number)?.open_handover is some(id) {
      @handovers.row(id) is some(row) and row.container == number and row.ending is none
    }
  }
}

// A log has just the entries that its container counts, so the count leads to the newest.
spec fn State.logs_are_counted(self) -> Bool {
  every number: ContainerNumber {
    every n: Int {
      (@seals.row((number, n)) is not none)
        == (@containers.row(number) is some(container) and 1 <= n <= container.seal_count)
    }
  }
}

// A handover that can be confirmed has the seal on record, if its container has one.
spec fn State.agreed_seals_are_on_record(self) -> Bool {
  every id: HandoverId {
    if @handovers.row(id) is some(row)
        and row.ending is none
        and row.sender_scan is some(sent)
        and row.receiver_scan is not none
        and @newest_entry(row.container) is some(entry) {
      sent.seal == entry.seal
    }
  }
}

// A handover that expires ends at its deadline, so that mustn't be before it opened.
spec fn State.deadlines_follow_openings(self) -> Bool {
  every id: HandoverId {
    if @handovers.row(id) is some(row) { row.opened_at <= row.deadline }
  }
}

pub spec fn State.newest_entry(self, number: ContainerNumber) -> SealEntry? {
  container = @containers.row(number) else return none
  @seals.row((number, container.seal_count))
}

pub proof fn new_state_is_valid() { claim State {}.is_valid() }
