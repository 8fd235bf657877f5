// The stored data, and the rules that every change to it has to follow. Its tables only grow, so
// they're kept on disk.
import server/saved_state
import server/store
import ./handover { Handover }
import ./names { ContainerNumber, Crew, HandoverId, RequestId, SealNumber }
import ./protocol { Command }
import ./seals { SealEntry }

pub data Container {
  holder: Crew,
  open_handover: HandoverId? = none,
  seal_count: Size = 0,  // The entries in its log of seals are numbered from 1 to this.
}

pub data HandoverIndexes {
  container: store.Index<ContainerNumber>,
  deadline: store.Due,
  ended_seal: store.Index<SealNumber>,
  open_seal: store.Index<(Crew, SealNumber)>,  // Only the crew that scanned it may look it up.
}

pub HandoverIndexes is store.Indexes<HandoverId, Handover> {
  fn add_keys(edit self, _id: HandoverId, row: Handover) {
    // An ended handover is filed under just the seals that were scanned for it.
    claim every seal: SealNumber {
      @ended_seal.has(seal)
        == ((old @ended_seal).has(seal)
          or (row.ending is not none
            and (row.sender_scan?.seal == seal or row.receiver_scan?.seal == seal)))
    }

    // An open one is filed under each side's own scan, so what a crew can find doesn't depend on
    // any other's.
    claim every crew: Crew {
      every seal: SealNumber {
        @open_seal.has((crew, seal))
          == ((old @open_seal).has((crew, seal))
            or (row.ending is none
              and ((crew == row.sender and row.sender_scan?.seal == seal)
                or (crew == row.receiver and row.receiver_scan?.seal == seal))))
      }
    }

    @container.add(row.container)
    if row.is_open() {
      @deadline.add(row.deadline)
      if row.sender_scan is some(sent) { @open_seal.add((row.sender, sent.seal)) }
      if row.receiver_scan is some(got) { @open_seal.add((row.receiver, got.seal)) }
    } else {
      if row.sender_scan is some(sent) { @ended_seal.add(sent.seal) }
      if row.receiver_scan is some(got) and got.seal != row.sender_scan?.seal {
        @ended_seal.add(got.seal)
      }
    }
  }
}

// What a write asked for, and the reply that it got, word for word.
pub data Receipt { command: Command, reply: Text }

pub type State {
  pub containers: store.Table<ContainerNumber, Container, store.OnDisk> = store.Table(),
  pub handovers: store.Table<HandoverId, Handover, store.OnDisk, HandoverIndexes> = store.Table(),
  pub handover_count: Size = 0,
  pub receipts: store.Table<(Crew, RequestId), Receipt, store.OnDisk> = store.Table(),
  pub seals: store.Table<(ContainerNumber, Int), SealEntry, store.OnDisk> = store.Table(),
}

pub State is store.Tables

pub fn State.seal_on_record(self, number: ContainerNumber) -> SealNumber? {
  claim result == @newest_entry(number)?.seal

  container = try @containers.get(number)
  @seals.get((number, container.seal_count))?.seal
}

pub const database = saved_state.Database<State>.new()

// The time for a change to the records. The store's `tx.now` won't do, since it stands still when
// the clock is set back by up to a minute, and so hides that the clock is before an opening time.
pub fn read_clock() -> Moment { Clock.now().round_down(1ms) }

pub State is saved_state.Stored {
  // This runs after every change, and nothing is saved if a rule is broken.
  fn rules(before: State, after: State, edit tx: saved_state.Tx) {
    custody_is_earned = after.containers.all_changes(before.containers, (number, was, now) => {
      match (was, now) {
        (_, none) => false
        (none, some(_)) => true
        (some(from), some(to)) =>
          from.holder == to.holder or was_handed_over(before, after, number, from, to.holder)
      }
    })

    tx.guard_rule("a container keeps its holder until a handover transfers it", custody_is_earned)

    holder_opens = after.handovers.all_changes(before.handovers, (id, was, now) => {
      if was is none and now is some(opened) {
        was_opened_by_holder(after, id, opened)
      } else {
        true
      }
    })

    tx.guard_rule("only the holder opens a handover", holder_opens)

    endings_are_final = after.handovers.all_old_rows(before.handovers, was => was.ending is none)
    tx.guard_rule("a handover that has ended is never changed or removed", endings_are_final)

    ends_after_opening = after.handovers.all_changes(before.handovers, (_, _, now) => {
      if now is some(row) and row.ending is some(ending) {
        ending.at >= row.opened_at
      } else {
        true
      }
    })

    tx.guard_rule("a handover doesn't end before it opened", ends_after_opening)

    receipts_are_final = after.receipts.all_old_rows(before.receipts, _ => false)
    tx.guard_rule("a receipt is never changed or removed", receipts_are_final)

    seal_is_kept = after.containers.all_changes(before.containers, (number, was, now) => {
      if was is some(from) and now is some(to) and from.holder != to.holder {
        was_scanned_as_recorded(before, after, number, from)
      } else {
        true
      }
    })

    tx.guard_rule("a container changes hands only under its seal on record", seal_is_kept)

    holder_reseals = after.containers.all_changes(before.containers, (number, was, now) => {
      if was is some(from) and now is some(to) and from.seal_count != to.seal_count {
        was_sealed_by_holder(after, number, from, to)
      } else {
        true
      }
    })

    tx.guard_rule("only the holder changes the seal on record, between handovers", holder_reseals)

    entries_are_final = after.seals.all_old_rows(before.seals, _ => false)
    tx.guard_rule("an entry in a log of seals is never changed or removed", entries_are_final)

    // No command or job can break a rule. Only the tests that break one on purpose skip this.
    if not tx.skips_proof {
      proved require if before.is_valid() { after.is_valid() }
      proved require if before.is_valid() { custody_is_earned }
      proved require if before.is_valid() { seal_is_kept }
      proved require if before.is_valid() { holder_reseals }
      proved require if before.is_valid() { ends_after_opening }
      proved require holder_opens and endings_are_final and receipts_are_final and entries_are_final
    }
  }
}

// The tables agree on which handovers are open, and on each container's seal on record.
pub spec fn State.is_valid(self) -> Bool {
  @open_handovers_are_named()
    and @named_handovers_are_open()
    and @logs_are_counted()
    and @agreed_seals_are_on_record()
    and @deadlines_follow_openings()
}

// Every open handover is from its container's holder, and is the one that the container names. So
// no container has two.
spec fn State.open_handovers_are_named(self) -> Bool {
  every id: HandoverId {
    if @handovers.row(id) is some(row) and row.ending is none {
      @containers.row(row.container) is some(container)
        and container.holder == row.sender
        and container.open_handover == id
    }
  }
}

// A container that named any other handover could never be handed over again.
spec fn State.named_handovers_are_open(self) -> Bool {
  every number: ContainerNumber {
    if @containers.row(number)?.open_handover is some(id) {
      @handovers.row(id) is some(row) and row.container == number and row.ending is none
    }
  }
}

// A log has just the entries that its container counts, so the count leads to the newest.
spec fn State.logs_are_counted(self) -> Bool {
  every number: ContainerNumber {
    every n: Int {
      (@seals.row((number, n)) is not none)
        == (@containers.row(number) is some(container) and 1 <= n <= container.seal_count)
    }
  }
}

// A handover that can be confirmed has the seal on record, if its container has one.
spec fn State.agreed_seals_are_on_record(self) -> Bool {
  every id: HandoverId {
    if @handovers.row(id) is some(row)
        and row.ending is none
        and row.sender_scan is some(sent)
        and row.receiver_scan is not none
        and @newest_entry(row.container) is some(entry) {
      sent.seal == entry.seal
    }
  }
}

// A handover that expires ends at its deadline, so that mustn't be before it opened.
spec fn State.deadlines_follow_openings(self) -> Bool {
  every id: HandoverId {
    if @handovers.row(id) is some(row) { row.opened_at <= row.deadline }
  }
}

pub spec fn State.newest_entry(self, number: ContainerNumber) -> SealEntry? {
  container = @containers.row(number) else return none
  @seals.row((number, container.seal_count))
}

pub proof fn new_state_is_valid() { claim State {}.is_valid() }

// Whether the container's open handover ended in this change, as a transfer to `receiver`.
fn was_handed_over(
  before: State,
  after: State,
  number: ContainerNumber,
  from: Container,
  receiver: Crew,
) -> Bool {
  id = from.open_handover else return false
  was = before.handovers.get(id) else return false
  now = after.handovers.get(id) else return false
  was.ending is none
    and now.ending?.outcome == :transferred
    and now.container == number
    and now.sender == from.holder
    and now.receiver == receiver
}

fn was_opened_by_holder(after: State, id: HandoverId, opened: Handover) -> Bool {
  container = after.containers.get(opened.container) else return false
  container.holder == opened.sender and container.open_handover == id
}

// Whether both sides of the container's open handover scanned its seal on record, if it had one.
fn was_scanned_as_recorded(
  before: State,
  after: State,
  number: ContainerNumber,
  from: Container,
) -> Bool {
  seal = before.seal_on_record(number) else return true
  id = from.open_handover else return false
  now = after.handovers.get(id) else return false
  now.sender_scan?.seal == seal and now.receiver_scan?.seal == seal
}

// Whether the log gained one entry in the holder's name: its first, as the container changed hands,
// or a new seal with no handover open.
fn was_sealed_by_holder(
  after: State,
  number: ContainerNumber,
  from: Container,
  to: Container,
) -> Bool {
  entry = after.seals.get((number, to.seal_count)) else return false
  is_timely = match entry.reason {
    :transfer => from.seal_count == 0 and to.holder != from.holder
    :reseal(_) => to.holder == from.holder and to.open_handover is none
  }

  to.seal_count == from.seal_count + 1 and entry.crew == from.holder and is_timely
}
