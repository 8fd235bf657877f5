// The requests that only read. Any crew that has signed in may make them.
import ./handover { Handover, Scan }
import ./names { ContainerNumber, Crew, HandoverId, SealNumber }
import ./protocol { Query }
import ./refusal { Refusal }
import ./seals { SealEntry }
import ./state { Container, State }

// A page has this many records or entries at most.
const page_size = 100

type HandoverRow = (HandoverId, Handover)
type EntryRow = ((ContainerNumber, Int), SealEntry)

pub fn answer(state: State, crew: Crew, query: Query) -> Text {
  // HOLDER and STATUS say what's on record for the container or handover that was asked about.
  claim if query is :holder(number) {
    match state.containers.row(number) {
      none => result == "ERR unknown_container"
      some(Container { holder, open_handover: none, .. }) => result == "OK {holder} -"
      some(Container { holder, open_handover: some(id), .. }) => result == "OK {holder} {id}"
    }
  }

  claim if query is :status(id) {
    match state.handovers.row(id) {
      none => result == "ERR unknown_handover"
      some(found) => result == "OK {describe(id, found)}"
    }
  }

  // A page shows nothing but the rows that were found for what was asked. These don't call
  // `page_of_records` or `page_of_entries`, so that a slip there can't show a hidden scan.
  claim if query is :history(number, before) and state.containers.row(number) is not none {
    any history(_, asked, below) returned found {
      (asked, below) == (number, before)
        and result == page(found.map(((id, it)) => describe(id, it)))
    }
  }

  claim if query is :seals(number, before) and state.containers.row(number) is not none {
    any seal_log(_, asked, below) returned found {
      (asked, below) == (number, before)
        and result == page(found.map(((key, it)) => describe_entry(key.1, it)))
    }
  }

  claim if query is :trace(seal, before) {
    any handovers_with_seal(_, by, asked, below) returned found {
      (by, asked, below) == (crew, seal, before)
        and result == page(found.map(((id, it)) => describe(id, it)))
    }
  }

  match query {
    :holder(number) => {
      container = state.containers.get(number) else return Refusal.unknown_container.reply()
      "OK {container.holder} {container.open_handover.map(id => "{id}") else "-"}"
    }
    :status(id) => {
      found = state.handovers.get(id) else return Refusal.unknown_handover.reply()
      "OK {describe(id, found)}"
    }
    :history(number, before) => {
      if not state.containers.has(number) { return Refusal.unknown_container.reply() }
      page_of_records(history(state, number, before))
    }
    :seals(number, before) => {
      if not state.containers.has(number) { return Refusal.unknown_container.reply() }
      page_of_entries(seal_log(state, number, before))
    }
    :trace(seal, before) => page_of_records(handovers_with_seal(state, crew, seal, before))
  }
}

// ## Finding a page's rows

// Returns one page of a container's handovers, newest first.
fn history(state: State, number: ContainerNumber, before: HandoverId?) -> List<HandoverRow> {
  claim every (id, it) in result { state.handovers.row(id) == it }

  all = state.handovers.all_with_key(it => it.container, number)
  all.before(before).reversed().limit(page_size).to_list()
}

// Returns one page of a container's log of seals, newest first.
fn seal_log(state: State, number: ContainerNumber, before: Int?) -> List<EntryRow> {
  claim every (key, entry) in result { key.0 == number and state.seals.row(key) == entry }

  all = state.seals.all().under(number)
  all.before(before.map(end => (number, end))).reversed().limit(page_size).to_list()
}

// Returns one page of the handovers in which the seal was scanned, newest first. An open one is
// found only by the crew's own scan, or one side could guess at the other's until it was listed.
fn handovers_with_seal(
  state: State,
  crew: Crew,
  seal: SealNumber,
  before: HandoverId?,
) -> List<HandoverRow> {
  claim result.size <= 100

  // Each is on record, with a scan of exactly that seal.
  claim every (id, it) in result {
    state.handovers.row(id) == it
      and (it.sender_scan?.seal == seal or it.receiver_scan?.seal == seal)
  }

  // The numbers go down, so none comes twice.
  claim every later in 0..result.size {
    every earlier in 0..later { Int(result[earlier].0) > Int(result[later].0) }
  }

  // An open handover tells the crew of no seal but the one that it scanned itself.
  claim every (_, it) in result {
    if it.ending is none {
      (crew == it.sender and it.sender_scan?.seal == seal)
        or (crew == it.receiver and it.receiver_scan?.seal == seal)
    }
  }

  ended = state.handovers.all_with_key(it => it.ended_seal, seal)
  own = state.handovers.all_with_key(it => it.open_seal, (crew, seal))
  var found = ended.before(before).reversed().limit(page_size).to_list()
  found.append(own.before(before).reversed().limit(page_size).to_list())
  found.sort_by(((id, _)) => -Int(id))
  found.truncate(page_size)

  // A proof doesn't know which rows an index on disk gives, so they're checked.
  if not found.all(((_, it)) => is_found_by(it, crew, seal)) { panic("an index has a wrong row") }
  if not is_newest_first(found) { panic("the indexes have a row twice") }
  found
}

fn is_found_by(it: Handover, crew: Crew, seal: SealNumber) -> Bool {
  by_sender = it.sender_scan?.seal == seal and (not it.is_open() or crew == it.sender)
  by_receiver = it.receiver_scan?.seal == seal and (not it.is_open() or crew == it.receiver)
  by_sender or by_receiver
}

fn is_newest_first(found: [HandoverRow]) -> Bool {
  claim if result {
    every later in 0..found.size {
      every earlier in 0..later { Int(found[earlier].0) > Int(found[later].0) }
    }
  }

  for at in 1..found.size {
    if Int(found[at - 1].0) <= Int(found[at].0) { return false }
  }

  true
}

// ## Wording

fn page_of_records(found: [HandoverRow]) -> Text { page(found.map(((id, it)) => describe(id, it))) }

fn page_of_entries(found: [EntryRow]) -> Text {
  page(found.map(((key, it)) => describe_entry(key.1, it)))
}

fn page(lines: [Text]) -> Text {
  var reply = "OK {lines.size}"
  for line in lines { reply.add("\n{line}") }
  reply
}

pub fn describe(id: HandoverId, it: Handover) -> Text {
  ended_at = it.ending.map(ending => "{ending.at}") else "-"
  scans = "{describe_scan(it, it.sender_scan)} {describe_scan(it, it.receiver_scan)}"
  "{id} {it.container} {it.sender} {it.receiver} {it.status()} {it.opened_at} {ended_at} {scans}"
}

// An open handover doesn't show its numbers, so that one side can't just copy the other's scan.
fn describe_scan(owner: Handover, scan: Scan?) -> Text {
  some(Scan { container, seal }) = scan else return "-"
  if owner.is_open() { "scanned" } else { "{container}/{seal}" }
}

fn describe_entry(entry_number: Int, it: SealEntry) -> Text {
  latest = it.handover.map(id => "{id}") else "-"
  "{entry_number} {it.seal} {it.crew} {it.reason.word()} {it.at} {latest}"
}
