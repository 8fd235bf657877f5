// A plain model of README.md's protocol, which shares no code with the server, and random requests
// to try on both. The model stores no holder, and works it out from the handovers each time.
import random

pub const crews: List<Text> = ["warehouse", "ramp", "airline"]
pub const containers: List<Text> = ["AKE1", "AKE2"]
const reasons: List<Text> = ["packed", "inspected", "damaged", "correction", "unexplained"]

pub data ModelHandover {
  number: Int,
  container: Text,
  sender: Text,
  receiver: Text,
  opened_at: Moment,
  scans: Map<Text, (Text, Text)> = Map(),  // Each crew's container and seal.
  ending: (Text, Moment)? = none,
}

// `line` is how SEALS shows it.
pub data ModelEntry { container: Text, number: Int, seal: Text, line: Text }

pub data Write { crew: Text, request: Text, reply: Text }

pub data Model {
  now: Moment = Moment.epoch(),
  registered_by: Map<Text, Text> = Map(),
  handovers: List<ModelHandover> = [],
  entries: List<ModelEntry> = [],
  writes: List<Write> = [],
}

pub fn Model.pass_time(edit self, time: Duration) {
  @now += time
  for edit it in @handovers {
    deadline = it.opened_at + 15m
    if it.ending is none and @now >= deadline { it.ending = ("expired", deadline) }
  }
}

pub fn Model.holder(self, container: Str) -> Text? {
  last = @handovers.last_where(it => it.container == container and it.status() == "transferred")
  if last is some(transfer) { transfer.receiver } else { @registered_by.get(container) }
}

fn Model.open_handover(self, container: Str) -> Int? {
  @handovers.first_where(it => it.container == container and it.ending is none)?.number
}

fn Model.seal_on_record(self, container: Str) -> Text? {
  @entries.last_where(it => it.container == container)?.seal
}

// Returns the entry's number.
fn Model.add_entry(edit self, container: Str, seal: Str, crew: Str, reason: Str) -> Int {
  number = @entries.count(it => it.container == container) + 1
  latest = @handovers.last_where(it => it.container == container).map(it => "{it.number}") else "-"
  line = "{number} {seal} {crew} {reason} {@now} {latest}"
  @entries.push(ModelEntry { container, number, seal, line })
  number
}

fn number_in(word: Str) -> Int { word.to_int() else panic("it's a number") }

// Returns the exact reply to a HOLDER, a STATUS, a HISTORY, a SEALS or a TRACE.
pub fn Model.query(self, crew: Str, request: Str) -> Text {
  match request.words().list()[..] {
    ["HOLDER", container] => {
      holder = @holder(container) else return "ERR unknown_container"
      if @open_handover(container) is some(number) {
        "OK {holder} {number}"
      } else {
        "OK {holder} -"
      }
    }
    ["STATUS", number] => {
      found = @handovers.get(number_in(number) - 1) else return "ERR unknown_handover"
      "OK {found.record()}"
    }
    ["HISTORY", container] => @history(container, Int.max_value())
    ["HISTORY", container, before] => @history(container, number_in(before))
    ["SEALS", container] => @seals(container, Int.max_value())
    ["SEALS", container, before] => @seals(container, number_in(before))
    ["TRACE", seal] => @trace_seal(crew, seal, Int.max_value())
    ["TRACE", seal, before] => @trace_seal(crew, seal, number_in(before))
    else => panic("it's a query")
  }
}

fn Model.history(self, container: Str, before: Int) -> Text {
  if not @registered_by.has(container) { return "ERR unknown_container" }
  found = @handovers.filter(it => it.container == container and it.number < before)
  page = found.last_items(100).reversed()
  "OK {page.size}{page.map(it => "\n{it.record()}").join("")}"
}

fn Model.seals(self, container: Str, before: Int) -> Text {
  if not @registered_by.has(container) { return "ERR unknown_container" }
  found = @entries.filter(it => it.container == container and it.number < before)
  page = found.last_items(100).reversed()
  "OK {page.size}{page.map(it => "\n{it.line}").join("")}"
}

fn Model.trace_seal(self, crew: Str, seal: Str, before: Int) -> Text {
  found = @handovers.filter(it => {
    it.number < before
      and it.scans.any((by, scan) => scan.1 == seal and (it.ending is not none or by == crew))
  })

  page = found.last_items(100).reversed()
  "OK {page.size}{page.map(it => "\n{it.record()}").join("")}"
}

// Returns the exact reply to a write, which may be a repeat.
pub fn Model.write(edit self, crew: Str, request: Str) -> Text {
  id = request.words().get(1)
  if @writes.first_where(it => it.crew == crew and it.request.words().get(1) == id) is some(first) {
    return if first.request == request { first.reply } else { "ERR id_reused" }
  }

  @expire_if_early(request.words().list())
  reply = @run(crew, request.words().list())
  @writes.push(Write { crew, request, reply })
  reply
}

// A new write expires the handover that it's about, if the clock is before that one's opening.
fn Model.expire_if_early(edit self, words: [Str]) {
  number: Int? = match words {
    ["OPEN" | "RESEAL", _, container, ..] => @open_handover(container)
    ["SCAN" | "CONFIRM" | "CANCEL", _, word, ..] => number_in(word)
    else => none
  }

  for edit it in @handovers {
    if it.number == number and it.ending is none and @now < it.opened_at {
      it.ending = ("expired", it.opened_at + 15m)
    }
  }
}

fn Model.run(edit self, crew: Str, words: [Str]) -> Text {
  match words {
    ["REGISTER", _, container] => {
      if @registered_by.has(container) { return "ERR already_registered" }
      @registered_by[container] = crew
      "OK"
    }
    ["OPEN", _, container, receiver] => {
      holder = @holder(container) else return "ERR unknown_container"
      if holder != crew { return "ERR not_holder" }
      if @open_handover(container) is some(number) { return "ERR already_open {number}" }
      if not crews.has(receiver) { return "ERR unknown_crew" }
      if receiver == crew { return "ERR own_crew" }
      number = @handovers.size + 1
      @handovers.push(ModelHandover { number, container, sender: crew, receiver, opened_at: @now })
      "OK {number}"
    }
    ["RESEAL", _, container, seal, reason] => {
      holder = @holder(container) else return "ERR unknown_container"
      if holder != crew { return "ERR not_holder" }
      if @open_handover(container) is some(number) { return "ERR already_open {number}" }
      if @seal_on_record(container) == seal { return "ERR same_seal" }
      "OK {@add_entry(container, seal, crew, reason)}"
    }
    [_, _, word, ..] => {
      number = number_in(word)
      if number < 1 or number > @handovers.size { return "ERR unknown_handover" }
      on_record = @seal_on_record(@handovers[number - 1].container)
      reply = @handovers[number - 1].run(crew, words, on_record, @now)
      it = @handovers[number - 1]
      if reply == "OK transferred" and on_record is none {
        (_, seal) = it.scans.get(crew) else panic("the receiver has scanned")
        _ = @add_entry(it.container, seal, it.sender, "transfer")
      }

      reply
    }
    else => panic("it's a write")
  }
}

fn ModelHandover.run(edit self, crew: Str, words: [Str], on_record: Text?, now: Moment) -> Text {
  if crew != @sender and crew != @receiver { return "ERR not_party" }
  if @ending is not none { return "ERR ended {@status()}" }
  match words {
    ["SCAN", _, _, container, seal] => {
      if @scans.has(crew) { return "ERR already_scanned" }
      @scans[crew] = (container, seal)
      is_another = on_record is not none and on_record != seal
      if @scans.size == 2 and is_another { @ending = ("seal_changed", now) }
      if Set.of(@scans.values()).size > 1 { @ending = ("seal_mismatch", now) }
      if container != @container { @ending = ("container_mismatch", now) }
    }
    ["CONFIRM", ..] => {
      if crew != @receiver { return "ERR not_receiver" }
      if @scans.size < 2 { return "ERR scans_missing" }
      @ending = ("transferred", now)
    }
    ["CANCEL", ..] => @ending = (if crew == @sender { "canceled" } else { "declined" }, now)
    else => panic("it's a step")
  }

  "OK {@status()}"
}

pub fn ModelHandover.status(self) -> Text {
  if @ending is some((outcome, _)) { return outcome }
  if @scans.size == 2 { "awaiting_confirmation" } else { "awaiting_scans" }
}

fn ModelHandover.record(self) -> Text {
  ended_at: Text = if @ending is some((_, at)) { "{at}" } else { "-" }
  about = "{@number} {@container} {@sender} {@receiver}"
  "{about} {@status()} {@opened_at} {ended_at} {@scan_of(@sender)} {@scan_of(@receiver)}"
}

fn ModelHandover.scan_of(self, crew: Str) -> Text {
  (container, seal) = @scans.get(crew) else return "-"
  if @ending is none { "scanned" } else { "{container}/{seal}" }
}

// ## Random requests

pub fn pick(edit rng: random.Rng, choices: [Text]) -> Text { choices[rng.below(choices.size)] }

// Most writes are about a recent handover and have the right numbers, or few would get far.
pub fn Model.random_write(self, edit rng: random.Rng, id: Str) -> Text {
  number = max(1, @handovers.size + 1 - [0, 1, 1, 1, 1, 2, 2, 3][rng.below(8)])
  any_container = pick(edit rng, containers)
  right_container = @handovers.get(number - 1)?.container else any_container
  (right_seal, wrong_seal) = if @seal_on_record(right_container) == "S2" {
    ("S2", "S1")
  } else {
    ("S1", "S2")
  }

  match rng.below(27) {
    0 => "REGISTER {id} {any_container}"
    1..=5 => "OPEN {id} {any_container} {pick(edit rng, crews)}"
    6 => "OPEN {id} {pick(edit rng, ["AKE1", "AKE9"])} nobody"
    7 => "CANCEL {id} {number}"
    8 => "SCAN {id} {number} {any_container} S1"
    9..=10 => "SCAN {id} {number} {right_container} {wrong_seal}"
    11..=18 => "SCAN {id} {number} {right_container} {right_seal}"
    19..=20 =>
      "RESEAL {id} {any_container} {pick(edit rng, ["S1", "S2"])} {pick(edit rng, reasons)}"
    else => "CONFIRM {id} {number}"
  }
}

// Returns a query of each kind, about things that may not exist.
pub fn Model.random_queries(self, edit rng: random.Rng) -> List<Text> {
  [
    "HOLDER {pick(edit rng, containers)}",
    "STATUS {@handovers.size}",
    "STATUS {rng.below(@handovers.size + 2)}",
    "HISTORY {pick(edit rng, containers)}",
    "HISTORY {pick(edit rng, containers)} {rng.below(@handovers.size + 2)}",
    "SEALS {pick(edit rng, containers)}",
    "SEALS {pick(edit rng, containers)} {rng.below(@entries.size + 2)}",
    "TRACE {pick(edit rng, ["S1", "S2"])}",
    "TRACE {pick(edit rng, ["S1", "S2", "S"])} {rng.below(@handovers.size + 2)}",
  ]
}
