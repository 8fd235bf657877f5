// Compares long random conversations with a plain model of the spec, which shares no code with the
// server. The model stores no holder, and works it out from the handovers each time.
import random
import ./desk { Desk }

const crews: List<Text> = ["warehouse", "ramp", "airline"]
const containers: List<Text> = ["AKE1", "AKE2"]

data ModelHandover {
  container: Text,
  sender: Text,
  receiver: Text,
  minute: Int,
  seals: Map<Text, Text> = Map(),  // By crew.
  ending: Text? = none,
}

data Model {
  minute: Int = 0,
  registered_by: Map<Text, Text> = Map(),
  handovers: List<ModelHandover> = [],
}

fn Model.holder(self, container: Str) -> Text? {
  last = @handovers.last_where(it => it.container == container and it.ending == "transferred")
  if last is some(transfer) { transfer.receiver } else { @registered_by.get(container) }
}

fn Model.pass_time(edit self, minutes: Int) {
  @minute += minutes
  for edit it in @handovers {
    if it.ending is none and @minute - it.minute >= 15 { it.ending = "expired" }
  }
}

// Returns the reply, or just "ERR" for any refusal.
fn Model.answer(edit self, crew: Str, words: [Str]) -> Text {
  match words {
    ["REGISTER", _, container] if not @registered_by.has(container) => {
      @registered_by[container] = crew
      "OK"
    }
    ["OPEN", _, container, receiver] => {
      is_busy = @handovers.any(it => it.container == container and it.ending is none)
      if @holder(container) != crew or receiver == crew or is_busy { return "ERR" }
      @handovers.push(ModelHandover { container, sender: crew, receiver, minute: @minute })
      "OK {@handovers.size}"
    }
    ["SCAN" | "CONFIRM" | "CANCEL", _, number, ..] => {
      index = (number.to_int() else panic("it's a number")) - 1
      if index >= @handovers.size { return "ERR" }
      @handovers[index].answer(crew, words)
    }
    else => "ERR"
  }
}

fn ModelHandover.answer(edit self, crew: Str, words: [Str]) -> Text {
  if @ending is not none or (crew != @sender and crew != @receiver) { return "ERR" }
  match words {
    ["SCAN", _, _, container, seal] if not @seals.has(crew) => {
      @seals[crew] = seal
      if Set.of(@seals.values()).size > 1 { @ending = "seal_mismatch" }
      if container != @container { @ending = "container_mismatch" }
    }
    ["CONFIRM", ..] if crew == @receiver and @seals.size == 2 => @ending = "transferred"
    ["CANCEL", ..] => @ending = if crew == @sender { "canceled" } else { "declined" }
    else => return "ERR"
  }

  if @ending is some(ending) { return "OK {ending}" }
  if @seals.size == 2 { "OK awaiting_confirmation" } else { "OK awaiting_scans" }
}

fn pick(edit rng: random.Rng, choices: [Text]) -> Text { choices[rng.below(choices.size)] }

// Most requests are about a recent handover and have the right numbers, or few would get far.
fn random_request(edit rng: random.Rng, model: Model, id: Int) -> Text {
  number = max(1, model.handovers.size + 1 - [0, 1, 1, 1, 1, 2, 2, 3][rng.below(8)])
  any_container = pick(edit rng, containers)
  right_container = model.handovers.get(number - 1)?.container else any_container
  match rng.below(24) {
    0 => "REGISTER {id} {any_container}"
    1..=5 => "OPEN {id} {any_container} {pick(edit rng, crews)}"
    6 => "CANCEL {id} {number}"
    7 => "SCAN {id} {number} {any_container} S1"
    8..=9 => "SCAN {id} {number} {right_container} S2"
    10..=17 => "SCAN {id} {number} {right_container} S1"
    else => "CONFIRM {id} {number}"
  }
}

// Returns how the conversation's handovers ended.
fn check_conversation(seed: Int, length: Int) -> Set<Text> {
  var rng = random.new(seed), office = Desk {}, model = Model {}
  var sent = List<(Crew, Text, Text)>()
  for id in 0..length {
    crew: Crew = pick(edit rng, crews)
    request = random_request(edit rng, model, id)
    reply = office.send(crew, request)
    expected = model.answer(crew, request.words().list())
    expect (if reply.starts_with("ERR ") { "ERR" } else { reply }) == expected
    sent.push((crew, request, reply))

    (earlier_crew, earlier_request, earlier_reply) = sent[rng.below(sent.size)]
    expect office.send(earlier_crew, earlier_request) == earlier_reply

    for container in containers {
      holder = model.holder(container) else "unknown_container"
      expect office.send(crew, "HOLDER {container}").words().get(1) == holder
    }

    if rng.below(10) == 0 {
      minutes = rng.below(6)
      office.now += 1m * minutes
      model.pass_time(minutes)
    }
  }

  Set.of(model.handovers.filter_map(it => copy it.ending))
}

test "any conversation, with any repeats, goes as the model says" (seed: u32) {
  _ = check_conversation(seed, 150)
}

test "a long conversation reaches every ending" { expect check_conversation(1, 3_000).size == 6 }
