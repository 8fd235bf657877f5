// Compares every reply in long random conversations with the plain model's, word for word.
import random
import ./desk { Desk }
import ./model { Model, containers, crews, pick }

// Returns the model as the conversation left it.
fn check_conversation(seed: Int, length: Int) -> Model {
  var rng = random.new(seed), desk = Desk {}, expected = Model {}, is_job_late = false
  for id in 0..length {
    crew: Crew = pick(edit rng, crews)
    request = expected.random_write(edit rng, "{id}")
    expect desk.send(crew, request) == expected.write(crew, request)

    earlier = expected.writes[rng.below(expected.writes.size)]
    expect desk.send(earlier.crew, earlier.request) == earlier.reply

    // Any crew may use that ID again, for any request.
    if rng.below(4) == 0 {
      used_id = earlier.request.words().get(1) else panic("a write has an ID")
      other = expected.random_write(edit rng, used_id)
      expect desk.send(crew, other) == expected.write(crew, other)
    }

    for container in containers {
      holder = expected.holder(container) else "unknown_container"
      expect desk.send(crew, "HOLDER {container}").words().get(1) == holder
    }

    // Until the job catches up, a query may still show an overdue handover as open.
    if not is_job_late {
      for query in expected.random_queries(edit rng) {
        expect desk.send(crew, query) == expected.query(crew, query)
      }
    }

    if rng.below(10) == 0 {
      time = 1m * rng.below(6)
      desk.now += time
      expected.pass_time(time)
      is_job_late = rng.below(2) == 0
      if not is_job_late { desk.run_expiry_job() }
    }

    // The clock is set back. The job goes first, since the model has expired all that's due.
    if rng.below(30) == 0 {
      desk.run_expiry_job()
      is_job_late = false
      time = [1ms, 1m, 5m, 24h][rng.below(4)]
      desk.now -= time
      expected.pass_time(-time)
    }
  }

  expected
}

test "any conversation, with any repeats, goes as the model says" (seed: u32) {
  _ = check_conversation(seed, 150)
}

test "a long conversation reaches every ending and every refusal" {
  finished = check_conversation(1, 5_000)
  expect Set.of(finished.handovers.filter_map(it => copy it.ending?.0)).size == 7

  refusals = finished.writes.filter(it => it.reply.starts_with("ERR "))
  expect Set.of(refusals.filter_map(it => it.reply.words().get(1))).size == 13
}

test "an ID is refused for a request that differs from its first in any word" {
  requests = [
    "REGISTER id AKE1",
    "REGISTER id AKE2",
    "OPEN id AKE1 warehouse",
    "OPEN id AKE1 airline",
    "OPEN id AKE2 airline",
    "SCAN id 1 AKE1 S1",
    "SCAN id 1 AKE1 S2",
    "SCAN id 1 AKE2 S1",
    "SCAN id 2 AKE1 S1",
    "CONFIRM id 1",
    "CONFIRM id 2",
    "CANCEL id 1",
    "CANCEL id 2",
    "RESEAL id AKE1 S1 packed",
    "RESEAL id AKE1 S1 damaged",
    "RESEAL id AKE1 S2 packed",
    "RESEAL id AKE2 S1 packed",
  ]
  for first in requests {
    var desk = Desk.with_open_handover(scanned_by: ["warehouse"])
    reply = desk.send("ramp", first)
    history = desk.send("ramp", "HISTORY AKE1")

    for second in requests {
      if second != first { expect desk.send("ramp", second) == "ERR id_reused" }
    }

    expect desk.send("ramp", first) == reply
    expect desk.send("ramp", "HISTORY AKE1") == history
  }
}
