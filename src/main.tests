// These tests run the real main on a simulated network, disk and clock.
import random
import tasks
import server/scenarios { kill, move_clock, power_loss, set_disk_fault, start, wait, write_bytes }
import ./model { Model, pick }
import ./scenes/scanners {
  ask, expect_replies, open_and_scan, open_handover, send, token, without_times,
}
import ./scenes/server { with_server }

with scenarios

// ## Seals

// It leaves the warehouse with AKE12345BA, after handovers 1 to 4, and with PMC777.
fn follow_a_seal() {
  first = "1 S-0042 warehouse transfer T 1"
  second = "2 S-0099 ramp inspected T 2"

  // The first transfer, which is README.md's, puts the seal on record.
  expect_replies([
    ("warehouse", "REGISTER w1 AKE12345BA", "OK"),
    ("warehouse", "OPEN w2 AKE12345BA ramp", "OK 1"),
    ("warehouse", "SCAN w3 1 AKE12345BA S-0042", "OK awaiting_scans"),
    ("ramp", "SCAN r1 1 AKE12345BA S-0042", "OK awaiting_confirmation"),
    ("ramp", "CONFIRM r2 1", "OK transferred"),
    ("ramp", "SEALS AKE12345BA", "OK 1\n{first}"),
    ("ramp", "SEALS AKE0", "ERR unknown_container"),
  ])

  // A seal was changed with no record.
  scans = "AKE12345BA/S-0099 AKE12345BA/S-0099"
  expect_replies([
    ("ramp", "OPEN r3 AKE12345BA warehouse", "OK 2"),
    ("ramp", "SCAN r4 2 AKE12345BA S-0099", "OK awaiting_scans"),
    ("ramp", "RESEAL r5 AKE12345BA S-0099 inspected", "ERR already_open 2"),
    ("warehouse", "SCAN w4 2 AKE12345BA S-0099", "OK seal_changed"),
    ("warehouse", "CONFIRM w5 2", "ERR ended seal_changed"),
    ("warehouse", "HOLDER AKE12345BA", "OK ramp -"),
    ("warehouse", "STATUS 2", "OK 2 AKE12345BA ramp warehouse seal_changed T T {scans}"),
  ])

  // The holder records it.
  expect_replies([
    ("warehouse", "RESEAL w6 AKE12345BA S-0042 inspected", "ERR not_holder"),
    ("ramp", "RESEAL r5 AKE12345BA S-0099 inspected", "ERR already_open 2"),
    ("ramp", "RESEAL r6 AKE12345BA S-0042 damaged", "ERR same_seal"),
    ("ramp", "RESEAL r7 AKE12345BA S-0099 transfer", "ERR bad_arguments"),
    ("ramp", "RESEAL r7 AKE12345BA S-0099 inspected", "OK 2"),
    ("ramp", "RESEAL r7 AKE12345BA S-0099 damaged", "ERR id_reused"),
  ])

  // Scans that differ are a mismatch, even if neither is the seal on record.
  expect_replies([
    ("ramp", "OPEN r8 AKE12345BA warehouse", "OK 3"),
    ("ramp", "SCAN r9 3 AKE12345BA s-0099", "OK awaiting_scans"),
    ("warehouse", "SCAN w7 3 AKE12345BA S-0042", "OK seal_mismatch"),
  ])

  // It changes hands under the new seal, which adds no entry.
  expect_replies([
    ("ramp", "OPEN r10 AKE12345BA warehouse", "OK 4"),
    ("warehouse", "SCAN w8 4 AKE12345BA S-0099", "OK awaiting_scans"),
    ("ramp", "SCAN r11 4 AKE12345BA S-0099", "OK awaiting_confirmation"),
    ("warehouse", "CONFIRM w9 4", "OK transferred"),
    ("warehouse", "SEALS AKE12345BA", "OK 2\n{second}\n{first}"),
  ])

  // A late repeat doesn't bring an old seal back.
  expect ask("warehouse", "RESEAL w10 AKE12345BA S-0100 packed") == "OK 3"
  power_loss()
  start([])
  expect_replies([
    ("ramp", "RESEAL r7 AKE12345BA S-0099 inspected", "OK 2"),
    ("ramp", "SEALS AKE12345BA", "OK 3\n3 S-0100 warehouse packed T 4\n{second}\n{first}"),
    ("ramp", "SEALS AKE12345BA 2", "OK 1\n{first}"),
    ("ramp", "SEALS AKE12345BA 1", "OK 0"),
  ])

  // A container is sealed before its first handover.
  earlier = "2 S-0101 warehouse correction T -\n1 S-0100 warehouse packed T -"
  expect_replies([
    ("warehouse", "REGISTER w11 PMC777", "OK"),
    ("warehouse", "SEALS PMC777", "OK 0"),
    ("warehouse", "RESEAL w12 PMC777 S-0100 packed", "OK 1"),
    ("warehouse", "RESEAL w13 PMC777 S-0101 correction", "OK 2"),
    ("warehouse", "RESEAL w14 PMC777 S-0100 correction", "OK 3"),
    ("warehouse", "SEALS PMC777 3", "OK 2\n{earlier}"),
  ])
}

test "a seal is followed from one handover to the next" { with_server(follow_a_seal) }

test "when scanners record one seal at once, it gets one entry, and a repeat gets its number" {
  with_server(() => {
    expect ask("ramp", "REGISTER register AKE1") == "OK"
    replies = simulate(only: [], () => {
      tasks.map_index(3, n => ask("ramp", "RESEAL {n % 2} AKE1 S1 packed", "scanner {n}"))
    })

    expect replies == ["OK 1", "ERR same_seal", "OK 1"]
      or replies == ["ERR same_seal", "OK 1", "ERR same_seal"]
    expect_replies([("airline", "SEALS AKE1", "OK 1\n1 S1 ramp packed T -")])
  })
}

test "when a RESEAL races an OPEN, the handover is held to the seal that's then on record" {
  with_server(() => {
    expect ask("warehouse", "REGISTER register AKE1") == "OK"
    expect ask("warehouse", "RESEAL pack AKE1 S1 packed") == "OK 1"
    (resealed, opened) = simulate(
      only: [],
      () => tasks.all(
        () => ask("warehouse", "RESEAL inspect AKE1 S2 inspected", "first"),
        () => ask("warehouse", "OPEN open AKE1 ramp", "second"),
      ),
    )
    expect opened == "OK 1"
    expect ask("warehouse", "SCAN scan 1 AKE1 S1") == "OK awaiting_scans"
    replies = (resealed, ask("ramp", "SCAN scan 1 AKE1 S1"))
    expect replies == ("OK 2", "OK seal_changed")
      or replies == ("ERR already_open 1", "OK awaiting_confirmation")
  })
}

// ## Against the model

// The model doesn't know how long a scene's steps take. receipts.tests compares the times too.
test "any conversation goes as the model says, through restarts and expiry" (seed: u32) {
  set_time_limit(120s)
  with_server(() => {
    var rng = random.new(seed), expected = Model {}
    for request in ["REGISTER register AKE1", "OPEN open AKE1 ramp"] {
      expect ask("warehouse", request) == expected.write("warehouse", request)
    }

    for count in 0..30 {
      // About one ID in seven has been used before.
      crew = pick(edit rng, model.crews)
      request = expected.random_write(
        edit rng,
        "{if rng.below(7) == 0 { rng.below(count + 1) } else { count }}",
      )
      expect ask(crew, request) == expected.write(crew, request)

      match rng.below(20) {
        0 => {
          kill()
          start([])
        }
        1 => {
          power_loss()
          start([])
        }
        2 => {
          move_clock(15m)
          wait(5s)
          expected.pass_time(15m)
        }
        else => {}
      }

      earlier = expected.writes[rng.below(expected.writes.size)]
      expect ask(earlier.crew, earlier.request) == earlier.reply

      query = pick(edit rng, expected.random_queries(edit rng))
      expect without_times(ask(crew, query)) == without_times(expected.query(crew, query))
    }
  })
}

// ## Failures
// Each of these runs many times, with a different fault inside `simulate`: a crash, a power loss,
// a full disk or a failed sync, at each write and sync in turn.

test "whatever fails, a transfer happens whole or not at all, and a repeat completes it once" {
  with_server(() => {
    open_and_scan()
    reply = simulate(() => ask("ramp", "CONFIRM confirm 1"))

    holder = ask("airline", "HOLDER AKE1")
    status = ask("airline", "STATUS 1")
    was_saved = holder == "OK ramp -" and status.contains(" transferred ")
    was_dropped = holder == "OK warehouse 1" and status.contains(" awaiting_confirmation ")
    expect was_saved or (was_dropped and (reply == "" or reply == "ERR try_again"))
    log = "OK 1\n1 S1 warehouse transfer T 1"
    expect_replies([("airline", "SEALS AKE1", if was_saved { log } else { "OK 0" })])

    expect ask("ramp", "CONFIRM confirm 1") == "OK transferred"
    power_loss()
    start([])
    expect ask("airline", "HOLDER AKE1") == "OK ramp -"
    expect_replies([("airline", "SEALS AKE1", log)])
  })
}

test "whatever fails, a scanner that repeats its requests opens one handover, and loses no scan" {
  with_server(() => {
    expect ask("warehouse", "REGISTER register AKE1") == "OK"
    simulate(() => {
      if ask("warehouse", "OPEN open AKE1 ramp") == "OK 1" {
        _ = ask("warehouse", "SCAN scan 1 AKE1 S1")
      }
    })

    expect ask("warehouse", "OPEN open AKE1 ramp") == "OK 1"
    expect ask("warehouse", "SCAN scan 1 AKE1 S1") == "OK awaiting_scans"
    expect ask("ramp", "SCAN scan 1 AKE1 S2") == "OK seal_mismatch"
    expect ask("ramp", "HISTORY AKE1").lines().size == 2
  })
}

test "whatever fails, a transfer that a query or a repeat has shown is never taken back" {
  with_server(() => {
    open_and_scan()
    (reply, repeat, holder) = simulate(
      () => tasks.all(
        () => ask("ramp", "CONFIRM confirm 1", "first"),
        () => ask("ramp-spare", "CONFIRM confirm 1", "second"),
        () => ask("airline", "HOLDER AKE1", "watcher"),
      )
    )

    power_loss()
    start([])
    if reply == "OK transferred" or repeat == "OK transferred" or holder == "OK ramp -" {
      expect ask("airline", "HOLDER AKE1") == "OK ramp -"
    }
  })
}

test "while a transfer is on its way to a slow disk, nobody is told of it" {
  with_server(() => {
    open_and_scan()
    for (connection, crew) in [("first", "ramp"), ("second", "ramp"), ("watcher", "airline")] {
      expect send(connection, "AUTH {token(crew)}") == "OK {crew}"
    }

    set_disk_fault(:slow(3s))
    for connection in ["first", "second"] {
      expect write_bytes(connection, "CONFIRM confirm 1\n", 500ms).bytes() == ""
    }

    expect send("watcher", "HOLDER AKE1") == "OK warehouse 1"
    for connection in ["first", "second"] {
      expect write_bytes(connection, "", 10s).bytes() == "OK transferred\n"
    }

    expect send("watcher", "HOLDER AKE1") == "OK ramp -"
  })
}

test "whatever fails, a disagreement that was reported stays on record, and custody stays put" {
  with_server(() => {
    open_handover()
    expect ask("warehouse", "SCAN scan 1 AKE1 S1") == "OK awaiting_scans"
    reply = simulate(() => ask("ramp", "SCAN scan 1 AKE1 S2"))

    power_loss()
    start([])
    status = ask("airline", "STATUS 1")
    was_saved = status.contains(" seal_mismatch ") and status.ends_with(" AKE1/S1 AKE1/S2")
    was_dropped = status.contains(" awaiting_scans ") and status.ends_with(" scanned -")
    expect was_saved or (was_dropped and (reply == "" or reply == "ERR try_again"))
    found = "OK 1\n{status.trim_prefix("OK ")}"
    expect ask("warehouse", "TRACE S1") == found
    for seal in ["S1", "S2"] {
      expect ask("ramp", "TRACE {seal}") == if was_saved { found[..] } else { "OK 0" }
    }

    expect ask("ramp", "SCAN scan 1 AKE1 S2") == "OK seal_mismatch"
    expect ask("airline", "HOLDER AKE1") == "OK warehouse -"
  })
}

test "whatever fails, a new seal that was reported stays on record, and a repeat adds it once" {
  with_server(() => {
    expect ask("ramp", "REGISTER register AKE1") == "OK"
    reply = simulate(() => ask("ramp", "RESEAL pack AKE1 S1 packed"))

    power_loss()
    start([])
    log = "OK 1\n1 S1 ramp packed T -"
    if reply != "" and reply != "ERR try_again" {
      expect reply == "OK 1"
      expect_replies([("airline", "SEALS AKE1", log)])
    }

    expect_replies([
      ("ramp", "RESEAL pack AKE1 S1 packed", "OK 1"),
      ("ramp", "RESEAL again AKE1 S1 packed", "ERR same_seal"),
      ("airline", "SEALS AKE1", log),
    ])
  })
}
