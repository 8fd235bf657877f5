// A write that is sent again, and an ID that is used for another request.
import tasks
import server/scenarios { day, move_clock, power_loss, set_disk_fault, start, wait }
import ./scanners { ask, expect_replies, open_and_scan, open_handover }
import ./server { with_server }

with scenarios

test "repeats get their original replies after the container has changed hands and come back" {
  with_server(() => {
    conversation = [
      ("warehouse", "REGISTER w1 AKE1", "OK"),
      ("ramp", "OPEN r1 AKE1 airline", "ERR not_holder"),
      ("warehouse", "OPEN w2 AKE1 ramp", "OK 1"),
      ("ramp", "SCAN r2 1 AKE1 S1", "OK awaiting_scans"),
      ("ramp", "CONFIRM r3 1", "ERR scans_missing"),
      ("warehouse", "SCAN w3 1 AKE1 S1", "OK awaiting_confirmation"),
      ("ramp", "CONFIRM r4 1", "OK transferred"),
      ("ramp", "OPEN r5 AKE1 warehouse", "OK 2"),
      ("ramp", "SCAN r6 2 AKE1 S1", "OK awaiting_scans"),
      ("warehouse", "SCAN w4 2 AKE1 S1", "OK awaiting_confirmation"),
      ("warehouse", "CONFIRM w5 2", "OK transferred"),
    ]
    for (crew, request, reply) in conversation { expect ask(crew, request) == reply }

    power_loss()
    move_clock(day * 400)
    start([])
    for (crew, request, reply) in conversation {
      expect ask(crew, request) == reply
      expect ask(crew, "HOLDER AKE1") == "OK warehouse -"
    }
  })
}

test "a repeat may have more spaces, and leading zeros in the handover's number but not the seal" {
  with_server(() => {
    open_handover()
    expect_replies([
      ("warehouse", "SCAN scan 1 AKE1 S:1", "OK awaiting_scans"),
      ("warehouse", "SCAN   scan 01 AKE1 S:1", "OK awaiting_scans"),
      ("warehouse", "SCAN scan 1 AKE1 S:01", "ERR id_reused"),
    ])
  })
}

test "an ID belongs to one crew and one request" {
  with_server(() => {
    expect ask("ramp", "REGISTER 1 AKE1") == "OK"
    expect ask("ramp-spare", "REGISTER 1 AKE1") == "OK"
    expect ask("ramp", "REGISTER 1 AKE2") == "ERR id_reused"
    expect ask("ramp", "HOLDER AKE2") == "ERR unknown_container"
    expect ask("ramp", "REGISTER 2 AKE1") == "ERR already_registered"
    expect ask("warehouse", "REGISTER 1 AKE2") == "OK"
  })
}

test "a receiver that sends another seal under a used ID isn't told that the scans agree" {
  with_server(() => {
    open_and_scan()
    expect ask("ramp", "SCAN scan 1 AKE1 S2") == "ERR id_reused"
    expect ask("ramp", "SCAN scan 1 AKE1 S1") == "OK awaiting_confirmation"
  })
}

test "when two requests race for one ID, one is run and the other is refused" {
  with_server(() => {
    numbers = ["AKE1", "AKE2"]
    replies = simulate(only: [], () => {
      tasks.map(numbers, number => ask("ramp", "REGISTER 1 {number}", number))
    })

    expect replies.sorted() == ["ERR id_reused", "OK"]
    for index, number in numbers {
      expected = if replies[index] == "OK" { "OK ramp -" } else { "ERR unknown_container" }
      expect ask("ramp", "HOLDER {number}") == expected
    }
  })
}

test "a repeat that races its original gets the same reply" {
  with_server(() => {
    replies = simulate(only: [], () => {
      tasks.map(["old", "new"], connection => ask("ramp", "REGISTER 1 AKE1", connection))
    })

    expect replies == ["OK", "OK"]
  })
}

test "while the disk is full, repeats and reads are answered, and a new write can be retried" {
  with_server(() => {
    expect ask("ramp", "REGISTER 1 AKE1") == "OK"
    set_disk_fault(:full)
    expect ask("ramp", "REGISTER 2 AKE2") == "ERR try_again"
    expect ask("ramp", "REGISTER 1 AKE1") == "OK"
    expect ask("ramp", "HOLDER AKE2") == "ERR unknown_container"

    set_disk_fault(:ok)
    wait(1m)
    expect ask("ramp", "REGISTER 2 AKE2") == "OK"
  })
}
