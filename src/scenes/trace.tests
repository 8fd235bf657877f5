// Finding handovers by a seal's number.
import tasks
import server/scenarios { move_clock, start, wait }
import ./scanners {
  ask, expect_replies, open_and_scan, open_handover, transfer_to_ramp, without_times,
}
import ./server { with_server }

with scenarios

// This is the record of the handover that `transfer_to_ramp` makes.
const first = "1 AKE1 warehouse ramp transferred T T AKE1/S1 AKE1/S1"

test "a TRACE finds a handover by either side's scan, and lists it once" {
  with_server(() => {
    transfer_to_ramp()
    second = "2 AKE1 ramp warehouse seal_mismatch T T AKE1/s1 AKE1/S1"
    expect_replies([
      ("ramp", "OPEN back AKE1 warehouse", "OK 2"),
      ("ramp", "SCAN scan-2 2 AKE1 s1", "OK awaiting_scans"),
      ("warehouse", "SCAN scan-2 2 AKE1 S1", "OK seal_mismatch"),
      ("ramp", "TRACE S1", "OK 2\n{second}\n{first}"),
      ("warehouse", "TRACE s1", "OK 1\n{second}"),
    ])
  })
}

test "a TRACE lists only the handovers below a number, if it's given one" {
  with_server(() => {
    transfer_to_ramp()
    expect_replies([
      ("ramp", "OPEN back AKE1 warehouse", "OK 2"),
      ("ramp", "SCAN scan-2 2 AKE1 S2", "OK awaiting_scans"),
      ("warehouse", "SCAN scan-2 2 AKE1 S2", "OK seal_changed"),
      ("ramp", "RESEAL inspect AKE1 S2 inspected", "OK 2"),
      ("ramp", "OPEN again AKE1 warehouse", "OK 3"),
      ("ramp", "SCAN scan-3 3 AKE1 S2", "OK awaiting_scans"),
      ("warehouse", "SCAN scan-3 3 AKE1 S2", "OK awaiting_confirmation"),
      ("warehouse", "CONFIRM confirm 3", "OK transferred"),
    ])

    second = "2 AKE1 ramp warehouse seal_changed T T AKE1/S2 AKE1/S2"
    third = "3 AKE1 ramp warehouse transferred T T AKE1/S2 AKE1/S2"
    expect_replies([
      ("ramp", "TRACE S2", "OK 2\n{third}\n{second}"),
      ("ramp", "TRACE S2 3", "OK 1\n{second}"),
      ("ramp", "TRACE S2 2", "OK 0"),
    ])

    for request in ["TRACE", "TRACE S2 x", "TRACE S2 3 1"] {
      expect ask("ramp", request) == "ERR bad_arguments"
    }
  })
}

test "a TRACE finds nothing for part of a seal, one that was only put on record, or a container" {
  with_server(() => {
    transfer_to_ramp()
    expect ask("ramp", "RESEAL inspect AKE1 S2 inspected") == "OK 2"
    for word in ["S", "S2", "AKE1"] { expect ask("ramp", "TRACE {word}") == "OK 0" }
  })
}

test "a scan of the wrong container counts for a TRACE" {
  with_server(() => {
    open_handover()
    expect_replies([
      ("ramp", "SCAN scan 1 AKE2 S1", "OK container_mismatch"),
      ("warehouse", "TRACE S1", "OK 1\n1 AKE1 warehouse ramp container_mismatch T T - AKE2/S1"),
    ])
  })
}

test "a TRACE finds the same seal on another container, even after a restart" {
  with_server(() => {
    transfer_to_ramp()
    expect_replies([
      ("warehouse", "REGISTER register-2 AKE2", "OK"),
      ("warehouse", "OPEN open-2 AKE2 ramp", "OK 2"),
      ("warehouse", "SCAN scan-2 2 AKE2 S1", "OK awaiting_scans"),
      ("warehouse", "CANCEL cancel 2", "OK canceled"),
    ])

    start([])
    second = "2 AKE2 warehouse ramp canceled T T AKE2/S1 -"
    expect_replies([("ramp", "TRACE S1", "OK 2\n{second}\n{first}")])
  })
}

test "a receiver can't use TRACE to try out seals, and finds the sender's once it has expired" {
  with_server(() => {
    open_handover()
    expect ask("warehouse", "SCAN scan 1 AKE1 S1") == "OK awaiting_scans"
    expect_replies([
      ("ramp", "TRACE S1", "OK 0"),
      ("ramp", "TRACE S2", "OK 0"),
      ("airline", "TRACE S1", "OK 0"),
      ("warehouse", "TRACE S1", "OK 1\n1 AKE1 warehouse ramp awaiting_scans T - scanned -"),
    ])

    move_clock(15m)
    wait(5s)
    expect_replies([("ramp", "TRACE S1", "OK 1\n1 AKE1 warehouse ramp expired T T AKE1/S1 -")])
  })
}

test "a TRACE that races the end of a handover lists it once" {
  with_server(() => {
    open_and_scan()
    (confirmed, found) = simulate(
      only: [],
      () => tasks.all(
        () => ask("ramp", "CONFIRM confirm 1", "receiver"),
        () => ask("warehouse", "TRACE S1", "sender"),
      ),
    )
    expect confirmed == "OK transferred"
    about = "OK 1\n1 AKE1 warehouse ramp"
    expect without_times(found) == "{about} transferred T T AKE1/S1 AKE1/S1"
      or without_times(found) == "{about} awaiting_confirmation T - scanned scanned"
  })
}
