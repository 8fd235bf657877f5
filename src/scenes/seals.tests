// A container's log of seals, and the seal on record.
import tasks
import server/scenarios { power_loss, start }
import ./scanners { ask, expect_replies, open_handover, transfer_to_ramp }
import ./server { with_server }

with scenarios

// This is the entry that `transfer_to_ramp` adds.
const first = "1 S1 warehouse transfer T 1"

test "a container's first transfer puts its seal on record" {
  with_server(() => {
    transfer_to_ramp()
    expect_replies([
      ("ramp", "SEALS AKE1", "OK 1\n{first}"),
      ("ramp", "SEALS AKE2", "ERR unknown_container"),
    ])
  })
}

test "a seal that was changed stops a handover, until the holder records it" {
  with_server(() => {
    transfer_to_ramp()

    // Both sides find S2 in place of S1.
    expect_replies([
      ("ramp", "OPEN back AKE1 warehouse", "OK 2"),
      ("ramp", "SCAN scan-2 2 AKE1 S2", "OK awaiting_scans"),
      ("ramp", "RESEAL early AKE1 S2 inspected", "ERR already_open 2"),
      ("warehouse", "SCAN scan-2 2 AKE1 S2", "OK seal_changed"),
      ("warehouse", "CONFIRM confirm-2 2", "ERR ended seal_changed"),
      ("warehouse", "HOLDER AKE1", "OK ramp -"),
      ("warehouse", "STATUS 2", "OK 2 AKE1 ramp warehouse seal_changed T T AKE1/S2 AKE1/S2"),
    ])

    // Only the holder can record it, and only under an ID that's still free.
    expect_replies([
      ("warehouse", "RESEAL theirs AKE1 S1 inspected", "ERR not_holder"),
      ("ramp", "RESEAL early AKE1 S2 inspected", "ERR already_open 2"),
      ("ramp", "RESEAL same AKE1 S1 damaged", "ERR same_seal"),
      ("ramp", "RESEAL inspect AKE1 S2 transfer", "ERR bad_arguments"),
      ("ramp", "RESEAL inspect AKE1 S2 inspected", "OK 2"),
      ("ramp", "RESEAL inspect AKE1 S2 damaged", "ERR id_reused"),
    ])

    // It changes hands under the new seal, which adds no entry.
    expect_replies([
      ("ramp", "OPEN again AKE1 warehouse", "OK 3"),
      ("warehouse", "SCAN scan-3 3 AKE1 S2", "OK awaiting_scans"),
      ("ramp", "SCAN scan-3 3 AKE1 S2", "OK awaiting_confirmation"),
      ("warehouse", "CONFIRM confirm-3 3", "OK transferred"),
      ("warehouse", "SEALS AKE1", "OK 2\n2 S2 ramp inspected T 2\n{first}"),
    ])
  })
}

test "scans that differ are a mismatch, even if neither is the seal on record" {
  with_server(() => {
    transfer_to_ramp()
    expect_replies([
      ("ramp", "RESEAL inspect AKE1 S2 inspected", "OK 2"),
      ("ramp", "OPEN back AKE1 warehouse", "OK 2"),
      ("ramp", "SCAN scan-2 2 AKE1 s2", "OK awaiting_scans"),
      ("warehouse", "SCAN scan-2 2 AKE1 S1", "OK seal_mismatch"),
    ])
  })
}

test "a late repeat doesn't bring an old seal back" {
  with_server(() => {
    transfer_to_ramp()
    expect_replies([
      ("ramp", "RESEAL inspect AKE1 S2 inspected", "OK 2"),
      ("ramp", "OPEN back AKE1 warehouse", "OK 2"),
      ("ramp", "SCAN scan-2 2 AKE1 S2", "OK awaiting_scans"),
      ("warehouse", "SCAN scan-2 2 AKE1 S2", "OK awaiting_confirmation"),
      ("warehouse", "CONFIRM confirm 2", "OK transferred"),
      ("warehouse", "RESEAL pack AKE1 S3 packed", "OK 3"),
    ])

    power_loss()
    start([])
    log = "OK 3\n3 S3 warehouse packed T 2\n2 S2 ramp inspected T 1\n{first}"
    expect_replies([
      ("ramp", "RESEAL inspect AKE1 S2 inspected", "OK 2"),
      ("ramp", "SEALS AKE1", log),
      ("ramp", "SEALS AKE1 2", "OK 1\n{first}"),
      ("ramp", "SEALS AKE1 1", "OK 0"),
    ])
  })
}

test "a container can be sealed before its first handover, even with another's or an earlier seal" {
  with_server(() => {
    transfer_to_ramp()
    expect_replies([
      ("warehouse", "REGISTER register-2 AKE2", "OK"),
      ("warehouse", "SEALS AKE2", "OK 0"),
      ("warehouse", "RESEAL a AKE2 S1 packed", "OK 1"),
      ("warehouse", "RESEAL b AKE2 S2 correction", "OK 2"),
      ("warehouse", "RESEAL c AKE2 S1 correction", "OK 3"),
      (
        "warehouse",
        "SEALS AKE2 3",
        "OK 2\n2 S2 warehouse correction T -\n1 S1 warehouse packed T -",
      ),
    ])
  })
}

test "a seal may have a colon, or be just a dash, and is shown as it was scanned" {
  with_server(() => {
    open_handover()
    expect_replies([
      ("warehouse", "SCAN scan 1 AKE1 S:1", "OK awaiting_scans"),
      ("ramp", "SCAN scan 1 AKE1 -", "OK seal_mismatch"),
      ("warehouse", "TRACE -", "OK 1\n1 AKE1 warehouse ramp seal_mismatch T T AKE1/S:1 AKE1/-"),
      ("warehouse", "RESEAL pack AKE1 S:1 packed", "OK 1"),
      ("warehouse", "SEALS AKE1", "OK 1\n1 S:1 warehouse packed T 1"),
    ])
  })
}

test "when scanners record one seal at once, it gets one entry, and a repeat gets its number" {
  with_server(() => {
    expect ask("ramp", "REGISTER register AKE1") == "OK"
    replies = simulate(only: [], () => {
      tasks.map_index(3, n => ask("ramp", "RESEAL {n % 2} AKE1 S1 packed", "scanner {n}"))
    })

    expect replies == ["OK 1", "ERR same_seal", "OK 1"]
      or replies == ["ERR same_seal", "OK 1", "ERR same_seal"]
    expect_replies([("airline", "SEALS AKE1", "OK 1\n1 S1 ramp packed T -")])
  })
}

test "when a RESEAL races an OPEN, the handover is held to the seal that's then on record" {
  with_server(() => {
    expect ask("warehouse", "REGISTER register AKE1") == "OK"
    expect ask("warehouse", "RESEAL pack AKE1 S1 packed") == "OK 1"
    (resealed, opened) = simulate(
      only: [],
      () => tasks.all(
        () => ask("warehouse", "RESEAL inspect AKE1 S2 inspected", "first"),
        () => ask("warehouse", "OPEN open AKE1 ramp", "second"),
      ),
    )
    expect opened == "OK 1"
    expect ask("warehouse", "SCAN scan 1 AKE1 S1") == "OK awaiting_scans"
    replies = (resealed, ask("ramp", "SCAN scan 1 AKE1 S1"))
    expect replies == ("OK 2", "OK seal_changed")
      or replies == ("ERR already_open 1", "OK awaiting_confirmation")
  })
}
