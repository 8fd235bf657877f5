// What scanners are told stays true, whatever fails. A test with `simulate` runs many times, with a
// different fault inside it: a crash, a power loss, a full disk or a failed sync, at each write and
// sync in turn.
import tasks
import server/scenarios { power_loss, set_disk_fault, start, write_bytes }
import ./scanners { ask, expect_replies, open_and_scan, open_handover, send, token }
import ./server { with_server }

with scenarios

test "whatever fails, a transfer happens whole or not at all, and a repeat completes it once" {
  with_server(() => {
    open_and_scan()
    reply = simulate(() => ask("ramp", "CONFIRM confirm 1"))

    holder = ask("airline", "HOLDER AKE1")
    status = ask("airline", "STATUS 1")
    was_saved = holder == "OK ramp -" and status.contains(" transferred ")
    was_dropped = holder == "OK warehouse 1" and status.contains(" awaiting_confirmation ")
    expect was_saved or (was_dropped and (reply == "" or reply == "ERR try_again"))
    log = "OK 1\n1 S1 warehouse transfer T 1"
    expect_replies([("airline", "SEALS AKE1", if was_saved { log } else { "OK 0" })])

    expect ask("ramp", "CONFIRM confirm 1") == "OK transferred"
    power_loss()
    start([])
    expect ask("airline", "HOLDER AKE1") == "OK ramp -"
    expect_replies([("airline", "SEALS AKE1", log)])
  })
}

test "whatever fails, a scanner that repeats its requests opens one handover, and loses no scan" {
  with_server(() => {
    expect ask("warehouse", "REGISTER register AKE1") == "OK"
    simulate(() => {
      if ask("warehouse", "OPEN open AKE1 ramp") == "OK 1" {
        _ = ask("warehouse", "SCAN scan 1 AKE1 S1")
      }
    })

    expect ask("warehouse", "OPEN open AKE1 ramp") == "OK 1"
    expect ask("warehouse", "SCAN scan 1 AKE1 S1") == "OK awaiting_scans"
    expect ask("ramp", "SCAN scan 1 AKE1 S2") == "OK seal_mismatch"
    expect ask("ramp", "HISTORY AKE1").lines().size == 2
  })
}

test "whatever fails, a transfer that a query or a repeat has shown is never taken back" {
  with_server(() => {
    open_and_scan()
    (reply, repeat, holder) = simulate(
      () => tasks.all(
        () => ask("ramp", "CONFIRM confirm 1", "first"),
        () => ask("ramp-spare", "CONFIRM confirm 1", "second"),
        () => ask("airline", "HOLDER AKE1", "watcher"),
      )
    )

    power_loss()
    start([])
    if reply == "OK transferred" or repeat == "OK transferred" or holder == "OK ramp -" {
      expect ask("airline", "HOLDER AKE1") == "OK ramp -"
    }
  })
}

test "while a transfer is on its way to a slow disk, nobody is told of it" {
  with_server(() => {
    open_and_scan()
    for (connection, crew) in [("first", "ramp"), ("second", "ramp"), ("watcher", "airline")] {
      expect send(connection, "AUTH {token(crew)}") == "OK {crew}"
    }

    set_disk_fault(:slow(3s))
    for connection in ["first", "second"] {
      expect write_bytes(connection, "CONFIRM confirm 1\n", 500ms).bytes() == ""
    }

    expect send("watcher", "HOLDER AKE1") == "OK warehouse 1"
    for connection in ["first", "second"] {
      expect write_bytes(connection, "", 10s).bytes() == "OK transferred\n"
    }

    expect send("watcher", "HOLDER AKE1") == "OK ramp -"
  })
}

test "whatever fails, a disagreement that was reported stays on record, and custody stays put" {
  with_server(() => {
    open_handover()
    expect ask("warehouse", "SCAN scan 1 AKE1 S1") == "OK awaiting_scans"
    reply = simulate(() => ask("ramp", "SCAN scan 1 AKE1 S2"))

    power_loss()
    start([])
    status = ask("airline", "STATUS 1")
    was_saved = status.contains(" seal_mismatch ") and status.ends_with(" AKE1/S1 AKE1/S2")
    was_dropped = status.contains(" awaiting_scans ") and status.ends_with(" scanned -")
    expect was_saved or (was_dropped and (reply == "" or reply == "ERR try_again"))
    found = "OK 1\n{status.trim_prefix("OK ")}"
    expect ask("warehouse", "TRACE S1") == found
    for seal in ["S1", "S2"] {
      expect ask("ramp", "TRACE {seal}") == if was_saved { found[..] } else { "OK 0" }
    }

    expect ask("ramp", "SCAN scan 1 AKE1 S2") == "OK seal_mismatch"
    expect ask("airline", "HOLDER AKE1") == "OK warehouse -"
  })
}

test "whatever fails, a new seal that was reported stays on record, and a repeat adds it once" {
  with_server(() => {
    expect ask("ramp", "REGISTER register AKE1") == "OK"
    reply = simulate(() => ask("ramp", "RESEAL pack AKE1 S1 packed"))

    power_loss()
    start([])
    log = "OK 1\n1 S1 ramp packed T -"
    if reply != "" and reply != "ERR try_again" {
      expect reply == "OK 1"
      expect_replies([("airline", "SEALS AKE1", log)])
    }

    expect_replies([
      ("ramp", "RESEAL pack AKE1 S1 packed", "OK 1"),
      ("ramp", "RESEAL again AKE1 S1 packed", "ERR same_seal"),
      ("airline", "SEALS AKE1", log),
    ])
  })
}
