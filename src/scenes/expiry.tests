// Handovers that are abandoned, and a clock that's changed.
import time
import server/scenarios { day, move_clock, power_loss, wait }
import ./scanners { ask, expect_replies, open_and_scan, open_handover }
import ./server { restart_with, with_server }

with scenarios

test "an abandoned handover expires by itself, and setting the clock back doesn't reopen it" {
  with_server(() => {
    open_and_scan()
    move_clock(14m)
    wait(5s)
    expect ask("ramp", "HOLDER AKE1") == "OK warehouse 1"
    wait(1m)
    expect ask("ramp", "HOLDER AKE1") == "OK warehouse -"

    move_clock(-1h)
    expect ask("ramp", "CONFIRM confirm 1") == "ERR ended expired"
  })
}

test "a handover keeps its deadline through a restart with another setting" {
  with_server(() => {
    open_and_scan()
    power_loss()
    move_clock(1h)
    restart_with(["--expire-after", "2h"])
    wait(5s)
    expect ask("ramp", "STATUS 1").starts_with("OK 1 AKE1 warehouse ramp expired ")

    expect ask("warehouse", "OPEN again AKE1 ramp") == "OK 2"
    move_clock(1h)
    wait(5s)
    expect ask("ramp", "HOLDER AKE1") == "OK warehouse 2"
  })
}

test "a handover that was opened by a fast clock expires once the clock is put right" {
  ahead = each(day, 30s)
  with_server(() => {
    move_clock(ahead)
    open_and_scan()
    move_clock(-ahead)
    expect ask("ramp", "CONFIRM confirm 1") == "ERR ended expired"

    // The next one goes by the right time.
    expect ask("warehouse", "OPEN again AKE1 ramp") == "OK 2"
    expect ask("warehouse", "CANCEL cancel 2") == "OK canceled"
  })
}

test "once a fast clock is put right, a CONFIRM, an OPEN or a RESEAL expires what it opened" {
  with_server(() => {
    for n in 1..=3 { expect ask("ramp", "REGISTER register-{n} AKE{n}") == "OK" }
    expect ask("ramp", "RESEAL pack-1 AKE1 S1 packed") == "OK 1"

    move_clock(day)
    for n in 1..=3 {
      expect ask("ramp", "OPEN open-{n} AKE{n} warehouse") == "OK {n}"
    }

    expect ask("ramp", "SCAN scan 1 AKE1 S1") == "OK awaiting_scans"
    expect ask("warehouse", "SCAN scan 1 AKE1 S1") == "OK awaiting_confirmation"

    move_clock(-day)
    expect_replies([
      ("warehouse", "SCAN scan 1 AKE1 S1", "OK awaiting_confirmation"),  // This is a repeat.
      ("warehouse", "CONFIRM confirm 1", "ERR ended expired"),
      ("warehouse", "HOLDER AKE1", "OK ramp -"),
      ("ramp", "OPEN again AKE2 warehouse", "OK 4"),
      ("ramp", "RESEAL pack-3 AKE3 S3 packed", "OK 1"),
      ("ramp", "STATUS 1", "OK 1 AKE1 ramp warehouse expired T T AKE1/S1 AKE1/S1"),
      ("ramp", "STATUS 2", "OK 2 AKE2 ramp warehouse expired T T - -"),
      ("ramp", "STATUS 3", "OK 3 AKE3 ramp warehouse expired T T - -"),
    ])

    // Each has ended at its deadline.
    for number in 1..=3 {
      words = ask("ramp", "STATUS {number}").words().map(word => copy word)
      expect time.parse(words[7]) == (time.parse(words[6]) else panic("it has opened")) + 15m
    }
  })
}

test "a clock that's set back, but not to before the opening, does a handover no harm" {
  with_server(() => {
    open_handover()
    move_clock(10m)
    wait(5s)
    move_clock(-5m)
    expect_replies([
      ("warehouse", "SCAN scan 1 AKE1 S1", "OK awaiting_scans"),
      ("ramp", "SCAN scan 1 AKE1 S1", "OK awaiting_confirmation"),
      ("ramp", "CONFIRM confirm 1", "OK transferred"),
    ])
  })
}

test "a handover that's opened just after the clock is set back gets all its time, and no more" {
  with_server(() => {
    restart_with(["--expire-after", "10s"])
    expect ask("warehouse", "REGISTER register AKE1") == "OK"
    move_clock(-50s)
    expect ask("warehouse", "OPEN open AKE1 ramp") == "OK 1"
    wait(8s)
    expect ask("ramp", "SCAN scan 1 AKE1 S1") == "OK awaiting_scans"

    // The store calls the job too early, and may then take a minute to call it again.
    wait(2s)
    if each(true, false) {
      wait(1m)
    } else {
      expect ask("ramp", "CANCEL late 1") == "ERR ended expired"
    }

    expect ask("ramp", "HOLDER AKE1") == "OK warehouse -"
  })
}
