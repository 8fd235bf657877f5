// These never run the expiry job, so they show what commands do when that job is late.
import ./desk { Desk }

const both_sides: List<Crew> = ["warehouse", "ramp"]

test "a confirmation just before the deadline is in time, and the transfer never expires" {
  var desk = Desk.with_open_handover(scanned_by: both_sides)
  desk.now += 15m - 1ms
  expect desk.send("ramp", "CONFIRM a 1") == "OK transferred"
  desk.now += 1h
  expect desk.send("warehouse", "CANCEL a 1") == "ERR ended transferred"
  expect desk.send("ramp", "HOLDER AKE1") == "OK ramp -"
}

test "a confirmation at the deadline is too late, even if the clock then goes back" {
  var desk = Desk.with_open_handover(scanned_by: both_sides)
  desk.now += 15m
  expect desk.send("ramp", "CONFIRM a 1") == "ERR ended expired"
  desk.now -= 15m
  expect desk.send("ramp", "CONFIRM b 1") == "ERR ended expired"
  expect desk.send("ramp", "HOLDER AKE1") == "OK warehouse -"
}

test "an overdue handover doesn't block the next one, and ends as of its deadline" {
  var desk = Desk.with_open_handover(scanned_by: both_sides)
  desk.now += 2h
  expect desk.send("warehouse", "OPEN a AKE1 airline") == "OK 2"
  expect desk.send("ramp", "STATUS 1")
    == "OK 1 AKE1 warehouse ramp expired 1970-01-01T00:00:00.000Z 1970-01-01T00:15:00.000Z AKE1/S1 AKE1/S1"
}

test "a confirmation at the opening time isn't too early" {
  var desk = Desk.with_open_handover(scanned_by: both_sides)
  expect desk.send("ramp", "CONFIRM a 1") == "OK transferred"
}

test "a write just before the opening time expires the handover for good, as of its deadline" {
  (crew, request, reply): (Crew, Str, Str) = each(
    ("ramp", "CONFIRM a 1", "ERR ended expired"),
    ("ramp", "SCAN a 1 AKE1 S1", "ERR ended expired"),
    ("warehouse", "CANCEL a 1", "ERR ended expired"),
    ("warehouse", "OPEN a AKE1 airline", "OK 2"),
    ("warehouse", "RESEAL a AKE1 S2 damaged", "OK 1"),
    ("airline", "CANCEL a 1", "ERR not_party"),
    ("airline", "OPEN a AKE1 ramp", "ERR not_holder"),
  )
  var desk = Desk.with_open_handover(scanned_by: both_sides)
  desk.now -= 1ms
  expect desk.send(crew, request) == reply

  desk.now += 1m
  expect desk.send("ramp", "CONFIRM b 1") == "ERR ended expired"
  times = "1970-01-01T00:00:00.000Z 1970-01-01T00:15:00.000Z"
  expect desk.send("ramp", "STATUS 1") == "OK 1 AKE1 warehouse ramp expired {times} AKE1/S1 AKE1/S1"
}

test "a container's first transfer puts the seal on record, and a later one adds nothing" {
  var desk = Desk.with_open_handover(scanned_by: both_sides)
  expect desk.send("airline", "SEALS AKE1") == "OK 0"

  desk.now += 1m
  desk.write("ramp", "CONFIRM", "1")
  log = "OK 1\n1 S1 warehouse transfer 1970-01-01T00:01:00.000Z 1"
  expect desk.send("airline", "SEALS AKE1") == log

  desk.write("ramp", "OPEN", "AKE1 airline")
  for crew in ["ramp", "airline"] { desk.write(crew, "SCAN", "2 AKE1 S1") }
  desk.write("airline", "CONFIRM", "2")
  expect desk.send("airline", "SEALS AKE1") == log
}

test "scans that agree put no seal on record unless the container is transferred" {
  var desk = Desk.with_open_handover(scanned_by: both_sides)
  desk.now += each(0s, 15m)
  _ = desk.send(each("warehouse", "ramp"), "CANCEL a 1")
  expect desk.send("airline", "SEALS AKE1") == "OK 0"
}

test "a RESEAL is refused for the first reason that's true, and seals are compared exactly" {
  var desk = Desk.with_open_handover(scanned_by: both_sides)
  desk.write("ramp", "CONFIRM", "1")
  desk.write("ramp", "OPEN", "AKE1 airline")
  expect desk.send("airline", "RESEAL a AKE2 S1 packed") == "ERR unknown_container"
  expect desk.send("airline", "RESEAL b AKE1 S1 packed") == "ERR not_holder"
  expect desk.send("ramp", "RESEAL a AKE1 S1 packed") == "ERR already_open 2"
  desk.write("ramp", "CANCEL", "2")
  expect desk.send("ramp", "RESEAL b AKE1 S1 packed") == "ERR same_seal"
  expect desk.send("ramp", "RESEAL c AKE1 {each("s1", "S01")} packed") == "OK 2"
}

test "a RESEAL at the deadline ends the handover for good, even if the clock then goes back" {
  var desk = Desk.with_open_handover(scanned_by: both_sides)
  desk.now += 15m - 1ms
  expect desk.send("warehouse", "RESEAL a AKE1 S2 damaged") == "ERR already_open 1"
  desk.now += 1ms
  expect desk.send("warehouse", "RESEAL b AKE1 S2 damaged") == "OK 1"

  desk.now -= 15m
  expect desk.send("ramp", "CONFIRM a 1") == "ERR ended expired"
  expect desk.send("ramp", "SEALS AKE1")
    == "OK 1\n1 S2 warehouse damaged 1970-01-01T00:15:00.000Z 1"
}
