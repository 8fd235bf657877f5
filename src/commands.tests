// These never run the expiry job, so they show what commands do when that job is late.
import ./desk { Desk }

fn ready_to_confirm() -> Desk {
  var office = Desk {}
  office.write("warehouse", "REGISTER", "AKE1")
  office.write("warehouse", "OPEN", "AKE1 ramp")
  office.write("warehouse", "SCAN", "1 AKE1 S1")
  office.write("ramp", "SCAN", "1 AKE1 S1")
  office
}

test "a confirmation just before the deadline is in time, and the transfer never expires" {
  var office = ready_to_confirm()
  office.now += 15m - 1ms
  expect office.send("ramp", "CONFIRM a 1") == "OK transferred"
  office.now += 1h
  expect office.send("warehouse", "CANCEL a 1") == "ERR ended transferred"
  expect office.send("ramp", "HOLDER AKE1") == "OK ramp -"
}

test "a confirmation at the deadline is too late, even if the clock then goes back" {
  var office = ready_to_confirm()
  office.now += 15m
  expect office.send("ramp", "CONFIRM a 1") == "ERR ended expired"
  office.now -= 15m
  expect office.send("ramp", "CONFIRM b 1") == "ERR ended expired"
  expect office.send("ramp", "HOLDER AKE1") == "OK warehouse -"
}

test "an overdue handover doesn't block the next one, and ends as of its deadline" {
  var office = ready_to_confirm()
  office.now += 2h
  expect office.send("warehouse", "OPEN a AKE1 airline") == "OK 2"
  expect office.send("ramp", "STATUS 1")
    == "OK 1 AKE1 warehouse ramp expired 1970-01-01T00:00:00.000Z 1970-01-01T00:15:00.000Z AKE1/S1 AKE1/S1"
}

test "a confirmation at the opening time isn't too early" {
  var office = ready_to_confirm()
  expect office.send("ramp", "CONFIRM a 1") == "OK transferred"
}

test "a write just before the opening time expires the handover for good, as of its deadline" {
  (crew, request, reply): (Crew, Str, Str) = each(
    ("ramp", "CONFIRM a 1", "ERR ended expired"),
    ("ramp", "SCAN a 1 AKE1 S1", "ERR ended expired"),
    ("warehouse", "CANCEL a 1", "ERR ended expired"),
    ("warehouse", "OPEN a AKE1 airline", "OK 2"),
    ("warehouse", "RESEAL a AKE1 S2 damaged", "OK 1"),
    ("airline", "CANCEL a 1", "ERR not_party"),
    ("airline", "OPEN a AKE1 ramp", "ERR not_holder"),
  )
  var office = ready_to_confirm()
  office.now -= 1ms
  expect office.send(crew, request) == reply

  office.now += 1m
  expect office.send("ramp", "CONFIRM b 1") == "ERR ended expired"
  times = "1970-01-01T00:00:00.000Z 1970-01-01T00:15:00.000Z"
  expect office.send("ramp", "STATUS 1")
    == "OK 1 AKE1 warehouse ramp expired {times} AKE1/S1 AKE1/S1"
}

test "a container's first transfer puts the seal on record, and a later one adds nothing" {
  var office = ready_to_confirm()
  expect office.send("airline", "SEALS AKE1") == "OK 0"

  office.now += 1m
  office.write("ramp", "CONFIRM", "1")
  log = "OK 1\n1 S1 warehouse transfer 1970-01-01T00:01:00.000Z 1"
  expect office.send("airline", "SEALS AKE1") == log

  office.write("ramp", "OPEN", "AKE1 airline")
  for crew in ["ramp", "airline"] { office.write(crew, "SCAN", "2 AKE1 S1") }
  office.write("airline", "CONFIRM", "2")
  expect office.send("airline", "SEALS AKE1") == log
}

test "scans that agree put no seal on record unless the container is transferred" {
  var office = ready_to_confirm()
  office.now += each(0s, 15m)
  _ = office.send(each("warehouse", "ramp"), "CANCEL a 1")
  expect office.send("airline", "SEALS AKE1") == "OK 0"
}

test "a RESEAL is refused for the first reason that's true, and seals are compared exactly" {
  var office = ready_to_confirm()
  office.write("ramp", "CONFIRM", "1")
  office.write("ramp", "OPEN", "AKE1 airline")
  expect office.send("airline", "RESEAL a AKE2 S1 packed") == "ERR unknown_container"
  expect office.send("airline", "RESEAL b AKE1 S1 packed") == "ERR not_holder"
  expect office.send("ramp", "RESEAL a AKE1 S1 packed") == "ERR already_open 2"
  office.write("ramp", "CANCEL", "2")
  expect office.send("ramp", "RESEAL b AKE1 S1 packed") == "ERR same_seal"
  expect office.send("ramp", "RESEAL c AKE1 {each("s1", "S01")} packed") == "OK 2"
}

test "a RESEAL at the deadline ends the handover for good, even if the clock then goes back" {
  var office = ready_to_confirm()
  office.now += 15m - 1ms
  expect office.send("warehouse", "RESEAL a AKE1 S2 damaged") == "ERR already_open 1"
  office.now += 1ms
  expect office.send("warehouse", "RESEAL b AKE1 S2 damaged") == "OK 1"

  office.now -= 15m
  expect office.send("ramp", "CONFIRM a 1") == "ERR ended expired"
  expect office.send("ramp", "SEALS AKE1")
    == "OK 1\n1 S2 warehouse damaged 1970-01-01T00:15:00.000Z 1"
}
