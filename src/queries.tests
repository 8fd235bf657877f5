import ./desk { Desk }
import ./names { Crew }

fn with_open_handover() -> Desk {
  var office = Desk {}
  office.write("warehouse", "REGISTER", "AKE1")
  office.write("warehouse", "OPEN", "AKE1 ramp")
  office
}

test "a handover's scans are shown only once it has ended" {
  var office = with_open_handover()
  office.write("warehouse", "SCAN", "1 AKE1 S1")
  expect office.send("ramp", "STATUS 1")
    == "OK 1 AKE1 warehouse ramp awaiting_scans 1970-01-01T00:00:00.000Z - scanned -"

  office.now += 90s
  office.write("ramp", "SCAN", "1 AKE1 S2")
  expect office.send("ramp", "STATUS 1")
    == "OK 1 AKE1 warehouse ramp seal_mismatch 1970-01-01T00:00:00.000Z 1970-01-01T00:01:30.000Z AKE1/S1 AKE1/S2"
}

test "neither side's seal is shown while a handover is open, even once both have scanned" {
  (scanners, status, scans): (List<Crew>, Str, Str) = each(
    (["warehouse"], "awaiting_scans", "scanned -"),
    (["ramp"], "awaiting_scans", "- scanned"),
    (["ramp", "warehouse"], "awaiting_confirmation", "scanned scanned"),
  )
  var office = with_open_handover()
  for crew in scanners { office.write(crew, "SCAN", "1 AKE1 S1") }

  record = "1 AKE1 warehouse ramp {status} 1970-01-01T00:00:00.000Z - {scans}"
  expect office.send("warehouse", "STATUS 1") == "OK {record}"
  expect office.send("warehouse", "HISTORY AKE1") == "OK 1\n{record}"
  expect office.send("warehouse", "HISTORY AKE1 2") == "OK 1\n{record}"
}

test "a history has just that container's handovers, newest first" {
  var office = with_open_handover()
  office.write("ramp", "SCAN", "1 AKE11 S1")
  office.write("airline", "REGISTER", "AKE11")
  expect office.send("ramp", "HISTORY AKE11") == "OK 0"

  office.write("airline", "OPEN", "AKE11 ramp")
  office.write("warehouse", "OPEN", "AKE1 airline")
  expect office.send("ramp", "HISTORY AKE1").lines() == [
    "OK 2",
    "3 AKE1 warehouse airline awaiting_scans 1970-01-01T00:00:00.000Z - - -",
    "1 AKE1 warehouse ramp container_mismatch 1970-01-01T00:00:00.000Z 1970-01-01T00:00:00.000Z - AKE11/S1",
  ]
}

test "a long history comes in pages of 100" {
  var office = with_open_handover()
  for id in 1..=101 {
    office.write("warehouse", "CANCEL", "{id}")
    office.write("warehouse", "OPEN", "AKE1 ramp")
  }

  first = office.send("ramp", "HISTORY AKE1")
  expect first.starts_with("OK 100\n102 ") and first.lines()[100].starts_with("3 ")
  second = office.send("ramp", "HISTORY AKE1 3")
  expect second.lines().map(line => line.cut(' ').0) == ["OK", "2", "1"]
  expect office.send("ramp", "HISTORY AKE1 1") == "OK 0"
}

test "a long log comes in pages of 100, and has just that container's entries" {
  var office = Desk {}
  for container in ["AKE", "AKE1", "AKE11"] {
    office.write("ramp", "REGISTER", container)
    for n in 1..=102 {
      office.write("ramp", "RESEAL", "{container} {container}-{n} packed")
    }
  }

  (before, newest, oldest) =
    each(("", 102, 3), ("9223372036854775807", 102, 3), ("102", 101, 2), ("3", 2, 1))
  var expected = "OK {newest - oldest + 1}"
  for n in reverse oldest..=newest {
    expected.add("\n{n} AKE1-{n} ramp packed 1970-01-01T00:00:00.000Z -")
  }

  expect office.send("airline", "SEALS AKE1 {before}") == expected
  expect office.send("airline", "SEALS AKE1 {each(0, 1)}") == "OK 0"
}

test "asking about something unknown is refused" {
  var office = with_open_handover()
  expect office.send("ramp", "STATUS {each(0, 2)}") == "ERR unknown_handover"
  expect office.send("ramp", "HISTORY AKE2") == "ERR unknown_container"
  expect office.send("ramp", "SEALS AKE2") == "ERR unknown_container"
}
