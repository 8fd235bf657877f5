import ./desk { Desk }
import ./names { Crew }

test "a handover's scans are shown only once it has ended" {
  var desk = Desk.with_open_handover(scanned_by: ["warehouse"])
  expect desk.send("ramp", "STATUS 1")
    == "OK 1 AKE1 warehouse ramp awaiting_scans 1970-01-01T00:00:00.000Z - scanned -"

  desk.now += 90s
  desk.write("ramp", "SCAN", "1 AKE1 S2")
  expect desk.send("ramp", "STATUS 1")
    == "OK 1 AKE1 warehouse ramp seal_mismatch 1970-01-01T00:00:00.000Z 1970-01-01T00:01:30.000Z AKE1/S1 AKE1/S2"
}

test "neither side's seal is shown while a handover is open, even once both have scanned" {
  (scanners, status, scans): (List<Crew>, Str, Str) = each(
    (["warehouse"], "awaiting_scans", "scanned -"),
    (["ramp"], "awaiting_scans", "- scanned"),
    (["ramp", "warehouse"], "awaiting_confirmation", "scanned scanned"),
  )
  var desk = Desk.with_open_handover(scanned_by: scanners)

  record = "1 AKE1 warehouse ramp {status} 1970-01-01T00:00:00.000Z - {scans}"
  expect desk.send("warehouse", "STATUS 1") == "OK {record}"
  expect desk.send("warehouse", "HISTORY AKE1") == "OK 1\n{record}"
  expect desk.send("warehouse", "HISTORY AKE1 2") == "OK 1\n{record}"
}

test "a history has just that container's handovers, newest first" {
  var desk = Desk.with_open_handover()
  desk.write("ramp", "SCAN", "1 AKE11 S1")
  desk.write("airline", "REGISTER", "AKE11")
  expect desk.send("ramp", "HISTORY AKE11") == "OK 0"

  desk.write("airline", "OPEN", "AKE11 ramp")
  desk.write("warehouse", "OPEN", "AKE1 airline")
  expect desk.send("ramp", "HISTORY AKE1").lines() == [
    "OK 2",
    "3 AKE1 warehouse airline awaiting_scans 1970-01-01T00:00:00.000Z - - -",
    "1 AKE1 warehouse ramp container_mismatch 1970-01-01T00:00:00.000Z 1970-01-01T00:00:00.000Z - AKE11/S1",
  ]
}

test "a long history comes in pages of 100" {
  var desk = Desk.with_open_handover()
  for id in 1..=101 {
    desk.write("warehouse", "CANCEL", "{id}")
    desk.write("warehouse", "OPEN", "AKE1 ramp")
  }

  first = desk.send("ramp", "HISTORY AKE1")
  expect first.starts_with("OK 100\n102 ") and first.lines()[100].starts_with("3 ")
  second = desk.send("ramp", "HISTORY AKE1 3")
  expect second.lines().map(line => line.cut(' ').0) == ["OK", "2", "1"]
  expect desk.send("ramp", "HISTORY AKE1 1") == "OK 0"
}

test "a long log comes in pages of 100, and has just that container's entries" {
  var desk = Desk {}
  for container in ["AKE", "AKE1", "AKE11"] {
    desk.write("ramp", "REGISTER", container)
    for n in 1..=102 {
      desk.write("ramp", "RESEAL", "{container} {container}-{n} packed")
    }
  }

  (before, newest, oldest) =
    each(("", 102, 3), ("9223372036854775807", 102, 3), ("102", 101, 2), ("3", 2, 1))
  var expected = "OK {newest - oldest + 1}"
  for n in reverse oldest..=newest {
    expected.add("\n{n} AKE1-{n} ramp packed 1970-01-01T00:00:00.000Z -")
  }

  expect desk.send("airline", "SEALS AKE1 {before}") == expected
  expect desk.send("airline", "SEALS AKE1 {each(0, 1)}") == "OK 0"
}

// Returns the numbers of the handovers that a TRACE lists, once it has checked their records.
fn traced(edit desk: Desk, crew: Crew, arguments: Str) -> List<Int> {
  reply = desk.send(crew, "TRACE {arguments}")
  records = reply.lines()[1..]
  expect reply.lines()[0] == "OK {records.size}"
  for record in records {
    expect desk.send(crew, "STATUS {record.cut(' ').0}") == "OK {record}"
  }

  records.map(record => record.cut(' ').0.to_int() else panic("a record begins with its number"))
}

test "a TRACE compares seals exactly, and leaves out a scan that was refused" {
  var desk = Desk.with_open_handover()
  desk.write("warehouse", "SCAN", "1 AKE1 S01")
  expect desk.send("warehouse", "SCAN again 1 AKE1 S2") == "ERR already_scanned"
  desk.write("ramp", "CANCEL", "1")
  expect traced(edit desk, "airline", "S01") == [1]
  expect traced(edit desk, "airline", each("S0", "S011", "S1", "s01", "AKE1/S01", "S2")) == []
}

test "a seal's handovers come in pages of 100" {
  var desk = Desk {}
  desk.write("warehouse", "REGISTER", "AKE1")
  var from: Crew = "warehouse", to: Crew = "ramp"
  for id in 1..=101 {
    desk.write(from, "OPEN", "AKE1 {to}")
    for crew in [from, to] { desk.write(crew, "SCAN", "{id} AKE1 S-7") }
    desk.write(to, "CONFIRM", "{id}")
    swap(edit from, edit to)
  }

  newest = List.filled_by(100, n => 101 - n)
  expect traced(edit desk, "ramp", each("S-7", "S-7 102", "S-7 9223372036854775807")) == newest
  expect traced(edit desk, "ramp", "S-7 2") == [1]
  for before in 0..=1 { expect traced(edit desk, "ramp", "S-7 {before}") == [] }
}

test "a TRACE finds an open handover only for a crew that has scanned that seal for it" {
  scanners: List<Crew> = each(["warehouse"], ["ramp"], ["ramp", "warehouse"])
  var desk = Desk.with_open_handover(scanned_by: scanners)

  asker: Crew = each("warehouse", "ramp", "airline")
  expected: List<Int> = if scanners.has(asker) { [1] } else { [] }
  expect traced(edit desk, asker, "S1") == expected
  expect traced(edit desk, asker, "S1 2") == expected
  expect traced(edit desk, asker, "S1 1") == []
  expect traced(edit desk, asker, "S2") == []

  desk.now += 15m
  desk.run_expiry_job()
  expect traced(edit desk, asker, "S1") == [1]
}

test "open and ended handovers share a page, and a hidden one takes no place in it" {
  var desk = Desk {}
  for id in 1..=202 {
    desk.write("warehouse", "REGISTER", "AKE{id}")
    desk.write("warehouse", "OPEN", "AKE{id} ramp")
    desk.write("warehouse", "SCAN", "{id} AKE{id} S1")
    if id % 2 == 1 { desk.write("ramp", "CANCEL", "{id}") }
  }

  expect traced(edit desk, "warehouse", "S1") == List.filled_by(100, n => 202 - n)
  expect traced(edit desk, "warehouse", "S1 103") == List.filled_by(100, n => 102 - n)
  expect traced(edit desk, "warehouse", "S1 3") == [2, 1]
  expect traced(edit desk, "ramp", "S1") == List.filled_by(100, n => 201 - 2 * n)
  expect traced(edit desk, "ramp", "S1 3") == [1]
}

test "asking about something unknown is refused" {
  var desk = Desk.with_open_handover()
  expect desk.send("ramp", "STATUS {each(0, 2)}") == "ERR unknown_handover"
  expect desk.send("ramp", "HISTORY AKE2") == "ERR unknown_container"
  expect desk.send("ramp", "SEALS AKE2") == "ERR unknown_container"
}
