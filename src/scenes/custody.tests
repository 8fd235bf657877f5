// Who holds a container, and how a handover moves it.
import tasks
import server/scenarios { power_loss, start }
import ./scanners { ask, expect_replies, open_and_scan, open_handover }
import ./server { with_server }

with scenarios

test "the crew that registers a container holds it, even after a power failure" {
  with_server(() => {
    expect ask("ramp", "HOLDER AKE1") == "ERR unknown_container"
    expect ask("warehouse", "REGISTER w1 AKE1") == "OK"
    power_loss()
    start([])
    expect ask("ramp", "REGISTER r1 AKE1") == "ERR already_registered"
    expect ask("ramp", "HOLDER AKE1") == "OK warehouse -"
  })
}

test "when crews register a container at once, only one gets it" {
  with_server(() => {
    crews = ["warehouse", "ramp", "airline"]
    replies = simulate(only: [], () => tasks.map(crews, crew => ask(crew, "REGISTER 1 AKE1", crew)))
    expect replies.sorted() == ["ERR already_registered", "ERR already_registered", "OK"]
    winner = replies.find("OK") else panic("nobody got it")
    expect ask("ramp", "HOLDER AKE1") == "OK {crews[winner]} -"
  })
}

test "the sender holds the container until the receiver confirms" {
  with_server(() => {
    open_and_scan()
    expect ask("airline", "HOLDER AKE1") == "OK warehouse 1"
    expect ask("ramp", "OPEN early AKE1 airline") == "ERR not_holder"
    expect ask("ramp", "CONFIRM confirm 1") == "OK transferred"
    expect ask("airline", "HOLDER AKE1") == "OK ramp -"
    expect ask("warehouse", "OPEN late AKE1 airline") == "ERR not_holder"
  })
}

test "a different seal leaves custody where it was, and the holder can start again" {
  with_server(() => {
    open_handover()
    expect ask("warehouse", "SCAN scan 1 AKE1 S1") == "OK awaiting_scans"
    expect ask("ramp", "SCAN scan 1 AKE1 S2") == "OK seal_mismatch"
    expect ask("ramp", "CONFIRM confirm 1") == "ERR ended seal_mismatch"
    expect ask("ramp", "HOLDER AKE1") == "OK warehouse -"
    expect ask("warehouse", "OPEN again AKE1 ramp") == "OK 2"

    power_loss()
    start([])
    history = ask("airline", "HISTORY AKE1")
    expect history.starts_with("OK 2\n2 AKE1 warehouse ramp awaiting_scans ")
    expect history.contains("\n1 AKE1 warehouse ramp seal_mismatch ")
    expect history.ends_with(" AKE1/S1 AKE1/S2")
  })
}

test "a refused write is told why" {
  with_server(() => {
    open_handover()
    expect ask("warehouse", "REGISTER 1 AKE2") == "OK"
    for (request, reason) in [
      ("OPEN 2 AKE1 airline", "already_open 1"),
      ("OPEN 3 AKE2 nobody", "unknown_crew"),
      ("OPEN 4 AKE2 warehouse", "own_crew"),
      ("OPEN 5 AKE3 ramp", "unknown_container"),
      ("CANCEL 6 2", "unknown_handover"),
    ] {
      expect ask("warehouse", request) == "ERR {reason}"
    }
  })
}

test "an OPEN is refused for its container before its receiver is looked at" {
  with_server(() => {
    open_handover()
    expect_replies([
      ("ramp", "OPEN a AKE2 nobody", "ERR unknown_container"),
      ("ramp", "OPEN b AKE1 nobody", "ERR not_holder"),
      ("warehouse", "OPEN a AKE1 nobody", "ERR already_open 1"),
      ("warehouse", "OPEN b AKE1 warehouse", "ERR already_open 1"),
    ])
  })
}

test "when two scanners open a handover of one container at once, only one succeeds" {
  with_server(() => {
    expect ask("warehouse", "REGISTER register AKE1") == "OK"
    replies = simulate(only: [], () => {
      tasks.map(["ramp", "airline"], to => ask("warehouse", "OPEN {to} AKE1 {to}", to))
    })

    expect replies.sorted() == ["ERR already_open 1", "OK 1"]
  })
}

test "when one side confirms as the other cancels, both are told the same ending" {
  with_server(() => {
    open_and_scan()
    replies = simulate(
      only: [],
      () => tasks.all(
        () => ask("ramp", "CONFIRM end 1", "receiver"),
        () => ask("warehouse", "CANCEL end 1", "sender"),
      ),
    )
    holder = ask("airline", "HOLDER AKE1")
    expect (replies == ("OK transferred", "ERR ended transferred") and holder == "OK ramp -")
      or (replies == ("ERR ended canceled", "OK canceled") and holder == "OK warehouse -")
  })
}

test "a scan that arrives after a CANCEL is refused, and isn't recorded" {
  with_server(() => {
    open_handover()
    expect_replies([
      ("warehouse", "CANCEL cancel 1", "OK canceled"),
      ("ramp", "SCAN scan 1 AKE1 S1", "ERR ended canceled"),
      ("ramp", "STATUS 1", "OK 1 AKE1 warehouse ramp canceled T T - -"),
      ("ramp", "TRACE S1", "OK 0"),
    ])
  })
}
