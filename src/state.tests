// These tests break each rule in `State.rules` on purpose, which the commands never do.
import ./desk { Desk }

// Returns whether the rules allow this edit. Before it, handover 1 has taken AKE1 from the
// warehouse to the ramp crew, 2 has taken it back, and 3 waits for the ramp crew to confirm.
fn is_allowed(make_edit: fn(edit Desk)) -> Bool {
  var office = Desk {}
  office.write("warehouse", "REGISTER", "AKE1")
  office.write("warehouse", "REGISTER", "AKE2")
  for (id, from, to) in [
    (1, "warehouse", "ramp"),
    (2, "ramp", "warehouse"),
    (3, "warehouse", "ramp"),
  ] {
    office.write(from, "OPEN", "AKE1 {to}")
    for crew in [from, to] { office.write(crew, "SCAN", "{id} AKE1 S1") }
    if id < 3 { office.write(to, "CONFIRM", "{id}") }
  }

  before = copy office.state
  var tx = saved_state.fake_tx("", office.now)
  make_edit(edit office)
  saved_state.run_rules(before, office.state, edit tx)
  tx.broken_rule is none
}

fn give(edit office: Desk, number: ContainerNumber, holder: Crew) {
  office.state.containers.put(number, Container { holder })
}

test "a container changes hands only by its own handover, and only to the receiver" {
  expect is_allowed(office => office.write("ramp", "CONFIRM", "3"))
  expect not is_allowed(office => give(edit office, "AKE1", "ramp"))
  expect not is_allowed(office => office.state.containers.remove("AKE2"))
  for (verb, number, holder) in [
    ("CANCEL", "AKE1", "ramp"),
    ("CONFIRM", "AKE1", "airline"),
    ("CONFIRM", "AKE2", "ramp"),
  ] {
    expect not is_allowed(office => {
      office.write("ramp", verb, "3")
      give(edit office, number, holder)
    })
  }
}

test "a handover can't be opened by another crew, or beside one that's open" {
  expect is_allowed(office => office.write("warehouse", "OPEN", "AKE2 ramp"))
  for (number, sender) in [("AKE2", "ramp"), ("AKE1", "warehouse")] {
    forged = handover.open(number, sender, "airline", Moment.epoch(), 15m)
    expect not is_allowed(office => office.state.handovers.put(HandoverId(4), forged))
  }
}

test "an ended handover and a receipt can't be removed" {
  expect not is_allowed(office => office.state.handovers.remove(HandoverId(1)))
  expect not is_allowed(office => office.state.receipts.remove(("warehouse", "auto-1")))
}
