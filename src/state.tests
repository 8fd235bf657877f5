// These tests break each rule in `State.rules` on purpose, which the commands never do.
import ./desk { Desk }

// Returns whether the rules allow this edit. Before it, handover 1 has taken AKE1 from the
// warehouse to the ramp crew, 2 has taken it back, and 3 waits for the ramp crew to confirm.
fn is_allowed(make_edit: fn(edit Desk)) -> Bool {
  var desk = Desk {}
  desk.write("warehouse", "REGISTER", "AKE1")
  desk.write("warehouse", "REGISTER", "AKE2")
  for (id, from, to) in [
    (1, "warehouse", "ramp"),
    (2, "ramp", "warehouse"),
    (3, "warehouse", "ramp"),
  ] {
    desk.write(from, "OPEN", "AKE1 {to}")
    for crew in [from, to] { desk.write(crew, "SCAN", "{id} AKE1 S1") }
    if id < 3 { desk.write(to, "CONFIRM", "{id}") }
  }

  is_allowed_at(desk, make_edit)
}

fn is_allowed_at(take desk: Desk, make_edit: fn(edit Desk)) -> Bool {
  before = copy desk.state
  var tx = saved_state.fake_tx("", desk.now)
  make_edit(edit desk)
  saved_state.run_rules(before, desk.state, edit tx)
  tx.broken_rule is none
}

fn give(edit desk: Desk, number: ContainerNumber, holder: Crew) {
  expect desk.state.containers.update(number, container => {
    container.holder = holder
    container.open_handover = none
  })
}

test "a container changes hands only by its own handover, and only to the receiver" {
  expect is_allowed(desk => desk.write("ramp", "CONFIRM", "3"))
  expect not is_allowed(desk => give(edit desk, "AKE1", "ramp"))
  expect not is_allowed(desk => desk.state.containers.remove("AKE2"))
  for (verb, number, holder) in [
    ("CANCEL", "AKE1", "ramp"),
    ("CONFIRM", "AKE1", "airline"),
    ("CONFIRM", "AKE2", "ramp"),
  ] {
    expect not is_allowed(desk => {
      desk.write("ramp", verb, "3")
      give(edit desk, number, holder)
    })
  }
}

test "a handover can't be opened by another crew, or beside one that's open" {
  expect is_allowed(desk => desk.write("warehouse", "OPEN", "AKE2 ramp"))
  for (number, sender) in [("AKE2", "ramp"), ("AKE1", "warehouse")] {
    forged = handover.open(number, sender, "airline", Moment.epoch(), 15m)
    expect not is_allowed(desk => desk.state.handovers.put(HandoverId(4), forged))
  }
}

test "an ended handover and a receipt can't be removed" {
  expect not is_allowed(desk => desk.state.handovers.remove(HandoverId(1)))
  expect not is_allowed(desk => desk.state.receipts.remove(("warehouse", "auto-1")))
}

test "a handover can't be recorded as ending before it opened" {
  length = each(0s, -1ms)
  var forged = handover.open("AKE1", "warehouse", "ramp", Moment.epoch(), length)
  forged.expire()
  expect is_allowed(desk => desk.state.handovers.put(HandoverId(3), forged)) == (length == 0s)
}

test "a container doesn't change hands under another seal, even if both sides scanned it" {
  var desk = Desk {}
  desk.write("warehouse", "REGISTER", "AKE1")
  desk.write("warehouse", "RESEAL", "AKE1 S1 packed")
  desk.write("warehouse", "OPEN", "AKE1 ramp")

  // These scans are taken as if no seal were on record.
  seal: SealNumber = each("S1", "S2")
  expect desk.state.handovers.update(HandoverId(1), pending => {
    scan = handover.Scan { container: "AKE1", seal }
    for crew in ["warehouse", "ramp"] { pending.take_step(crew, :scan(scan), none, desk.now) }
  })

  expect is_allowed_at(desk, it => it.write("ramp", "CONFIRM", "1")) == (seal == "S1")
}

fn add_entry(edit desk: Desk, number: ContainerNumber, crew: Crew, reason: seals.Reason) {
  var container = desk.state.containers.get(number) else panic("it's registered")
  container.seal_count += 1
  entry = SealEntry { seal: "S2", crew, reason, at: desk.now, handover: none }
  desk.state.seals.insert((number, container.seal_count), entry)
  desk.state.containers.put(number, container)
}

test "the seal on record changes only by a new entry from the holder, between handovers" {
  expect is_allowed(desk => add_entry(edit desk, "AKE2", "warehouse", :reseal(:packed)))
  expect not is_allowed(desk => add_entry(edit desk, "AKE2", "ramp", :reseal(:packed)))
  expect not is_allowed(desk => add_entry(edit desk, "AKE2", "warehouse", :transfer))
  expect not is_allowed(desk => add_entry(edit desk, "AKE1", "warehouse", :reseal(:packed)))
  for reason in [seals.Reason.transfer, :reseal(:packed)] {
    expect not is_allowed(desk => {
      desk.write("ramp", "CONFIRM", "3")
      add_entry(edit desk, "AKE1", "warehouse", reason)
    })
  }

  expect not is_allowed(desk => {
    expect desk.state.containers.update("AKE1", container => { container.seal_count = 0 })
  })
}

test "an entry in a log of seals can't be changed or removed" {
  expect not is_allowed(desk => desk.state.seals.remove(("AKE1", 1)))
  expect not is_allowed(desk => {
    expect desk.state.seals.update(("AKE1", 1), entry => { entry.seal = "S2" })
  })
}
