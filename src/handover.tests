const now = Moment.epoch()

fn scan(container: ContainerNumber, seal: SealNumber) -> Step { :scan(Scan { container, seal }) }

// A handover of AKE1 from the warehouse to the ramp crew, after these steps.
fn after(steps: [(Crew, Step)], on_record: SealNumber? = none) -> Handover {
  var handover = open("AKE1", "warehouse", "ramp", now, 15m)
  for (crew, step) in steps { handover.take_step(crew, step, on_record, now) }
  handover
}

fn scanned_by_both() -> Handover {
  after([("warehouse", scan("AKE1", "S1")), ("ramp", scan("AKE1", "S1"))])
}

expect open("AKE1", "ramp", "ramp", now, 15m) fails :own_crew

test "either side may scan first, and the receiver can confirm only after both" {
  (first, second) = each(("warehouse", "ramp"), ("ramp", "warehouse"))
  var handover = after([])
  expect handover.take_step("ramp", :confirm, none, now) fails :scans_missing

  handover.take_step(first, scan("AKE1", "S1"), none, now)
  expect handover.status() == "awaiting_scans"
  expect handover.take_step("ramp", :confirm, none, now) fails :scans_missing

  handover.take_step(second, scan("AKE1", "S1"), none, now)
  expect handover.status() == "awaiting_confirmation"

  handover.take_step("ramp", :confirm, none, now + 5s)
  expect handover.ending == Ending { outcome: :transferred, at: now + 5s }
}

test "the sender can't confirm, and a third crew can't do anything" {
  var handover = scanned_by_both()
  expect handover.take_step("warehouse", :confirm, none, now) fails :not_receiver

  step = each(scan("AKE1", "S1"), Step.confirm, Step.cancel)
  expect handover.take_step("airline", step, none, now) fails :not_party
  expect handover == scanned_by_both()
}

test "seals that differ at all end the handover, and both are kept" {
  seal: SealNumber = each("S2", "s1", "S01", "S11")
  handover = after([("ramp", scan("AKE1", seal)), ("warehouse", scan("AKE1", "S1"))])
  expect handover.outcome() == :seal_mismatch
  expect handover.sender_scan?.seal == "S1" and handover.receiver_scan?.seal == seal
}

test "a scan of another container ends the handover, before the other side can match it" {
  expect after([(each("warehouse", "ramp"), scan("AKE2", "S1"))]).outcome() == :container_mismatch
}

test "a side can't scan twice, to change its scan or to stand in for the other side" {
  crew: Crew = each("warehouse", "ramp")
  var handover = after([(crew, scan("AKE1", "S1"))])
  expect handover.take_step(crew, scan("AKE1", each("S1", "S2")), none, now) fails :already_scanned
}

test "either side can call it off, and nothing can follow that" {
  (crew, outcome) = each(("warehouse", Outcome.canceled), ("ramp", Outcome.declined))
  var handover = scanned_by_both()
  handover.take_step(crew, :cancel, none, now)
  expect handover.outcome() == outcome
  expect handover.take_step("ramp", :confirm, none, now) fails Refusal.ended(outcome)
}

test "only the second of two scans that agree is compared with the seal on record" {
  (first, second): (Crew, Crew) = each(("warehouse", "ramp"), ("ramp", "warehouse"))
  (first_seal, second_scan, status): (SealNumber, Step, Str) = each(
    ("S1", scan("AKE1", "S1"), "awaiting_confirmation"),
    ("S2", scan("AKE1", "S2"), "seal_changed"),
    ("s1", scan("AKE1", "s1"), "seal_changed"),
    ("S1", scan("AKE1", "S2"), "seal_mismatch"),
    ("S2", scan("AKE1", "S1"), "seal_mismatch"),
    ("S2", scan("AKE1", "S3"), "seal_mismatch"),
    ("S2", scan("AKE2", "S2"), "container_mismatch"),
  )
  var handover = after([(first, scan("AKE1", first_seal))], on_record: "S1")
  expect handover.status() == "awaiting_scans"
  handover.take_step(second, second_scan, "S1", now)
  expect handover.status() == status
}
