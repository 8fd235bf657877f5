// The requests that write. Nothing here waits, and a refused command changes nothing, except
// that it may expire an overdue handover.
import ./handover { Ending, Handover, Step }
import ./names { ContainerNumber, Crew, HandoverId, SealNumber }
import ./protocol { Command }
import ./refusal { Refusal }
import ./seals { ResealReason, SealEntry }
import ./state { Container, State }

pub type TimeAllowed = Duration where it > 0s

// The operator's settings that commands go by.
pub data Policy { crews: List<Crew>, expire_after: TimeAllowed }

// Returns the reply.
pub fn run(edit state: State, policy: Policy, crew: Crew, command: Command, now: Moment) -> Text {
  match command {
    :register(container) => {
      register(edit state, crew, container)
      "OK"
    }
    :open(container, receiver) => "OK {open(edit state, policy, crew, container, receiver, now)}"
    :step(id, step) => "OK {take_step(edit state, crew, id, step, now).status()}"
    :reseal(container, seal, reason) =>
      "OK {reseal(edit state, crew, container, seal, reason, now)}"
  }
}

fn register(edit state: State, crew: Crew, number: ContainerNumber) {
  if state.containers.has(number) { fail Refusal.already_registered }
  state.containers.insert(number, Container { holder: crew })
}

fn open(
  edit state: State,
  policy: Policy,
  crew: Crew,
  number: ContainerNumber,
  receiver: Crew,
  now: Moment,
) -> HandoverId {
  container = idle_container(edit state, crew, number, now)
  if not policy.crews.has(receiver) { fail Refusal.unknown_crew }
  opened = handover.open(number, crew, receiver, now, policy.expire_after)

  state.handover_count += 1
  id = HandoverId(state.handover_count)
  state.handovers.insert(id, opened)
  state.containers.put(number, Container { ..container, open_handover: id })
  id
}

// Returns the new entry's number.
fn reseal(
  edit state: State,
  crew: Crew,
  number: ContainerNumber,
  seal: SealNumber,
  reason: ResealReason,
  now: Moment,
) -> Int {
  var container = idle_container(edit state, crew, number, now)
  if state.seal_on_record(number) == seal { fail Refusal.same_seal }

  newest_first = state.handovers.all_with_key(it => it.container, number).reversed()
  latest = newest_first.limit(1).keys().first()
  entry = SealEntry { seal, crew, reason: :reseal(reason), at: now, handover: latest }

  container.seal_count += 1
  state.seals.insert((number, container.seal_count), entry)
  state.containers.put(number, container)
  container.seal_count
}

// Returns the container if the crew holds it and it has no open handover, and otherwise refuses.
fn idle_container(
  edit state: State,
  crew: Crew,
  number: ContainerNumber,
  now: Moment,
) -> Container {
  if state.containers.get(number)?.open_handover is some(earlier) {
    expire_if_overdue(edit state, earlier, now)
  }

  container = state.containers.get(number) else fail Refusal.unknown_container
  if crew != container.holder { fail Refusal.not_holder }
  if container.open_handover is some(pending) { fail Refusal.already_open(pending) }
  container
}

fn take_step(edit state: State, crew: Crew, id: HandoverId, step: Step, now: Moment) -> Handover {
  expire_if_overdue(edit state, id, now)

  var current = state.handovers.get(id) else fail Refusal.unknown_handover
  current.take_step(crew, step, state.seal_on_record(current.container), now)
  save(edit state, id, current)
  current
}

// A background job calls this at each deadline. Commands call it too, since the job can run late,
// and doesn't notice a clock that's set back. Expiry is saved, and not worked out at each read, so
// that changing the clock can't undo it.
pub fn expire_if_overdue(edit state: State, id: HandoverId, now: Moment) {
  // It expires this handover if it's overdue, and changes no other.
  claim every number: HandoverId {
    if number == id
        and (old state).handovers.row(id) is some(was)
        and was.ending is none
        and not was.is_in_time(now) {
      state.handovers.row(id) is some(current) and current.has_expired_from(was)
    } else {
      state.handovers.row(number) == (old state).handovers.row(number)
    }
  }

  // Expiry never moves custody.
  claim if (old state).is_valid() {
    every number: ContainerNumber {
      state.containers.row(number)?.holder == (old state).containers.row(number)?.holder
    }
  }

  // Nor does it change a log of seals.
  claim identical(state.seals, (old state).seals)

  var current = state.handovers.get(id) else return
  if not current.is_overdue(now) { return }
  current.expire()
  save(edit state, id, current)
}

// Saves a handover that was open. If it has ended, this is where custody moves or stays.
fn save(edit state: State, id: HandoverId, changed: Handover) {
  state.handovers.put(id, changed)
  Ending { outcome, at } = changed.ending else return

  var container = state.containers.get(changed.container) else panic("it's registered")
  container.open_handover = none
  if outcome is :transferred {
    container.holder = changed.receiver
    if container.seal_count == 0 {
      seal = changed.sender_scan?.seal else panic("a transfer has both scans")
      first = SealEntry { seal, crew: changed.sender, reason: :transfer, at, handover: id }
      container.seal_count = 1
      state.seals.insert((changed.container, 1), first)
    }
  }

  state.containers.put(changed.container, container)
}
