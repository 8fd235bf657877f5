// One handover of one container, from its opening to its ending. Other modules can't write its
// fields, so they can only move it along by `take_step` and `expire`.
must not panic

import server/store
import ./names { ContainerNumber, Crew, SealNumber }
import ./refusal { Refusal }

// The two numbers that a crew read from the container in front of it.
pub data Scan { container: ContainerNumber, seal: SealNumber }

pub type Step = scan(Scan) | confirm | cancel

// Custody moves only with the first of these.
pub type Outcome =
  | transferred
  | seal_mismatch       // The two sides scanned different seals.
  | container_mismatch  // One side scanned a container that the handover isn't for.
  | canceled            // The sender called it off.
  | declined            // The receiver called it off.
  | expired             // Nothing else had ended it by the time that it was overdue.
  | seal_changed        // The two sides scanned the same seal, but another was on record.

pub data Ending { outcome: Outcome, at: Moment }

pub type Handover {
  pub readonly container: ContainerNumber,
  pub readonly sender: Crew,
  pub readonly receiver: Crew,
  pub readonly opened_at: Moment,
  pub readonly deadline: Moment,
  pub readonly sender_scan: Scan? = none,
  pub readonly receiver_scan: Scan? = none,
  pub readonly ending: Ending? = none,
}
  claim @sender != @receiver

  // A transfer means that both sides scanned this container and the same seal, and it was in time.
  claim if @ending is some(ending) and ending.outcome is :transferred {
    @sender_scan?.container == @container
      and @receiver_scan == @sender_scan
      and ending.at < @deadline
  }

  // Different seals for this container are always on record as a disagreement, and only they are.
  claim (@ending?.outcome == :seal_mismatch)
    == (@sender_scan?.container == @container
      and @receiver_scan?.container == @container
      and @sender_scan?.seal != @receiver_scan?.seal)

  // The same goes for a scan of another container.
  claim (@ending?.outcome == :container_mismatch)
    == ((@sender_scan is some(sent) and sent.container != @container)
      or (@receiver_scan is some(got) and got.container != @container))

pub Handover is store.Row

pub fn open(
  container: ContainerNumber,
  sender: Crew,
  receiver: Crew,
  now: Moment,
  time_allowed: Duration,
) -> Handover {
  if sender == receiver { fail Refusal.own_crew }
  Handover { container, sender, receiver, opened_at: now, deadline: now + time_allowed }
}

pub fn Handover.is_open(self) -> Bool { @ending is none }

pub fn Handover.outcome(self) -> Outcome? { @ending?.outcome }

// If the clock has been set back to before it opened, nobody can tell how long it's been open. So
// that counts as overdue too.
pub fn Handover.is_overdue(self, now: Moment) -> Bool {
  @is_open() and (now >= @deadline or now < @opened_at)
}

// Whether a request may move it along at that time.
pub spec fn Handover.is_in_time(self, now: Moment) -> Bool { @opened_at <= now < @deadline }

// Whether it agrees with `other` on everything that's settled when a handover is opened.
pub spec fn Handover.has_terms_of(self, other: Handover) -> Bool {
  @container == other.container
    and @sender == other.sender
    and @receiver == other.receiver
    and @opened_at == other.opened_at
    and @deadline == other.deadline
}

// Whether it's the open handover `was`, with nothing changed except that it has expired.
pub spec fn Handover.has_expired_from(self, was: Handover) -> Bool {
  was.ending is none
    and @ending == Ending { outcome: :expired, at: was.deadline }
    and @has_terms_of(was)
    and @sender_scan == was.sender_scan
    and @receiver_scan == was.receiver_scan
}

// The word that tells a scanner where the handover stands.
pub fn Handover.status(self) -> Str {
  if @outcome() is some(outcome) { return outcome.name }
  if @has_both_scans() { "awaiting_confirmation" } else { "awaiting_scans" }
}

fn Handover.has_both_scans(self) -> Bool { @sender_scan is not none and @receiver_scan is not none }

// It ends as of its deadline, however late that's noticed.
pub fn Handover.expire(edit self) {
  proved require @is_open()

  @ending = Ending { outcome: :expired, at: @deadline }
}

// `on_record` is the container's seal on record, if it has one.
pub fn Handover.take_step(edit self, crew: Crew, step: Step, on_record: SealNumber?, now: Moment) {
  proved require not @is_overdue(now)

  spec is_sender = crew == old @sender
  spec is_receiver = crew == old @receiver

  // Each side can scan once and can call it off, and the receiver can confirm after both scans.
  spec is_allowed = match step {
    :scan(_) =>
      (is_sender and old @sender_scan is none) or (is_receiver and old @receiver_scan is none)
    :confirm => is_receiver and old @sender_scan is not none and old @receiver_scan is not none
    :cancel => is_sender or is_receiver
  }

  claim succeeds == (old @ending is none and is_allowed)
  claim if fails { identical(self, old self) }

  // Nobody can scan for the other side, change a scan or change what the handover is about.
  claim if succeeds and is_sender and step is :scan(scan) {
    @sender_scan == scan
  } else {
    @sender_scan == old @sender_scan
  }

  claim if succeeds and is_receiver and step is :scan(scan) {
    @receiver_scan == scan
  } else {
    @receiver_scan == old @receiver_scan
  }

  claim @has_terms_of(old self)

  // A confirmation makes it a transfer, and nothing else does.
  claim if succeeds { (@ending?.outcome == :transferred) == (step is :confirm) }

  if crew != @sender and crew != @receiver { fail Refusal.not_party }
  if @outcome() is some(outcome) { fail Refusal.ended(outcome) }

  match step {
    :scan(scan) => @record_scan(crew, scan, on_record, now)
    :confirm => @confirm(crew, now)
    :cancel => {
      outcome: Outcome = if crew == @sender { :canceled } else { :declined }
      @ending = Ending { outcome, at: now }
    }
  }
}

// A side's first scan stands. A disagreement ends the handover at once, so that nobody can scan
// again until the numbers match and leave no trace.
fn Handover.record_scan(edit self, crew: Crew, scan: Scan, on_record: SealNumber?, now: Moment) {
  proved require @is_open()

  edit own_scan = if crew == @sender { @sender_scan } else { @receiver_scan }
  if own_scan is not none { fail Refusal.already_scanned }
  own_scan = scan

  if scan.container != @container {
    @ending = Ending { outcome: :container_mismatch, at: now }
  } else if @sender_scan is some(sent) and @receiver_scan is some(got) {
    if sent.seal != got.seal {
      @ending = Ending { outcome: :seal_mismatch, at: now }
    } else if on_record is some(recorded) and recorded != scan.seal {
      @ending = Ending { outcome: :seal_changed, at: now }
    }
  }
}

// Scans that disagreed with each other or with the seal on record would have ended the handover,
// and that seal can't change while it's open. So it's enough that both are in.
fn Handover.confirm(edit self, crew: Crew, now: Moment) {
  proved require @is_open() and now < @deadline

  if crew != @receiver { fail Refusal.not_receiver }
  if not @has_both_scans() { fail Refusal.scans_missing }
  @ending = Ending { outcome: :transferred, at: now }
}
