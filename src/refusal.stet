// Why a well-formed request was refused. README.md explains each reason.
import ./handover { Outcome }

pub type Refusal =
  | already_registered
  | unknown_container
  | own_crew
  | not_party
  | not_receiver
  | already_scanned
  | scans_missing
  | ended(Outcome)

pub fn Refusal.reply(self) -> Text {
  if self is :ended(outcome) { "ERR ended {outcome.name}" } else { "ERR {self}" }
}
