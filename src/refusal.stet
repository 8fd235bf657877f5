// Why a well-formed request was refused. README.md explains each reason.
import ./handover { Outcome }
import ./names { HandoverId }

pub type Refusal =
  | already_registered
  | unknown_container
  | unknown_handover
  | unknown_crew
  | own_crew
  | not_holder
  | already_open(HandoverId)
  | not_party
  | not_receiver
  | already_scanned
  | scans_missing
  | ended(Outcome)
  | same_seal

pub fn Refusal.reply(self) -> Text {
  match self {
    :already_open(id) => "ERR already_open {id}"
    :ended(outcome) => "ERR ended {outcome.name}"
    else => "ERR {self}"
  }
}
