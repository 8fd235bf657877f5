// The entries in a container's log of seals.
import ./names { Crew, HandoverId, SealNumber }

// The reasons that a holder may give for a new seal.
pub type ResealReason = packed | inspected | damaged | correction | unexplained

pub type Reason =
  | transfer  // The container had no seal on record, and changed hands under this one.
  | reseal(ResealReason)

pub fn Reason.word(self) -> Str {
  match self {
    :transfer => "transfer"
    :reseal(reason) => reason.name
  }
}

pub data SealEntry {
  seal: SealNumber,
  crew: Crew,
  reason: Reason,
  at: Moment,
  handover: HandoverId?,  // The container's latest at that moment, however it ended.
}
