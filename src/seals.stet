// The entries in a container's log of seals.
import ./names { Crew, HandoverId, SealNumber }

pub type Reason =
  | transfer  // The container had no seal on record, and changed hands under this one.

pub data SealEntry {
  seal: SealNumber,
  crew: Crew,
  reason: Reason,
  at: Moment,
  handover: HandoverId?,  // The container's latest at that moment, however it ended.
}
