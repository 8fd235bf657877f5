// Why a well-formed request was refused. The scanner gets "ERR" and the case's name.
pub type Refusal = already_registered | unknown_container

pub fn Refusal.reply(self) -> Text { "ERR {@name}" }
