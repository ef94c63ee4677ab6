// Why a member of staff made a lift or issued a pass.
pub type Reason = Text where not it.is_blank() and it.size <= 1000, "must be 1 to 1000 bytes"
