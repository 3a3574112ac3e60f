// One member's vote on one proposal.
import json { Json }

pub table Choice | label: Str {
  yes            | "Yes"
  no             | "No"
  abstain        | "Abstain"
}

pub type Remark = Text where it.char_count() <= 1_000, "Keep this to 1,000 characters."

// The voter chooses every field, so the page and the store share this type.
pub data Ballot { choice: Choice, reason: Remark = "" }
pub Ballot is Json
