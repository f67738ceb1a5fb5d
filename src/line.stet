// One claimant's line of questions.
import ./state { UserName }

pub type Reference = Text
  where not it.is_blank() and it.char_count() <= 30, "Enter a reference of up to 30 characters."

// `name` and `reference` are as the office has them on the claim.
pub data Line { name: UserName, reference: Reference }
