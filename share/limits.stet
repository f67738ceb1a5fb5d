// The limits that both the page and the server go by.

pub const highest_limit = 5

// How many open questions a claimant can manage.
pub type Limit = Int where 1 <= it <= highest_limit, "Choose from 1 to 5 questions."
