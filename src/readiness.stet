// Why a new question wouldn't reach a claimant, as staff are told in the table and on the board.
import server/members { Members }
import ./access
import ./line { Line }
import ./password_links
import ./state { State }

// These are in the order that they have to be dealt with, and the first that's true is given. A
// disabled account can't be sent a link, it takes a link to get in and choose a limit, and only
// then is there a limit to be at.
//
// A break isn't among them, since it doesn't hide them: someone can be on a break and disabled too.
// Where only one reason fits, the break is given, since nothing comes during it whatever staff do
// about the rest.
pub type Readiness =
  | disabled
  | link_expired
  | not_started
  | at_limit(replies_needed: Int)
  | has_room

pub fn of(db: State, accounts: Members, line: Line, now: Moment) -> Readiness {
  if access.is_disabled(accounts, line.claimant_id) { return :disabled }
  if password_links.has_expired(db, accounts, line.claimant_id, now) { return :link_expired }
  limit = line.limit else return :not_started
  if line.open.size < limit { :has_room } else { :at_limit(line.open.size - limit + 1) }
}
