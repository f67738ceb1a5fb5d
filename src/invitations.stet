// The mailed link with which someone who is new chooses a password. The library doesn't say whether
// one still works, so this notes when each is sent.
import server/backend { Staff, Tx }
import server/members { Member, Members }
import server/password_reset
import ./state { database, State }

pub const lifetime = 24h * 7

// Adds an account if the address has none. Any earlier link stops working.
pub fn send(staff: Staff, edit db: State, edit tx: Tx, address: Str) -> Member {
  invitee = password_reset.invite(edit tx, address, members.as_staff(staff), database)
  db.invitations.put(invitee.id, tx.now)
  invitee
}

// Whether a claimant needs a new link before they can get in. Disabling them ends theirs too, but
// they're sent another as they're enabled.
pub fn has_expired(db: State, accounts: Members, claimant_id: Str, now: Moment) -> Bool {
  // A query reads the accounts first, so it can miss one that has only just been added.
  claimant = accounts.get(claimant_id) else return false
  if not claimant.invited or claimant.disabled { return false }

  // An earlier release made no note, and its link may have been ended by disabling them.
  sent_at = db.invitations.get(claimant_id) else return true
  now - sent_at >= lifetime
}
