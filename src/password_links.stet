// The mailed link with which someone who is new chooses a password. The screens, the mail and
// Stet's library call it an invitation, but in this code an invitation is always one to help.
//
// The library doesn't say whether a link still works, so this notes when each is sent.
import server/backend { Staff, Tx }
import server/members { Member, Members }
import server/password_reset
import ./state { database, State }

pub const lifetime = 24h * 7

// Whether staff made this account, and its owner has yet to use a link.
pub fn needs_password(member: Member) -> Bool { member.invited }

// Adds an account if the address has none, and is refused if that's disabled or has a password. Any
// earlier link stops working.
pub fn send(staff: Staff, edit db: State, edit tx: Tx, address: Str) -> Member {
  member = password_reset.invite(edit tx, address, members.as_staff(staff), database)
  db.password_links.put(member.id, tx.now)
  member
}

// Deletes an account that still needs a password, which ends its link and frees its address.
pub fn delete_unused_account(staff: Staff, edit db: State, edit tx: Tx, id: Str) {
  members.withdraw_invitation(edit tx, id, members.as_staff(staff), database)
  db.names.remove(id)
  db.addresses.remove(id)
  db.password_links.remove(id)
}

// Whether a claimant needs a new link before they can get in. Disabling them ends theirs too, but
// they're sent another as they're enabled.
pub fn has_expired(db: State, accounts: Members, claimant_id: Str, now: Moment) -> Bool {
  // A query reads the accounts first, so it can miss one that has only just been added.
  claimant = accounts.get(claimant_id) else return false
  if not needs_password(claimant) or claimant.disabled { return false }

  // An earlier release made no note, and its link may have been ended by disabling them.
  sent_at = db.password_links.get(claimant_id) else return true
  now - sent_at >= lifetime
}
