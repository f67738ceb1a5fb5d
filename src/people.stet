// What staff and admins do to other people's accounts. Each can change those of a lower rank, and
// admins can also demote or disable each other. Nobody can change their own, so an admin is always
// left.
//
// Nothing here sets a password or an address, since whoever can do that can sign in as anyone, and
// read what's private to them. People choose their own passwords, by a link that's mailed to them.
import fields
import server/backend { After, Staff, Tx, User }
import server/members
import ./access
import ./account { UserName }
import ./account_mail
import ./calendar
import ./onboarding
import ./password_links
import ./roles { Role }
import ./saving
import ./state { database, State }

// If the role went to whoever joined first, a stranger could take over a new server. If no admin
// can sign in, a new ADMIN_EMAIL adds another, who can then disable the old ones.
pub fn add_first_admin() {
  members.add_admin_from_env_with(
    "ADMIN_EMAIL",
    "ADMIN_PASSWORD",
    database,
    Role.admin.rank(),
    (draft, admin) => account.record(edit draft.state, admin.id, "Admin", admin.name),
  )
}

// A row of the table under People.
pub data Account {
  key id: Text,
  name: Text,
  email: Text,
  role: Role,
  needs_password: Bool,
  is_disabled: Bool,
  may_change: Bool,
}

pub Account is fields.Fields

export query list(staff: Staff) -> List<Account> {
  database.members().list().items.map(member => Account {
    id: member.id,
    name: account.name_of(database.state(), member.id),
    email: member.name,
    role: roles.with_rank(member.role),
    needs_password: password_links.needs_password(member),
    is_disabled: member.disabled,
    may_change: member.role < staff.role
      or (member.role == staff.role and staff.role >= Role.admin.rank() and member.id != staff.id),
  })
}

// Mails its owner a password link. Until they've used that, doing this again sends a new one.
// Checking the mail settings needs a port, which a transaction can't use. So this returns `After`,
// and NewAccount's `save` is the transaction.
export mutation create_account(
  _: Staff,
  name: UserName,
  email: Text,
  role: Role,
) -> After<NewAccount, ()> {
  account_mail.check_can_send()
  After(NewAccount { name, email, role })
}

data NewAccount { name: UserName, email: Text, role: Role }

NewAccount is backend.Change {
  fn save(self, staff: Staff, edit db: State, edit tx: Tx) {
    if @role is not :member { roles.check_at_least(staff.role, :admin) }
    member = password_links.send(staff, edit db, edit tx, @email)
    access.check_may_have(db, member.id, @role)
    members.set_role(edit tx, member.id, @role.rank(), members.as_staff(staff), database)
    account.record(edit db, member.id, @name, member.name)
  }
}

// Only an account that still needs a password can be deleted.
export mutation delete_account(staff: Staff, edit db: State, edit tx: Tx, id: Text) {
  access.check_may_delete(db, id)
  password_links.delete_unused_account(staff, edit db, edit tx, id)
}

export mutation set_role(staff: Staff, edit db: State, edit tx: Tx, id: Text, role: Role) {
  roles.check_at_least(staff.role, :admin)
  access.check_may_have(db, id, role)
  members.set_role(edit tx, id, role.rank(), members.as_staff(staff), database)
}

// For someone who has left, or whose claim has ended. They're signed out and can't sign in, and
// their rows stay.
export mutation set_disabled(
  staff: Staff,
  edit db: State,
  edit tx: Tx,
  id: Text,
  is_disabled: Bool,
) {
  if is_disabled {
    return members.disable(edit tx, id, members.as_staff(staff), database)
  }

  was_disabled = access.is_disabled(tx.members, id)
  members.enable(edit tx, id, members.as_staff(staff), database)
  if was_disabled and access.own_line_id(db, id) is some(line_id) {
    resume_line(staff, edit db, edit tx, line_id)
  }
}

// The claimant couldn't reply while they were locked out, and wasn't mailed.
fn resume_line(staff: Staff, edit db: State, edit tx: Tx, line_id: Str) {
  var line = access.line(db, User.of_staff(staff), line_id, :manage)
  onboarding.resume(staff, edit db, edit tx, line_id, line)
  line.leave_a_week(calendar.office_date(tx.now))
  if not line.open.is_empty() { saving.announce(edit db, tx, line_id, line) }
  saving.save_line(edit db, tx, line_id, line)
}
