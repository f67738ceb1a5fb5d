// Getting a claimant started: putting their claim on an account, and asking them to sign in and
// choose a limit. Someone who has no password is mailed a link, and anyone else a welcome.
import calls { Edit }
import email { Email }
import server/backend { After, Staff, Tx, User }
import server/members { Members }
import server/private_rows { Private }
import ./access
import ./account
import ./account_mail
import ./deliveries
import ./line { Details, Line, Reference }
import ./notices
import ./password_links { needs_password }
import ./roles { Role }
import ./saving { save_line }
import ./spelling
import ./state { State }

// Opens a line for the account that has this address, and returns the line's id.
export mutation add(_: Staff, details: Details) -> After<NewClaimant, Text> {
  account_mail.check_can_send()
  After(NewClaimant { details })
}

data NewClaimant { details: Details }

NewClaimant is backend.Change {
  fn save(self, staff: Staff, edit db: State, edit tx: Tx) -> Text {
    line_id = tx.new_id()
    details = with_checked_reference(db, line_id, @details)
    check_address(db, tx.members, line_id, details.email)
    claimant_id = ask_to_start(staff, edit db, edit tx, line_id, details)
    db.lines.insert(line_id, Private(line_id, Line { claimant_id, details }))
    line_id
  }
}

// The address can only be changed until the claimant has started. Otherwise staff could hand the
// line to an account of their own, and reply as the claimant.
export mutation correct(
  _: Staff,
  line_id: Text,
  change: Edit<Details>,
) -> After<Correction, Details> {
  account_mail.check_can_send()
  After(Correction { line_id, change })
}

data Correction { line_id: Text, change: Edit<Details> }

Correction is backend.Change {
  fn save(self, staff: Staff, edit db: State, edit tx: Tx) -> Details {
    var line = access.line(db, User.of_staff(staff), @line_id, :manage)
    details = with_checked_reference(db, @line_id, @change.over(line.details))
    if line.limit is none {
      check_address(db, tx.members, @line_id, details.email)
      account_id = ask_to_start(staff, edit db, edit tx, @line_id, details)
      if account_id != line.claimant_id {
        delete_if_unused(staff, edit db, edit tx, line.claimant_id)
        line.claimant_id = account_id
        line.shows_count = false  // That was someone else's choice.
      }
    } else if details.email != line.details.email {
      fail calls.invalid("They've started, so their address can't be changed.", field: "email")
    }

    line.details = details
    save_line(edit db, tx, @line_id, line)
    details
  }
}

// Does nothing while they have a link that works, so two people who press at once send one.
export mutation send_new_link(_: Staff, line_id: Text) -> After<NewLink, ()> {
  account_mail.check_can_send()
  After(NewLink { line_id })
}

data NewLink { line_id: Text }

NewLink is backend.Change {
  fn save(self, staff: Staff, edit db: State, edit tx: Tx) {
    id = access.line(db, User.of_staff(staff), @line_id, :manage).claimant_id
    claimant = tx.members.get(id) else panic("a claimant's account isn't deleted")
    if claimant.disabled { fail calls.invalid("Their account is disabled.") }
    if not needs_password(claimant) { fail calls.invalid("They can already sign in.") }
    if password_links.has_expired(db, tx.members, id, tx.now) {
      _ = password_links.send(staff, edit db, edit tx, claimant.name)
    }
  }
}

// For a claimant who has just been enabled. Disabling them ended any link that they had, and held
// back any welcome that they're owed.
pub fn resume(staff: Staff, edit db: State, edit tx: Tx, line_id: Str, line: Line) {
  if tx.members.get(line.claimant_id) is some(claimant) and needs_password(claimant) {
    _ = password_links.send(staff, edit db, edit tx, claimant.name)
  }

  if line.limit is none { notices.plan(edit db, tx, line_id, :new_claimant) }
}

fn with_checked_reference(db: State, line_id: Str, typed: Details) -> Details {
  reference = Reference.of(spelling.reference(typed.reference))
    else fail calls.invalid("Enter a reference of up to 30 characters.", field: "reference")
  if db.lines.all_with_key(it => it.tidy_reference, reference).keys().any(id => id != line_id) {
    fail calls.invalid("Another claimant has that reference.", field: "reference")
  }

  Details { ..typed, reference }
}

fn check_address(db: State, accounts: Members, line_id: Str, email: Email) {
  member = accounts.by_name("{email}") else return
  if access.own_line_id(db, member.id) is some(other_id) and other_id != line_id {
    fail calls.invalid("Another claimant has that address.", field: "email")
  }

  if member.role >= Role.staff.rank() {
    fail calls.invalid("That's a staff account. Use their personal address.", field: "email")
  }
}

// Mails whoever has the claim's address, unless they have a password and the claim was already
// theirs. Returns the id of their account, which is new if they had none.
fn ask_to_start(staff: Staff, edit db: State, edit tx: Tx, line_id: Str, details: Details) -> Text {
  if tx.members.by_name("{details.email}") is some(member) and not needs_password(member) {
    if access.own_line_id(db, member.id) is none { welcome(edit db, tx, line_id, details.email) }
    return member.id
  }

  // This is refused for a disabled account, which README.md lists as a known limit.
  claimant = password_links.send(staff, edit db, edit tx, "{details.email}")
  account.record(edit db, claimant.id, details.name, claimant.name)
  claimant.id
}

fn welcome(edit db: State, tx: Tx, line_id: Str, email: Email) {
  deliveries.owe_welcome(edit db, line_id, email)
  notices.plan(edit db, tx, line_id, :new_claimant)
}

// A link that went to the wrong address would open an account in the claimant's name.
fn delete_if_unused(staff: Staff, edit db: State, edit tx: Tx, account_id: Str) {
  if tx.members.get(account_id) is some(member) and needs_password(member) {
    password_links.delete_unused_account(staff, edit db, edit tx, account_id)
  }
}
