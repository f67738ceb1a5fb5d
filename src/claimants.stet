// The office's list of claimants, and adding to it.
import calls { Edit }
import fields
import time { Date }
import server/backend { After, Now, Request, Staff, Tx, User }
import server/members { Members }
import server/private_rows { Private }
import server/saved_state
import ./access
import ./account
import ./account_mail
import ./calendar
import ./deliveries
import ./line { Details, Line, Reference }
import ./notices
import ./password_links
import ./people
import ./roles { Role }
import ./rules
import ./saving { save_line }
import ./spelling
import ./state { database, State }

pub table Status | label: Str {
  overdue        | "Overdue"
  on_break       | "On a break"
  disabled       | "Can't sign in"
  at_limit       | "At their limit"
  has_room       | "Has room"
  not_started    | "Not started"
  expired        | "Invitation expired"
}

pub data Claimant {
  key id: Text,
  name: Text,
  reference: Text,
  status: Status,
  is_disabled: Bool,  // They may be overdue or on a break as well.
  back_on: Date?,     // if they're on a break
  limit: Int?,
  open_count: Int,
  waiting_count: Int,
  next_reply_by: Date?,
  helper: Text?,
}

pub Claimant is fields.Fields

// However many questions are waiting, and for however long, only an open one makes someone late.
// Any break is shown, with its own day back.
spec fn Claimant.is_true(self, db: State, today: Date) -> Bool {
  rules.saved_line(db.lines, @id) is some(line)
    and @back_on == (if rules.is_on_break(line, today) { line.saved_break?.back_on } else { none })
    and (@status is :overdue or (@status is :on_break) == rules.is_on_break(line, today))
    and (@status is :overdue)
      == any open in line.open { open.dates.reply_by.day_number() < today.day_number() }
}

// This reads the State itself, as `board.get` does.
export query list(staff: Staff, request: Request, now: Now) -> List<Claimant> {
  claim if succeeds {
    last saved_state.Database<State>.state returned db
      and every claimant in result { claimant.is_true(db, calendar.office_date(now)) }
  }

  accounts = database.members()
  database.read(request, db => {
    claimants = claimants_of(db, accounts, User.of_staff(staff), now)
    prove every claimant in claimants { claimant.is_true(db, calendar.office_date(now)) }
    claimants
  })
}

fn claimants_of(db: State, accounts: Members, user: User, now: Now) -> List<Claimant> {
  claim every claimant in result { claimant.is_true(db, calendar.office_date(now)) }

  today = calendar.office_date(now)
  db.lines.all().keys().filter_map(id => {
    line = try access.find_line(db, user, id, :manage)
    is_disabled = access.is_disabled(accounts, line.claimant_id)
    has_expired = password_links.has_expired(db, accounts, line.claimant_id, now)
    Claimant {
      id,
      name: line.details.name,
      reference: line.details.reference,
      status: status_of(line, is_disabled, has_expired, today),
      is_disabled,
      back_on: line.break_on(today)?.back_on,
      limit: line.limit,
      open_count: line.open.size,
      waiting_count: line.waiting.size,
      next_reply_by: line.open.map(it => it.dates.reply_by).min_by(day => day.day_number()),
      helper: line.helper?.account?.name,
    }
  })
}

fn status_of(line: Line, is_disabled: Bool, has_expired: Bool, today: Date) -> Status {
  claim (result is :overdue)
    == (any open in line.open { open.dates.reply_by.day_number() < today.day_number() })
  claim result is :overdue or (result is :on_break) == rules.is_on_break(line, today)

  if line.open.any(it => it.is_overdue(today)) { return :overdue }
  if line.break_on(today) is not none { return :on_break }
  if is_disabled { return :disabled }
  if has_expired { return :expired }
  limit = line.limit else return :not_started
  if line.open.size >= limit { :at_limit } else { :has_room }
}

// Opens a line for the account that has this address, and returns the line's id.
export mutation add(_: Staff, details: Details) -> After<NewClaimant, Text> {
  account_mail.check_can_send()
  After(NewClaimant { details })
}

data NewClaimant { details: Details }

NewClaimant is backend.Change {
  fn save(self, staff: Staff, edit db: State, edit tx: Tx) -> Text {
    line_id = tx.new_id()
    details = with_checked_reference(db, line_id, @details)
    claimant_id = account_for(staff, edit db, edit tx, line_id, details)
    db.lines.insert(line_id, Private(line_id, Line { claimant_id, details }))
    line_id
  }
}

// The address can only be changed until the claimant has started. Otherwise staff could hand the
// line to an account of their own, and reply as the claimant.
export mutation correct(
  _: Staff,
  line_id: Text,
  change: Edit<Details>,
) -> After<Correction, Details> {
  account_mail.check_can_send()
  After(Correction { line_id, change })
}

data Correction { line_id: Text, change: Edit<Details> }

Correction is backend.Change {
  fn save(self, staff: Staff, edit db: State, edit tx: Tx) -> Details {
    var line = access.line(db, User.of_staff(staff), @line_id, :manage)
    details = with_checked_reference(db, @line_id, @change.over(line.details))
    if line.limit is none {
      account_id = account_for(staff, edit db, edit tx, @line_id, details)
      if account_id != line.claimant_id {
        // A link that went to the wrong address would open an account in the claimant's name.
        if tx.members.get(line.claimant_id) is some(wrong)
            and password_links.needs_password(wrong) {
          password_links.delete_unused_account(staff, edit db, edit tx, line.claimant_id)
        }

        line.claimant_id = account_id
        line.shows_count = false  // That was someone else's choice.
      }
    } else if details.email != line.details.email {
      fail calls.invalid("They've started, so their address can't be changed.", field: "email")
    }

    line.details = details
    save_line(edit db, tx, @line_id, line)
    details
  }
}

// Does nothing while they have a link that works, so two people who press at once send one.
export mutation send_new_link(_: Staff, line_id: Text) -> After<NewLink, ()> {
  account_mail.check_can_send()
  After(NewLink { line_id })
}

data NewLink { line_id: Text }

NewLink is backend.Change {
  fn save(self, staff: Staff, edit db: State, edit tx: Tx) {
    id = access.line(db, User.of_staff(staff), @line_id, :manage).claimant_id
    claimant = tx.members.get(id) else panic("a claimant's account isn't deleted")
    if claimant.disabled { fail calls.invalid("Their account is disabled.") }
    if not password_links.needs_password(claimant) {
      fail calls.invalid("They can already sign in.")
    }

    if password_links.has_expired(db, tx.members, id, tx.now) {
      _ = password_links.send(staff, edit db, edit tx, claimant.name)
    }
  }
}

fn with_checked_reference(db: State, line_id: Str, typed: Details) -> Details {
  reference = Reference.of(spelling.reference(typed.reference))
    else fail calls.invalid("Enter a reference of up to 30 characters.", field: "reference")
  if db.lines.all_with_key(it => it.tidy_reference, reference).keys().any(id => id != line_id) {
    fail calls.invalid("Another claimant has that reference.", field: "reference")
  }

  Details { ..typed, reference }
}

// Returns the id of the account that has the claimant's address. If there's none, or it still needs
// a password, they're sent a link, which is refused if it's disabled. Otherwise
// they're welcomed, if the claim is new to them.
fn account_for(staff: Staff, edit db: State, edit tx: Tx, line_id: Str, details: Details) -> Text {
  address: Text = "{details.email}"
  if tx.members.by_name(address) is some(member) {
    own_line_id = access.own_line_id(db, member.id)
    if own_line_id is some(other_id) and other_id != line_id {
      fail calls.invalid("Another claimant has that address.", field: "email")
    }

    if member.role >= Role.staff.rank() {
      fail calls.invalid("That's a staff account. Use their personal address.", field: "email")
    }

    if not password_links.needs_password(member) {
      if own_line_id is none {
        deliveries.owe_welcome(edit db, line_id, details.email)
        notices.plan(edit db, tx, line_id, :new_claimant)
      }

      return member.id
    }
  }

  linked = password_links.send(staff, edit db, edit tx, address)
  account.record(edit db, linked.id, details.name, linked.name)
  linked.id
}
