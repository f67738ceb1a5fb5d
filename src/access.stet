// Who may see and do what. Queries and mutations get their rows from these functions, and don't
// test the user themselves.
import calls
import email { Email }
import server/backend { Tx, User }
import server/members { Members }
import server/private_rows
import ./account
import ./line { Break, Helper, Line }
import ./question { ClosedQuestion, Colleague, Question }
import ./roles { Role }
import ./rules
import ./state { ClosedQuestions, State }
import ./teams

pub fn is_staff(user: User) -> Bool { user.role >= Role.staff.rank() }

pub fn is_disabled(accounts: Members, account_id: Str) -> Bool {
  accounts.get(account_id)?.disabled == true
}

// What someone is to one line. Someone who works at the office is never staff to their own, or to
// one that they help with.
pub type Standing = claimant | helper | staff

fn standing(user: User, saved: Line) -> Standing? {
  if user.id == saved.claimant_id { return :claimant }
  if saved.helper?.account?.id == user.id { return :helper }
  if is_staff(user) { :staff } else { none }
}

// To `read` a line is to see what has reached the claimant. To `manage` it is to see all of it, and
// to change its questions.
pub type Action = read | add_time | take_break | reply | choose_settings | step_down | manage

// The first row that matches wins.
table refusal(action: Action, who: Standing) -> Str? {
  :read or :add_time | _         => none
  :take_break        | _         => none
  :reply             | :staff    => "Only the claimant or their helper can reply."
  :reply             | _         => none
  :choose_settings   | :claimant => none
  :choose_settings   | _         => "Only the claimant can change that."
  :step_down         | :helper   => none
  :step_down         | _         => "You aren't their helper."
  :manage            | :staff    => none
  :manage            | _         => "Another member of staff has to deal with this claim."
}

// Returns the line if the user may do `action` to it. A stranger can't tell whether it exists.
pub fn line(db: State, user: User, line_id: Str, action: Action) -> Line {
  claim if succeeds {
    rules.saved_line(db.lines, line_id) is some(row) and identical(row, result)
  }

  // Only a line's claimant, its helper as it's saved now, and staff get anything from it.
  claim if succeeds {
    user.id == result.claimant_id
      or result.helper?.account?.id == user.id
      or user.role >= Role.staff.rank()
  }

  // Neither of the first two is given what staff see, whatever their role.
  claim if succeeds and action is :manage {
    user.id != result.claimant_id and result.helper?.account?.id != user.id
  }

  // Each of them is let in for all that's theirs to do, and for nothing else.
  claim if db.lines.row(line_id)?.owner == line_id
      and rules.saved_line(db.lines, line_id) is some(row) {
    if user.id == row.claimant_id {
      succeeds == (action is :read | :add_time | :take_break | :reply | :choose_settings)
    } else if row.helper?.account?.id == user.id {
      succeeds == (action is :read | :add_time | :take_break | :reply | :step_down)
    }
  }

  stored = db.lines.get(line_id) else fail no_access()
  saved = stored.read(private_rows.read_as(line_id)) else fail no_access()
  who = standing(user, saved) else fail no_access()
  if refusal(action, who) is some(reason) { fail calls.forbidden(reason) }
  saved
}

fn no_access() -> calls.CallError { calls.not_found("You don't have access to these questions.") }

// The same, for a list that leaves out what's refused.
pub fn find_line(db: State, user: User, line_id: Str, action: Action) -> Line? {
  line(db, user, line_id, action) catch _ { none }
}

// Returns none if the user may not see it. Only staff see a question that was closed before it
// reached the claimant.
pub fn closed_question(db: State, user: User, line_id: Str, number: Int) -> ClosedQuestion? {
  claim if result is some(found) {
    find_line(db, user, line_id, :read) is not none
      and (found.dates is not none or user.role >= Role.staff.rank())
      and rules.saved_record(db.closed, line_id, number) is some(row)
      and identical(row, found)
  }

  who = try standing(user, try find_line(db, user, line_id, :read))
  record_for(who, db.closed, line_id, number)
}

pub fn closed_questions(db: State, user: User, line_id: Str) -> List<ClosedQuestion> {
  claim every found in result {
    any number: Int {
      closed_question(db, user, line_id, number) is some(row) and identical(row, found)
    }
  }

  who = standing(user, find_line(db, user, line_id, :read) else return []) else return []
  records_for(who, db.closed, line_id)
}

// These two aren't given the line, so what they return can't depend on what's waiting there.
fn records_for(who: Standing, closed: ClosedQuestions, line_id: Str) -> List<ClosedQuestion> {
  closed.all().under(line_id).keys().filter_map(key => record_for(who, closed, line_id, key.1))
}

fn record_for(
  who: Standing,
  closed: ClosedQuestions,
  line_id: Str,
  number: Int,
) -> ClosedQuestion? {
  stored = try closed.get((line_id, number))
  record = try stored.read(private_rows.read_as(line_id))
  if who is :staff or record.dates is not none { record } else { none }
}

// Returns the id of the line on which this account is the claimant.
pub fn own_line_id(db: State, account_id: Str) -> Text? {
  db.lines.find(it => it.claimant, account_id)?.0
}

// Returns the user's own line, and its id.
pub fn own_line(db: State, user: User) -> (Text, Line) {
  line_id = own_line_id(db, user.id) else fail no_access()
  saved = line(db, user, line_id, :choose_settings)
  (line_id, saved)
}

pub fn helped_line_ids(db: State, user: User) -> List<Text> {
  db.lines.all_with_key(it => it.helper, user.id).keys()
}

// The lines whose claimants are waiting to hear whether this user will help.
pub fn inviting_line_ids(db: State, accounts: Members, user: User) -> List<Text> {
  address = db.addresses.get(user.id) else return []
  db.lines.all_with_key(it => it.invitee, address).keys().filter(line_id => {
    _ = invitation(db, accounts, user, line_id) catch _ { return false }
    true
  })
}

// Staff can see every line, so a claimant couldn't end the access of a helper who had become staff.
pub fn check_may_have(db: State, account_id: Str, role: Role) {
  is_involved =
    own_line_id(db, account_id) is not none or db.lines.count_by(it => it.helper, account_id) > 0
  if is_involved and role is not :member {
    fail calls.invalid("That's a claimant's or a helper's account. Invite their work address.")
  }
}

// The same from the other side. They may have been made staff since their request arrived.
pub fn check_may_help(tx: Tx, user: User) {
  saved = tx.members.get(user.id) else panic("whoever is signed in has an account")
  if is_staff(user) or saved.role >= Role.staff.rank() {
    fail calls.forbidden("A staff account can't be a helper. Ask them to invite your own address.")
  }
}

// A line knows its claimant by their account, so a new one at the same address wouldn't get in.
pub fn check_may_delete(db: State, account_id: Str) {
  if own_line_id(db, account_id) is not none {
    fail calls.invalid("That's a claimant's account. If the address is wrong, correct their claim.")
  }
}

// Their extra weeks and their breaks are rationed, and those that staff give aren't.
pub fn is_claimants_side(user: User, saved: Line) -> Bool {
  standing(user, saved) is not some(:staff)
}

// Returns none if the user may end this break early.
pub fn why_not_end(user: User, saved: Line, taken: Break) -> Str? {
  match (standing(user, saved), taken.starter) {
    (some(:claimant), _) | (some(:staff), :staff(_)) => none
    (some(:helper), :claimants_side(:helper(helper))) if helper.id == user.id => none
    (some(:helper), _) => "You can only end a break that you started."
    else => "Staff can only end a break that staff started."
  }
}

// Returns a line whose claimant is waiting to hear whether this user will help, and the address
// that they invited. Every account's address has been confirmed by mail. Disabling a claimant
// closes their invitation, since that's how staff shut off a claim that has gone to the wrong
// person.
pub fn invitation(db: State, accounts: Members, user: User, line_id: Str) -> (Line, Email) {
  claim if succeeds {
    rules.saved_line(db.lines, line_id) is some(row)
      and identical(row, result.0)
      and row.helper == Helper { email: result.1 }
      and db.addresses.row(user.id) == "{result.1}"
      and accounts.get(row.claimant_id)?.disabled != true
  }

  gone = calls.not_found("That invitation is no longer open.")
  stored = db.lines.get(line_id) else fail gone
  saved = stored.read(private_rows.read_as(line_id)) else fail gone
  Helper { email, account } = saved.helper else fail gone
  if account is not none or db.addresses.get(user.id) != "{email}" { fail gone }
  if is_disabled(accounts, saved.claimant_id) { fail gone }
  (saved, email)
}

// A team stays listed while its question waits, so whoever joins it is given the same spelling.
pub fn may_reword(db: State, staff_id: Str, question: Question) -> Bool {
  teams.is_in_exactly(db, staff_id, question.asker.team)
}

// After a reply, the team may have been left by everyone and then typed afresh.
pub fn may_ask_again(db: State, staff_id: Str, question: Question) -> Bool {
  teams.is_in_by_any_spelling(db, staff_id, question.asker.team)
}

// Returns the name and the team that a member of staff signs with.
pub fn colleague(db: State, staff_id: Str) -> Colleague {
  team = db.teams.get(staff_id) else fail calls.invalid("First choose your team, in your account.")
  Colleague { id: staff_id, name: account.name_of(db, staff_id), team }
}
