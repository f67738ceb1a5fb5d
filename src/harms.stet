// Things that must never happen to a claimant, worded from their side. Nothing calls these. Each
// plays out the harm with the real exports, and `stet prove` shows that it always returns true.
import calls { Seen }
import time { Date }
import server/backend { Staff, Tx, User }
import server/private_rows { Private }
import ../share/wording { Wording }
import ./access { Action }
import ./breaks
import ./calendar
import ./clarifying
import ./desk { desk_of }
import ./helpers
import ./line { Line }
import ./notices
import ./question { Question }
import ./rules
import ./state { State }

// A claimant can always remove their helper, and nobody but they and staff is then let in.
pub fn removal_ends_access(
  edit db: State,
  edit tx: Tx,
  claimant: User,
  other: User,
  request: Request,
) -> Bool fails nothing {
  claim result

  if other.id == claimant.id or access.is_staff(other) { return true }
  (line_id, line) = access.own_line(db, claimant) catch _ { return true }
  helper = line.helper else return true
  helpers.remove(claimant, edit db, edit tx, helper.email) catch _ { return false }
  is_refused(db, tx, other, line_id, request)
}

// A helper can always step down, and is then refused like any stranger.
pub fn stepping_down_ends_access(
  edit db: State,
  edit tx: Tx,
  helper: User,
  line_id: Text,
  request: Request,
) -> Bool fails nothing {
  claim result

  line = access.find_line(db, helper, line_id, :read) else return true
  if helper.id == line.claimant_id or access.is_staff(helper) { return true }
  helpers.step_down(helper, edit db, edit tx, line_id) catch _ { return false }
  is_refused(db, tx, helper, line_id, request)
}

// Someone who has declined to help is no nearer the line than before, and can't accept after all.
pub fn declining_gives_no_access(
  edit db: State,
  edit tx: Tx,
  invitee: User,
  line_id: Text,
  request: Request,
) -> Bool fails nothing {
  claim result

  (line, _) = access.invitation(db, tx.members, invitee, line_id) catch _ { return true }
  if invitee.id == line.claimant_id or access.is_staff(invitee) { return true }
  helpers.decline(invitee, edit db, edit tx, line_id) catch _ { return false }
  is_refused(db, tx, invitee, line_id, request)
}

// Each way in to a line, of those that main.stet lists.
pub type Request =
  | line(Action)
  | closed_question(Int)
  | invitation
  | mail_to_helper
  | mail_to_invitee

fn is_refused(db: State, tx: Tx, user: User, line_id: Str, request: Request) -> Bool {
  match request {
    :line(action) => access.find_line(db, user, line_id, action) is none
    :closed_question(number) => access.closed_question(db, user, line_id, number) is none
    :invitation => {
      _ = access.invitation(db, tx.members, user, line_id) catch _ { return true }
      false
    }
    :mail_to_helper => notices.address_to_tell(db, tx.members, line_id, :helper) is none
    :mail_to_invitee => notices.address_to_tell(db, tx.members, line_id, :invitee) is none
  }
}

// Whatever is waiting in line, a claimant's page has the same questions with the same reply dates.
pub fn waiting_is_invisible(
  edit db: State,
  user: User,
  line_id: Text,
  today: Date,
  other_waiting: List<Question>,
) -> Bool fails nothing {
  claim result

  line = access.find_line(db, user, line_id, :read) else return true
  before = desk_of(db, user, line_id, today) catch _ { return false }
  db.lines.put(line_id, Private(line_id, Line { ..line, waiting: other_waiting }))
  after = desk_of(db, user, line_id, today) catch _ { return false }
  before.cards == after.cards
}

// A page that says "On a break" has no late question, for any line that the store would keep.
pub fn nothing_is_late_on_a_break(db: State, user: User, line_id: Text, today: Date) -> Bool
    fails nothing {
  claim result

  line = access.find_line(db, user, line_id, :read) else return true
  if not rules.is_due_after_break(line) { return true }
  desk = desk_of(db, user, line_id, today) catch _ { return false }
  desk.on_break is none or desk.cards.all(card => not card.deadline.is_overdue)
}

// A claimant is never kept on a break, whoever started it.
pub fn a_claimant_can_come_back(edit db: State, edit tx: Tx, claimant: User) -> Bool fails nothing {
  claim result

  (line_id, line) = access.own_line(db, claimant) catch _ { return true }
  taken = line.break_on(calendar.office_date(tx.now)) else return true
  breaks.end(claimant, edit db, edit tx, line_id, Seen.of(taken.back_on)) catch _ { return false }
  access.find_line(db, claimant, line_id, :read) is some(after) and after.saved_break is none
}

// Once a reply has been followed up, nobody can send the claimant another question for it.
pub fn nobody_asks_again_twice(
  edit db: State,
  edit tx: Tx,
  edit later_tx: Tx,
  staff: (Staff, Staff),
  line_id: Text,
  number: Int,
  wordings: (Wording, Wording),
) -> Bool fails nothing {
  claim result

  _ = clarifying.ask_again(staff.0, edit db, edit tx, line_id, number, wordings.0) catch _ {
    return true
  }

  _ = clarifying.ask_again(staff.1, edit db, edit later_tx, line_id, number, wordings.1) catch _ {
    return true
  }

  false
}
