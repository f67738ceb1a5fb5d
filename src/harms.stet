// Things that must never happen to a claimant, worded from their side. Nothing calls these. Each
// plays out the harm with the real exports, and `stet prove` shows that it always returns true.
import time { Date }
import server/backend { Tx, User }
import server/private_rows { Private }
import ./access { Action }
import ./desk { desk_of }
import ./helpers
import ./line { Line }
import ./question { Question }
import ./state { State }

// Once a claimant has removed their helper, nobody but they and staff can do anything to their
// line.
pub fn removal_ends_access(
  edit db: State,
  edit tx: Tx,
  claimant: User,
  other: User,
  action: Action,
) -> Bool fails nothing {
  claim result

  if other.id == claimant.id or access.is_staff(other) { return true }
  (line_id, line) = access.own_line(db, claimant) catch _ { return true }
  helper = line.helper else return true
  helpers.remove(claimant, edit db, edit tx, helper.email) catch _ { return true }
  access.find_line(db, other, line_id, action) is none
}

// Whatever is waiting in line, a claimant's page has the same questions with the same reply dates.
pub fn waiting_is_invisible(
  edit db: State,
  user: User,
  line_id: Text,
  today: Date,
  other_waiting: List<Question>,
) -> Bool fails nothing {
  claim result

  line = access.find_line(db, user, line_id, :read) else return true
  before = desk_of(db, user, line_id, today) catch _ { return false }
  db.lines.put(line_id, Private(line_id, Line { ..line, waiting: other_waiting }))
  after = desk_of(db, user, line_id, today) catch _ { return false }
  before.cards == after.cards
}
