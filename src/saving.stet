// Every change to a line is saved through here.
import server/backend { Tx }
import server/private_rows { Private }
import ./calendar
import ./line { Line }
import ./notices
import ./question { ClosedQuestion }
import ./state { State }

// Whatever has made room, the next questions come up in the same change.
pub fn save_line(edit db: State, tx: Tx, line_id: Str, take changed: Line) {
  already_open = changed.open.size
  changed.bring_up_next(calendar.office_date(tx.now))
  if changed.open.size > already_open { announce(edit db, tx, line_id, changed) }
  db.lines.put(line_id, Private(line_id, changed))
}

// Whoever made the change has the new question on their screen already.
fn announce(edit db: State, tx: Tx, line_id: Str, line: Line) {
  if line.claimant_id != tx.user_id { notices.plan(edit db, tx, line_id, :claimant) }
  if line.helper?.account is some(helper) and helper.id != tx.user_id {
    notices.plan(edit db, tx, line_id, :helper)
  }
}

// Records how a question ended. The caller takes it out of the line.
pub fn save_closed(edit db: State, line_id: Str, take closed: ClosedQuestion) {
  db.closed.insert((line_id, closed.question.number), Private(line_id, closed))
}
