// Every change to a line is saved through here.
import server/backend { Tx }
import server/private_rows { Private }
import ./calendar
import ./line { Line }
import ./question { ClosedQuestion }
import ./state { State }

// Whatever has made room, the next questions come up in the same change.
pub fn save_line(edit db: State, edit tx: Tx, line_id: Str, take changed: Line) {
  changed.bring_up_next(calendar.office_date(tx.now))
  db.lines.put(line_id, Private(line_id, changed))
}

// Records how a question ended. The caller takes it out of the line.
pub fn save_closed(edit db: State, line_id: Str, take closed: ClosedQuestion) {
  db.closed.insert((line_id, closed.question.number), Private(line_id, closed))
}
