// Every change to a line is saved through here.
import server/backend { Tx }
import server/private_rows { Private }
import ./calendar
import ./line { Line }
import ./state { State }

// Whatever has made room, the next questions come up in the same change.
pub fn save_line(edit db: State, edit tx: Tx, line_id: Str, take changed: Line) {
  changed.bring_up_next(calendar.office_date(tx.now))
  db.lines.put(line_id, Private(line_id, changed))
}
