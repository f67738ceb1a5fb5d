// Making a reply date later, which the claimant and their helper can do without giving a reason.
import calls { Seen }
import time { Date }
import server/backend { Tx, User }
import ./access
import ./calendar
import ./replies { place_of_open }
import ./saving { save_line }
import ./state { State }

// `seen` is the date that was shown, so two people who press at once add one week and not two.
export mutation add_week(
  user: User,
  edit db: State,
  edit tx: Tx,
  line_id: Text,
  number: Int,
  seen: Seen<Date>,
) -> Date {
  var line = access.line(db, user, line_id, :add_time)
  place = place_of_open(line, number)
  open = line.open[place]
  seen.check_unchanged(open.dates.reply_by, message: "Someone has just moved that reply date.")
  is_own = access.is_claimants_side(user, line)
  if is_own and not open.may_extend() {
    fail calls.invalid("That date has been moved twice. Contact the office if you need longer.")
  }

  line.add_week(place, calendar.office_date(tx.now), is_own)
  save_line(edit db, tx, line_id, line)
  line.open[place].dates.reply_by
}
