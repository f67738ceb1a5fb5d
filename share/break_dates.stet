// How a break moves a reply date. The page shows this before the server saves it.
import time { Date }

// `from` is today for a new break, and the old day back for one that's being made longer.
pub fn moved_reply_date(reply_by: Date, from: Date, back_on: Date) -> Date {
  claim result.day_number() == max(
    reply_by.day_number() + back_on.day_number() - from.day_number(),
    back_on.day_number() + 7,
  )

  days_left = max(7, time.days_between(from, reply_by))
  back_on.plus_days(days_left) else panic("the calendar ends in the year 9999")
}
