// How the mail to each person on a line stands: whether they're owed a welcome, and whether their
// latest notice went, so that staff can be told if it didn't.
import email { Email }
import time { Date }
import ./calendar
import ./state { State }

// `taken` is by the relay. A bounce after that can't be seen.
pub type Delivery = welcome_owed | taken(at: Moment) | failed(on: Date)

// How a notice ended. One that's given up has been tried for days since `queued_at`.
pub data Sending { address: Email, queued_at: Moment, was_taken: Bool }

// For a claim that's put on an account that's already there, and so brings no password link.
pub fn owe_welcome(edit db: State, line_id: Str, address: Email) {
  db.deliveries.put((line_id, "{address}"), :welcome_owed)
}

pub fn is_welcome_owed(db: State, line_id: Str, address: Email) -> Bool {
  db.deliveries.get((line_id, "{address}")) is some(:welcome_owed)
}

pub fn record(edit db: State, line_id: Str, sending: Sending, now: Moment) {
  key: (Text, Text) = (line_id, "{sending.address}")
  if sending.was_taken { return db.deliveries.put(key, :taken(now)) }

  // Notices can end in any order, and a later one may have gone meanwhile.
  if db.deliveries.get(key) is some(:taken(at)) and at > sending.queued_at { return }
  db.deliveries.put(key, :failed(calendar.office_date(now)))
}

pub fn failed_on(db: State, line_id: Str, address: Email) -> Date? {
  if db.deliveries.get((line_id, "{address}")) is some(:failed(day)) { day } else { none }
}
