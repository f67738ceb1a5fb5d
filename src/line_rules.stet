// How a line may differ after a change. `State.rules` holds every change to these. They don't call
// the code in line.stet, so that one slip can't be in both.
import time { Date }
import ./line { Line }
import ./question { OpenQuestion }

// Someone who has lowered their limit can have more open than that, but none that's new.
pub fn keeps_to_limit(before: Line, after: Line) -> Bool {
  after.open.size <= (after.limit else 0)
    or after.open.all(open => before.open.any(it => it.question == open.question))
}

pub fn holds_nothing_back(after: Line) -> Bool {
  after.waiting.is_empty() or after.open.size >= (after.limit else 0)
}

pub fn has_fair_dates(before: Line, after: Line, today: Date) -> Bool {
  after.open.all(open => {
    starts_today(open, today) or before.open.any(earlier => follows_from(open, earlier))
  })
}

fn starts_today(open: OpenQuestion, today: Date) -> Bool {
  open.dates.reached_on == today
    and open.dates.reply_by.day_number() == today.day_number() + open.question.wording.days
}

fn follows_from(open: OpenQuestion, earlier: OpenQuestion) -> Bool {
  open.question == earlier.question
    and open.dates.reached_on == earlier.dates.reached_on
    and open.dates.reply_by.day_number() >= earlier.dates.reply_by.day_number()
}

pub fn has_same_settings(before: Line, after: Line) -> Bool {
  after.limit == before.limit and after.shows_count == before.shows_count
}
