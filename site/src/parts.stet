// Small things that both the office's screens and the claimant's draw.
import locale
import time { Date }
import ../../share/names { isolated }
import ../../src/question { Deadline }

// As in "Monday 15 March", which can't be misread as digits can.
pub fn day_in_words(day: Date) -> Text {
  "{locale.date(day, :weekday)} {day.day} {locale.date(day, :month)}"
}

pub fn short_date(day: Date) -> Text { "{day.day} {locale.date(day, :short_month)} {day.year}" }

pub fn time_left(deadline: Deadline) -> Text {
  match deadline.days_left {
    0 => "due today"
    days if days < 0 => "{days.abs().with_noun("day", "days")} overdue"
    days => "{days.with_noun("day", "days")} left"
  }
}

// A team has the same color wherever it's shown.
pub view TeamBadge(team: Str) {
  live hue = hue_of(team)

  <span class="badge hue-{@hue}">{isolated(team)}</span>
}

fn hue_of(team: Str) -> Int {
  var hash = 0
  for byte in team.bytes { hash = (hash * 31 + byte) % 1_009 }
  hash % 6 + 1
}

// One place for each question that the claimant can manage, of which `filled` are taken.
pub view Places(limit: Int, filled: Int) {
  <span class="places" aria-hidden="true">
    for place in 0..max(limit, filled) {
      <span class.filled={place < filled} class.extra={place >= limit}></span>
    }
  </span>
}
