// The office's calendar.
import time { Date }
import tzdata
import zone { Zone }

const office_zone: Zone = tzdata.load("Europe/London") else panic("tzdata has London")

pub fn office_date(now: Moment) -> Date { office_zone.to_local(now).date }

pub fn start_of(day: Date) -> Moment { office_zone.start_of_day(day) }

pub fn days_after(day: Date, days: Int) -> Date {
  claim result.day_number() == day.day_number() + days

  day.plus_days(days) else panic("the calendar ends in the year 9999")
}

// As in "Monday 15 March 2027".
pub fn day_and_year_in_words(day: Date) -> Text {
  office_zone.format("%A %-d %B %Y", start_of(day))
}

// Rounds up, so that whoever waits until then isn't too early.
pub fn minute_in_words(at: Moment) -> Text {
  office_zone.format("%H:%M on %A %-d %B", at + (1m - 1ms))
}

expect time.parse("2027-03-02T10:00:00Z").map(minute_in_words) == "10:00 on Tuesday 2 March"
expect time.parse("2027-06-30T22:59:01Z").map(minute_in_words) == "00:00 on Thursday 1 July"

// The office's day ends at midnight in London, in summer too.
expect time.parse("2027-01-31T23:30:00Z").map(office_date) == Date.of(2027, 1, 31)
expect time.parse("2027-06-30T22:59:59Z").map(office_date) == Date.of(2027, 6, 30)
expect time.parse("2027-06-30T23:00:00Z").map(office_date) == Date.of(2027, 7, 1)
expect Date.of(2027, 3, 30).map(start_of) == time.parse("2027-03-29T23:00:00Z")
