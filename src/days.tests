// The days in tests. A scene starts on Monday 1 March 2027, just after 09:00 UTC.
import time { Date }
import server/scenarios { checkpoint, wait }

// A day in 2027.
pub fn date(month: Int, day: Int) -> Date {
  Date.of(2027, month, day) else panic("there's that day")
}

pub fn march(day: Int) -> Date { date(3, day) }

// `time` is in UTC.
pub fn wait_until(day: Date, time: Duration = 10h) {
  wait(Duration.from_ms((day.start_of_day() + time).ms() - checkpoint().at))
}
