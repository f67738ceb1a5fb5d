// A break from the questions, for which nobody has to give a reason.
import calls { Seen }
import time { Date }
import server/backend { Now, Tx, User }
import server/jobs
import server/private_rows
import ./access
import ./calendar
import ./line { Break, Line }
import ./question { Deadline }
import ./rules
import ./saving { save_line }
import ./shown
import ./signatures
import ./state { database, State }

const longest_own_break = 28
const furthest_for_staff = 90
const most_own_breaks = 3
const ration_days = 365

// A break that's going on, and what whoever is looking may do about it.
pub data ShownBreak { back_on: Date, started_by: Text, may_lengthen: Bool, may_end: Bool }

pub fn shown_break(user: User, line: Line, today: Date) -> ShownBreak? {
  claim shown.tells_of_break(result, line, today)

  taken = try line.break_on(today)
  latest = latest_day_back(user, line, taken.started_on, today)
  ShownBreak {
    back_on: taken.back_on,
    started_by: signatures.of_starter(taken.starter),
    may_lengthen: taken.back_on.day_number() < latest.day_number(),
    may_end: access.why_not_end(user, line, taken) is none,
  }
}

pub data Moving { key number: Int, text: Text, deadline: Deadline }

// What's needed to choose a day back, for a new break or for the one that's going on.
pub data Offer {
  from: Date,  // The day back has to be after this, and reply dates move by the days between.
  latest: Date,
  breaks_left: Int?,   // This is none for staff.
  why_no_more: Text?,  // once there are none left
  open: List<Moving>,
}

export query offer(user: User, db: State, now: Now, line_id: Text) -> Offer {
  claim if succeeds {
    every it in result.open {
      shown.is_true_deadline(db, line_id, it.number, it.deadline, calendar.office_date(now))
    }
  }

  line = access.line(db, user, line_id, :take_break)
  today = calendar.office_date(now)
  taken = line.break_on(today)
  recent = recent_own_breaks(line, today)
  is_rationed = access.is_claimants_side(user, line)
  Offer {
    from: taken?.back_on else today,
    latest: latest_day_back(user, line, taken?.started_on else today, today),
    breaks_left: if is_rationed { most_own_breaks - recent.size } else { none },
    why_no_more: if is_rationed { why_no_more(recent) } else { none },
    open: line.open.map(open => Moving {
      number: open.question.number,
      text: open.question.wording.text,
      deadline: open.deadline(today),
    }),
  }
}

// `seen` is the day that the page worked out the new reply dates from.
export mutation start(
  user: User,
  edit db: State,
  edit tx: Tx,
  line_id: Text,
  back_on: Date,
  seen: Seen<Date>,
) {
  var line = access.line(db, user, line_id, :take_break)
  today = calendar.office_date(tx.now)
  if line.limit is none {
    fail calls.invalid("A break can't start until the claimant has chosen a limit.")
  }

  if line.break_on(today) is not none { fail calls.invalid("A break has already started.") }
  starter = signatures.sign_break(db, user, line)
  if starter is :claimants_side(_) {
    recent = recent_own_breaks(line, today)
    if why_no_more(recent) is some(reason) { fail calls.invalid(reason) }
    line.own_breaks = recent + [today]
  }

  seen.check_unchanged(today, message: "It's a new day, so please check the dates again.")
  check_day_back(back_on, today, latest_day_back(user, line, today, today))
  line.set_break(Break { started_on: today, back_on, starter }, today)
  save_line(edit db, tx, line_id, line)
}

// This takes a day and not a number of days, so two people who ask at once move it only once.
export mutation lengthen(user: User, edit db: State, edit tx: Tx, line_id: Text, back_on: Date) {
  var line = access.line(db, user, line_id, :take_break)
  today = calendar.office_date(tx.now)
  taken = current_break(line, today)
  if back_on == taken.back_on { return }
  check_day_back(back_on, taken.back_on, latest_day_back(user, line, taken.started_on, today))
  line.set_break(Break { ..taken, back_on }, taken.back_on)
  save_line(edit db, tx, line_id, line)
}

// `seen` is the day back that was shown.
export mutation end(user: User, edit db: State, edit tx: Tx, line_id: Text, seen: Seen<Date>) {
  line = access.line(db, user, line_id, :take_break)
  taken = current_break(line, calendar.office_date(tx.now))
  if access.why_not_end(user, line, taken) is some(reason) { fail calls.forbidden(reason) }
  seen.check_unchanged(taken.back_on, message: "Someone has just changed the day back.")
  clear(edit db, tx, line_id, line)
}

fn current_break(line: Line, today: Date) -> Break {
  line.break_on(today) else fail calls.invalid("That break is over.")
}

fn recent_own_breaks(line: Line, today: Date) -> List<Date> {
  line.own_breaks.filter(day => today.day_number() - day.day_number() < ration_days)
}

fn why_no_more(recent: [Date]) -> Text? {
  if recent.size < most_own_breaks { return none }
  again = calendar.day_and_year_in_words(calendar.days_after(recent[0], ration_days))
  "There have been {most_own_breaks} breaks in {ration_days} days. You can start another on {again}. The office can give one sooner, so please ask."
}

fn latest_day_back(user: User, line: Line, started_on: Date, today: Date) -> Date {
  if access.is_claimants_side(user, line) {
    calendar.days_after(started_on, longest_own_break)
  } else {
    calendar.days_after(today, furthest_for_staff)
  }
}

fn check_day_back(back_on: Date, after: Date, latest: Date) {
  if back_on.day_number() <= after.day_number() {
    fail calls.invalid(
      "Choose a day after {calendar.day_and_year_in_words(after)}.",
      field: "back_on",
    )
  }

  if back_on.day_number() > latest.day_number() {
    fail calls.invalid(
      "The latest day back that you can choose is {calendar.day_and_year_in_words(latest)}.",
      field: "back_on",
    )
  }
}

pub fn add_jobs(edit router: backend.Router) {
  router.background(() => {
    jobs.when_due(database, db => db.lines.times(it => it.break_ends), run_out)
  })
}

// Nobody is signed in for this, so it reads the line itself, and returns nothing of it.
pub fn run_out(edit db: State, edit tx: Tx, line_id: Str) {
  stored = db.lines.get(line_id) else panic("a row that's due is there")
  line = stored.read(private_rows.read_as(line_id)) else panic("a line's id is its owner")
  if line.saved_break is none or line.break_on(calendar.office_date(tx.now)) is not none {
    panic("a row is due once its break has run out")
  }

  clear(edit db, tx, line_id, line)
}

// Nobody was mailed during the break, so they're told even if nothing new comes up.
fn clear(edit db: State, tx: Tx, line_id: Str, take line: Line) {
  proved require rules.saved_line(db.lines, line_id) is some(row) and identical(row, line)

  line.saved_break = none
  if not line.open.is_empty() { saving.announce(edit db, tx, line_id, line) }
  save_line(edit db, tx, line_id, line)
}
