// The office's table of claimants.
import fields
import time { Date }
import server/backend { Now, Request, Staff, User }
import server/members { Members }
import server/saved_state
import ./access
import ./calendar
import ./line { Line }
import ./readiness { Readiness }
import ./rules
import ./state { database, State }

pub table Status | label: Str {
  overdue        | "Overdue"
  on_break       | "On a break"
  disabled       | "Can't sign in"
  at_limit       | "At their limit"
  has_room       | "Has room"
  not_started    | "Not started"
  expired        | "Invitation expired"
}

pub data Claimant {
  key id: Text,
  name: Text,
  reference: Text,
  status: Status,
  is_disabled: Bool,  // They may be overdue or on a break as well.
  back_on: Date?,     // if they're on a break
  limit: Int?,
  open_count: Int,
  waiting_count: Int,
  next_reply_by: Date?,
  helper: Text?,
}

pub Claimant is fields.Fields

// However many questions are waiting, and for however long, only an open one makes someone late.
// Any break is shown, with its own day back.
spec fn Claimant.is_true(self, db: State, today: Date) -> Bool {
  rules.saved_line(db.lines, @id) is some(line)
    and @back_on == (if rules.is_on_break(line, today) { line.saved_break?.back_on } else { none })
    and (@status is :overdue or (@status is :on_break) == rules.is_on_break(line, today))
    and (@status is :overdue)
      == any open in line.open { open.dates.reply_by.day_number() < today.day_number() }
}

// This reads the State itself, as `board.get` does.
export query list(staff: Staff, request: Request, now: Now) -> List<Claimant> {
  claim if succeeds {
    last saved_state.Database<State>.state returned db
      and every claimant in result { claimant.is_true(db, calendar.office_date(now)) }
  }

  accounts = database.members()
  database.read(request, db => {
    claimants = claimants_of(db, accounts, User.of_staff(staff), now)
    prove every claimant in claimants { claimant.is_true(db, calendar.office_date(now)) }
    claimants
  })
}

fn claimants_of(db: State, accounts: Members, user: User, now: Now) -> List<Claimant> {
  claim every claimant in result { claimant.is_true(db, calendar.office_date(now)) }

  today = calendar.office_date(now)
  db.lines.all().keys().filter_map(id => {
    line = try access.find_line(db, user, id, :manage)
    ready = readiness.of(db, accounts, line, now)
    Claimant {
      id,
      name: line.details.name,
      reference: line.details.reference,
      status: status_of(line, ready, today),
      is_disabled: ready is :disabled,
      back_on: line.break_on(today)?.back_on,
      limit: line.limit,
      open_count: line.open.size,
      waiting_count: line.waiting.size,
      next_reply_by: line.open.map(it => it.dates.reply_by).min_by(day => day.day_number()),
      helper: line.helper?.account?.name,
    }
  })
}

// Being overdue comes first, since staff look through the table for who is late.
fn status_of(line: Line, ready: Readiness, today: Date) -> Status {
  claim (result is :overdue)
    == (any open in line.open { open.dates.reply_by.day_number() < today.day_number() })
  claim result is :overdue or (result is :on_break) == rules.is_on_break(line, today)

  if line.open.any(it => it.is_overdue(today)) { return :overdue }
  if line.break_on(today) is not none { return :on_break }
  match ready {
    :disabled => :disabled
    :link_expired => :expired
    :not_started => :not_started
    :at_limit(_) => :at_limit
    :has_room => :has_room
  }
}
