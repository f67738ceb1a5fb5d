import calls { ExportCall }
import tasks
import server/backend { fake_user }
import server/private_rows { Private }
import server/saved_state { fake_tx }
import server/scenarios { TestClient, checkpoint, kill, set_peer, wait }
import ./days { date, march, wait_until }
import ./desk
import ./helpers
import ./line { Helper }
import ./mailbox { mail_counts }
import ./main { play }
import ./office { Office }
import ./preferences
import ./question { HelperAccount }
import ./samples { address, sample_line }
import ./users { signed_in }

with scenarios

// Ann's limit is 1, and Bo is her helper. Question 1 is due on March 15, and 2 waits.
pub data Case { office: Office, bo: TestClient }

pub fn Case.new() -> Case {
  office = Office(limit: 1)
  bo = office.helper("bo")
  office.ask(["1?", "2?"])
  wait(15m)
  Case { office, bo }
}

// Waits until then, and signs everyone in again, since a session lasts only 30 days.
pub fn Case.go_to(edit self, day: Date) {
  wait_until(day)
  (@office.sam, @office.tia) = (signed_in("sam"), signed_in("tia"))
  (@office.ann, @bo) = (signed_in("ann"), signed_in("bo"))
}

pub fn Case.starting(self, back_on: Date) -> ExportCall<()> {
  today = calendar.office_date(Moment.epoch() + Duration.from_ms(checkpoint().at))
  Server.breaks.start(@office.line_id, back_on, Seen.of(today))
}

pub fn Case.lengthening(self, back_on: Date) -> ExportCall<()> {
  Server.breaks.lengthen(@office.line_id, back_on)
}

pub fn Case.ending(self, back_on: Date) -> ExportCall<()> {
  Server.breaks.end(@office.line_id, Seen.of(back_on))
}

// It's March 5, and Ann has just started a break.
pub fn on_break(back_on: Date) -> Case {
  var case = Case()
  case.go_to(march(5))
  case.office.ann.send(case.starting(back_on))
  case
}

test "nothing opens and no mail goes during a break, which ends by itself as the day back begins" {
  play(() => {
    Case { office, bo } = on_break(march(19))
    since = checkpoint()
    expect office.reply_dates() == [march(29)]
    bo.send(office.reply(1))
    office.ann.send(Server.preferences.set_limit(2))
    office.ask(["3?"])
    wait_until(march(18), 23h + 59m)
    expect office.numbers() == ([], [2, 3]) and since.outgoing_calls("MAIL").is_empty()
    wait(61s)
    expect office.numbers() == ([2, 3], []) and office.reply_dates() == [date(4, 2), date(4, 2)]
    expect mail_counts(since) == (1, 1)
  })
}

test "a break moves late and folded-away questions too, to at least a week after the day back" {
  play(() => {
    var case = Case()
    case.go_to(march(13))
    case.office.ann.send(Server.preferences.set_limit(2))
    case.office.ann.send(Server.preferences.set_limit(1))
    expect case.office.reply_dates() == [march(15), march(27)]
    (today, expected) = each((19, date(4, 7)), (20, date(4, 6)), (21, date(4, 6)))
    case.go_to(march(today))
    case.bo.send(case.starting(march(30)))
    expect case.office.reply_dates() == [date(4, 6), expected]
    expect case.office.ann.send(Server.desk.get(case.office.line_id)).cards.all(it => it.may_extend)
  })
}

test "the day back is from tomorrow to 28 days ahead, or 90 for staff" {
  play(() => {
    var case = Case()
    case.go_to(march(5))
    (starter, latest) = each((case.office.ann, 28), (case.bo, 28), (case.office.sam, 90))
    for days in [-1, 0, latest + 1, 2_000_000] {
      expect starter.send(case.starting(calendar.days_after(march(5), days))) fails e
        and e.kind is :invalid
    }

    days = each(1, latest)
    starter.send(case.starting(calendar.days_after(march(5), days)))
    expect case.office.reply_dates() == [calendar.days_after(march(15), days)]
    expect case.office.tia.send(case.starting(march(20))) fails e
      and e.message == "A break has already started."
  })
}

test "nobody can start a break for a claimant who hasn't chosen a limit" {
  play(() => {
    office = Office()
    starting = Server.breaks.start(office.line_id, march(8), Seen.of(march(1)))
    expect each(office.sam, office.ann).send(starting) fails e and e.message.contains("a limit")
  })
}

test "a break that's started while a mail is about to go stops it" {
  play(() => {
    var case = Case()
    case.go_to(march(5))
    since = checkpoint()
    case.office.sam.send(case.office.withdrawal(1))
    expect case.office.reply_dates() == [march(19)]
    wait(5m)
    case.office.ann.send(case.starting(march(12)))
    expect case.office.reply_dates() == [march(26)]
    wait_until(march(11), 23h + 59m)
    expect since.outgoing_calls("MAIL").is_empty()
    expect mail_counts(since) == (1, 1)
  })
}

test "a disabled claimant's line waits for both the day back and their account" {
  play(() => {
    Case { office, bo } = on_break(march(19))
    since = checkpoint()
    bo.send(office.reply(1))
    wait_until(march(6))
    office.sam.send(office.disabling("ann"))
    (enabled_on, opens_on, due_on) = each((10, 19, date(4, 2)), (25, 25, date(4, 8)))
    wait_until(march(enabled_on))
    expect office.numbers() == ([], [2])
    office.sam.send(office.disabling("ann", false))
    if enabled_on < opens_on {
      wait_until(march(opens_on - 1), 23h + 59m)
      expect office.numbers() == ([], [2])
    }

    expect since.outgoing_calls("MAIL").is_empty()
    expect mail_counts(since) == (1, 1) and office.reply_dates() == [due_on]
  })
}

test "a break that runs out while the server is down ends as it starts" {
  play(() => {
    office = on_break(march(19)).office
    office.ann.send(office.reply(1))
    wait_until(march(18))
    kill()
    wait_until(march(22))
    since = checkpoint()
    scenarios.start([])
    wait(1s)
    expect office.numbers() == ([2], []) and office.reply_dates() == [date(4, 5)]
    expect mail_counts(since) == (1, 1)
  })
}

test "the claimant's side can start three breaks in any 365 days, and staff's don't count" {
  play(() => {
    var case = Case()
    for day in 1..=5 {
      if day > 1 { case.go_to(march(day)) }
      starter =
        [case.office.sam, case.office.ann, case.bo, case.office.tia, case.office.ann][day - 1]
      starter.send(case.starting(march(day + 1)))
    }

    // The first of theirs was on March 2, and 2028 is a leap year.
    for (days, refused_until) in [(364, "Wednesday 1 March 2028"), (365, ""), (366, "")] {
      today = calendar.days_after(march(2), days)
      case.go_to(today)
      reply = case.bo.post_call(case.starting(calendar.days_after(today, 1)))
      expect reply.status() == if refused_until.is_empty() { 200 } else { 400 }
      expect reply.body.contains(refused_until)
    }

    case.go_to(calendar.days_after(march(2), 367))
    expect case.office.ann.send(case.starting(calendar.days_after(march(2), 370))) fails e
      and e.message.contains("another on Saturday 4 March 2028")
  })
}

test "a break isn't started on dates that were worked out before midnight" {
  play(() => {
    case = Case()
    starting = case.starting(march(19))
    wait_until(march(2), 0s)
    expect case.office.ann.send(starting) fails e and e.message.contains("a new day")
    expect case.office.reply_dates() == [march(15)]
  })
}

test "only the claimant can end their own break, and reply dates then stay where they are" {
  play(() => {
    var case = on_break(date(4, 2))
    expect case.office.reply_dates() == [date(4, 12)]
    for other in [case.office.sam, case.bo] {
      expect other.send(case.ending(date(4, 2))) fails e and e.kind is :forbidden
    }

    case.go_to(march(8))
    case.office.ann.send(case.ending(date(4, 2)))
    expect case.office.reply_dates() == [date(4, 12)]
    case.office.ann.send(case.office.reply(1))
    expect case.office.numbers() == ([2], []) and case.office.reply_dates() == [march(22)]
    for call in [case.ending(date(4, 2)), case.lengthening(march(30))] {
      expect case.office.ann.send(call) fails e and e.message == "That break is over."
    }
  })
}

test "a break is ended by the claimant, the helper who started it, or any staff if staff did" {
  play(() => {
    case = Case()
    (starter, ender) = (each("bo", "sam"), each("ann", "bo", "sam", "tia"))
    signed_in(starter).send(case.starting(march(8)))
    case.office.ann.send(case.lengthening(march(9)))
    is_allowed = ender == "ann" or ender == starter or (starter, ender) == ("sam", "tia")
    since = checkpoint()
    expect signed_in(ender).post_call(case.ending(march(9))).status()
      == if is_allowed { 200 } else { 403 }

    // Whoever ended it isn't mailed.
    expect mail_counts(since) == match ender {
      _ if not is_allowed => (0, 0)
      "ann" => (0, 1)
      "bo" => (1, 0)
      else => (1, 1)
    }
  })
}

test "ending a break moves the line up, but not if its day back has changed since it was shown" {
  play(() => {
    case = on_break(march(12))
    case.bo.send(case.office.reply(1))
    case.office.sam.send(case.lengthening(march(19)))
    expect case.office.ann.send(case.ending(march(12))) fails e and e.message.contains("changed")
    expect case.office.numbers() == ([], [2])
    case.office.ann.send(case.ending(march(19)))
    expect case.office.numbers() == ([2], []) and case.office.reply_dates() == [march(19)]
  })
}

test "a break outlasts the helper who started it, and ends at midnight in London" {
  play(() => {
    var case = Case()
    case.go_to(march(20))
    case.bo.send(case.starting(march(30)))
    expect case.office.reply_dates() == [date(4, 6)]
    case.office.ann.send(Server.helpers.remove(address("bo")))
    for call in [case.ending(march(30)), case.lengthening(march(31))] {
      expect case.bo.send(call) fails e and e.kind is :not_found
    }

    expect case.office.helper("cy").send(case.ending(march(30))) fails e and e.kind is :forbidden
    case.office.ann.send(case.office.reply(1))
    wait_until(march(29), 23h - 1s)
    expect case.office.numbers() == ([], [2])
    wait(2s)
    expect case.office.numbers() == ([2], []) and case.office.reply_dates() == [date(4, 13)]
  })
}

test "the day back moves up to 28 days from the start, or by staff up to 90 from today" {
  play(() => {
    var case = on_break(march(12))
    expect case.office.reply_dates() == [march(22)]
    case.go_to(march(10))
    simulate(only: [], () => {
      movers = [case.office.ann, case.bo]
      statuses = tasks.map_index(2, i => movers[i].post_call(case.lengthening(march(19))).status())
      expect statuses == [200, 200] and case.office.reply_dates() == [march(29)]
    })

    Office { ann, sam, .. } = case.office
    for (who, day) in [(ann, date(4, 3)), (sam, date(6, 9)), (ann, march(18)), (sam, march(18))] {
      expect who.send(case.lengthening(day)) fails e and e.kind is :invalid
    }

    case.bo.send(case.lengthening(date(4, 2)))
    sam.send(case.lengthening(date(6, 8)))
    expect case.office.reply_dates() == [date(6, 18)]
    expect sam.send(case.ending(date(6, 8))) fails e and e.kind is :forbidden

    // It no longer ends on a day that it used to have.
    ann.send(case.office.reply(1))
    case.go_to(date(6, 7))
    expect case.office.numbers() == ([], [2])
    case.go_to(date(6, 8))
    expect case.office.reply_dates() == [date(6, 22)]
  })
}

test "two people who start a break at once start only one" {
  play(() => {
    case = Case()
    simulate(only: [], () => {
      starters = [case.office.ann, case.bo]
      statuses = tasks.map_index(2, i => starters[i].post_call(case.starting(march(8))).status())
      expect statuses.sorted() == [200, 400] and case.office.reply_dates() == [march(22)]
    })
  })
}

test "a fourth break is refused, however the others ended, but the office can give one" {
  play(() => {
    var case = Case()
    case.office.ann.send(case.starting(march(8)))
    case.office.ann.send(case.ending(march(8)))
    case.go_to(date(4, 1))
    case.bo.send(case.starting(date(4, 8)))
    case.go_to(date(5, 1))
    case.office.ann.send(case.starting(date(5, 8)))
    case.go_to(date(6, 1))
    if each(false, true) {
      kill()
      scenarios.start([])
    }

    for who in [case.office.ann, case.bo] {
      expect who.send(case.starting(date(6, 8))) fails e
        and e.message
          == "There have been 3 breaks in 365 days. You can start another on Tuesday 29 February 2028. The office can give one sooner, so please ask."
    }

    case.office.sam.send(case.starting(date(6, 8)))
    case.office.tia.send(case.ending(date(6, 8)))
  })
}

test "a break stops a mail that's being tried again, but not an invitation to help" {
  play(() => {
    case = Case()
    set_peer("smtp", :down)
    case.office.sam.send(case.office.withdrawal(1))
    wait(1h)
    case.office.ann.send(case.starting(march(8)))
    since = checkpoint()
    set_peer("smtp", :ok)
    wait(24h * 4)
    expect mail_counts(since) == (0, 0) and case.office.board().claimants_mail_failed_on is none
    case.office.ann.send(Server.helpers.remove(address("bo")))
    case.office.ann.send(Server.helpers.invite(address("bo")))
    expect mail_counts(since) == (0, 1)
  })
}

fn saved(line: Line) -> State {
  var db = State {}
  db.lines.put("line", Private("line", line))
  db
}

test "a break is over on the day back, even before the step that clears it has run" {
  var line = sample_line(1, 2)
  line.set_break(
    Break { started_on: march(1), back_on: march(8), starter: :staff("Sam") },
    march(1),
  )
  var db = saved(line), tx = fake_tx("ann", march(8).start_of_day()), ann = fake_user("ann")
  expect desk.get(ann, db, tx.now, "line").on_break is none
  expect lengthen(ann, edit db, edit tx, "line", march(9)) fails calls.CallError(e)
    and e.message == "That break is over."
  preferences.set_limit(ann, edit db, edit tx, 2)
  expect desk.get(ann, db, tx.now, "line").cards.size == 2
  start(ann, edit db, edit tx, "line", march(9), Seen.of(march(8)))
  expect desk.get(ann, db, tx.now, "line").on_break?.started_by == "Ann"
}

test "a helper whom an earlier release let in with no visible name can't start a break" {
  nameless = Helper { email: address("bo"), account: HelperAccount { id: "bo", name: "\u{3164}" } }
  var db = saved(Line { ..sample_line(1, 1), helper: nameless })
  var tx = fake_tx("bo", march(2).start_of_day())
  expect start(
    fake_user("bo"),
    edit db,
    edit tx,
    "line",
    march(9),
    Seen.of(march(2)),
  ) fails calls.CallError(e) and e.message.contains("invited again")
}
