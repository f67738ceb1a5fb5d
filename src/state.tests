// These tests break each rule in `State.rules` on purpose. The mutations never do, so nothing else
// would notice if a rule were weakened or removed.

import ../share/answer { Answer }
import ../share/limits { Limit }
import ../share/wording { Wording }
import ./days { march }
import ./line { Break, Helper, Starter }
import ./question {
  Author, Colleague, Dates, HelperAccount, OpenQuestion, Outcome, Question, Reply, Withdrawal,
}
import ./samples { address, details, sam, sample_line }

const cy = HelperAccount { id: "cy", name: "Cy" }

fn anns_line() -> Line {
  Line { ..sample_line(2, 4), helper: Helper { email: address("cy"), account: cy } }
}

// Returns the rule that stops `user_id` from making this edit on March 10, or "" if none does. Ann
// starts with a limit of two, and with two questions open, two waiting and one closed. Cy is her
// helper.
fn broken_rule(user_id: Str, role: Role, make_edit: fn(edit State)) -> Text {
  var before = State {}
  before.lines.put("ann", Private("ann", anns_line()))
  before.closed.put(("ann", 0), Private("ann", record_of(1, anns_reply())))
  broken_from(before, user_id, role, make_edit)
}

fn broken_from(before: State, user_id: Str, role: Role, make_edit: fn(edit State)) -> Text {
  var after = copy before, tx = saved_state.fake_tx(user_id, march(10).start_of_day(), role.rank())
  make_edit(edit after)
  saved_state.run_rules(before, after, edit tx)
  tx.broken_rule.map(rule => "{rule.text()}") else ""
}

fn role_of(user_id: Str) -> Role {
  if user_id is "sam" | "tia" { :staff } else { :member }
}

// The same, for an edit to Ann's line.
fn broken_by(user_id: Str, make_edit: fn(edit Line)) -> Text {
  broken_rule(user_id, role_of(user_id), current => {
    var line = anns_line()
    make_edit(edit line)
    current.lines.put("ann", Private("ann", line))
  })
}

fn reply_from(author: Author) -> Outcome {
  :replied(Reply { answer: Answer { text: "Because." }, author })
}

fn anns_reply() -> Outcome { reply_from(:named_claimant("Ann")) }

fn withdrawal_by(id: Text) -> Outcome {
  :withdrawn(Withdrawal { by: Colleague { ..sam, id }, repeat_of: none })
}

// The true record of one of Ann's four questions.
fn record_of(number: Int, outcome: Outcome) -> ClosedQuestion {
  var line = anns_line()
  (question, dates) = line.take_out(number) else panic("she has that question")
  ClosedQuestion { question, dates, closed_at: march(10).start_of_day(), outcome }
}

// Returns the rule that stops `user_id` from taking a question out of Ann's line with this record.
fn broken_by_closing(user_id: Str, number: Int, record: ClosedQuestion) -> Text {
  broken_rule(user_id, role_of(user_id), current => {
    var line = anns_line()
    _ = line.take_out(number)
    line.bring_up_next(march(10))
    current.lines.put("ann", Private("ann", line))
    current.closed.put(("ann", number), Private("ann", record))
  })
}

fn open_next(edit line: Line, day: Int) {
  line.open.push(OpenQuestion(line.waiting.remove(0), march(day)))
}

test "only staff can set someone else's name" {
  expect broken_rule("ann", :member, current => current.names.put("ann", "Ann")) == ""
  expect broken_rule("bo", :member, current => current.names.put("ann", "Ann")) != ""
  expect broken_rule("bo", :member, current => current.addresses.put("ann", "a@example.com"))
    .contains("only staff")
  expect broken_rule("sam", :staff, current => current.names.put("ann", "Ann")) == ""
}

test "only staff add a claimant" {
  added = Private("bo", Line { claimant_id: "bo", details: details("Bo", "B1", "bo") })
  expect broken_rule("sam", :staff, current => current.lines.put("bo", added)) == ""
  expect broken_rule("bo", :member, current => current.lines.put("bo", added)) != ""
}

test "staff choose only their own team" {
  expect broken_rule("sam", :staff, current => current.teams.put("sam", "Payments")) == ""
  expect broken_rule("tia", :staff, current => current.teams.put("sam", "Payments")) != ""
}

test "no new question is shown at the claimant's limit" {
  expect broken_by("sam", line => open_next(edit line, 10)).contains("at the claimant's limit")
  expect broken_by("ann", line => { line.limit = 1 }) == ""
}

test "no question waits while the claimant has room" {
  expect broken_by("ann", line => { line.limit = 3 }).contains("has room")
}

test "a reply date is counted from the day of arrival" {
  day = each(9, 10, 11)
  refusal = broken_by("ann", line => {
    line.limit = 3
    open_next(edit line, day)
  })

  expect if day == 10 { refusal == "" } else { refusal.contains("reply date") }
  expect broken_by("sam", line => { line.open[0].dates.reply_by = march(14) })
    .contains("reply date")
}

test "only the claimant chooses their limit" {
  expect broken_by("sam", line => { line.limit = 1 }).contains("only the claimant")
}

test "a line that changes hands brings no choices with it" {
  var before = State {}, line = Line { ..sample_line(none, 2), shows_count: true }
  before.lines.put("ann", Private("ann", line))
  choices: [(Int, Bool)] = [(0, false), (0, true), (1, false)]
  (limit, shows_count) = choices[each(0..3)]
  var moved = Line { ..line, claimant_id: "bo", limit: Limit.of(limit), shows_count }
  moved.bring_up_next(march(10))
  refusal = broken_from(before, "sam", :staff, it => it.lines.put("ann", Private("ann", moved)))
  expect if limit > 0 or shows_count {
    refusal.contains("only the claimant")
  } else {
    refusal == ""
  }
}

test "a line that has started stays with its claimant" {
  expect broken_by("sam", line => { line.claimant_id = "bo" }).contains("stays with")
  expect broken_by("sam", line => { line.details.email = address("bo") }).contains("stays with")
  expect broken_by("ann", line => { line.limit = none }).contains("stays with")
}

fn broken_by_reply(user_id: Str, author: Author) -> Text {
  broken_by_closing(user_id, 1, record_of(1, reply_from(author)))
}

test "a reply is signed by whoever sent it" {
  expect broken_by_reply("ann", :named_claimant("Ann")) == ""
  expect broken_by_reply("ann", each(:unnamed_claimant, :named_claimant("Cy"))).contains("signed")
  expect broken_by_reply("sam", :named_claimant("Ann")).contains("signed")
  expect broken_by_reply("cy", :helper(cy)) == ""
  expect broken_by_reply("cy", :named_claimant("Ann")).contains("signed")
  expect broken_by_reply("cy", :helper(HelperAccount { ..cy, name: "Ann" })).contains("signed")
  expect broken_by_reply("ann", :helper(cy)).contains("signed")

  // An earlier rule would stop a stranger from changing the line, so Di only adds the record.
  by_di = Private("ann", record_of(1, reply_from(:helper(HelperAccount { id: "di", name: "Di" }))))
  expect broken_rule("di", :member, current => current.closed.put(("ann", 1), by_di))
    .contains("signed")
}

test "a withdrawal is signed by the member of staff who made it" {
  expect broken_by_closing("sam", 1, record_of(1, withdrawal_by("sam"))) == ""
  expect broken_by_closing("tia", 1, record_of(1, withdrawal_by("sam"))).contains("signed")
  expect broken_by_closing("ann", 1, record_of(1, withdrawal_by("ann"))).contains("signed")
}

test "no question is lost" {
  expect broken_by("sam", line => line.waiting.clear()).contains("lost")
  expect broken_by("ann", line => {
    line.limit = 1
    line.open.truncate(1)
  }).contains("lost")

  expect broken_rule("sam", :staff, current => current.lines.remove("ann")).contains("lost")
}

test "a closed question is never changed" {
  expect broken_rule("ann", :member, current => current.closed.remove(("ann", 0))).contains("never")
}

test "only staff, the claimant and their helper can change a line" {
  expect broken_by(each("sam", "ann", "cy"), line => { line.open[0].dates.reply_by = march(20) })
    == ""
  expect broken_by("di", line => { line.open[0].dates.reply_by = march(20) }).contains("only staff")
}

test "a helper is named by the claimant, and agrees" {
  invited = Helper { email: address("di") }
  expect broken_by("ann", line => {
    line.helper = invited
    line.invited_at.push(march(10).start_of_day())
  }) == ""

  expect broken_by(each("sam", "cy"), line => { line.helper = invited }).contains("is named by")

  accepted = Helper { ..invited, account: HelperAccount { id: "di", name: "Di" } }
  expect broken_by(each("ann", "sam", "cy"), line => { line.helper = accepted }).contains("agrees")

  expect broken_by(each("ann", "cy"), line => { line.helper = none }) == ""
  expect broken_by("sam", line => { line.helper = none }).contains("is named by")
}

test "only staff change what a team follows" {
  expect broken_rule("sam", :staff, current => current.follows.put(("Health", "ann", 1), true))
    == ""
  expect broken_rule("ann", :member, current => current.follows.put(("Health", "ann", 1), true))
    != ""
}

test "an open question isn't put back in line" {
  expect broken_by("ann", line => {
    line.limit = 1
    line.waiting.insert(0, line.open.remove(1).question)
  }).contains("put back")
}

test "a closed question keeps its own words and dates, and the time at which it ended" {
  var record = record_of(1, anns_reply())
  match each(0..6) {
    0 => record.question.wording.text = "Something else?"
    1 => record.question.number = 2
    2 => record.dates = none
    3 => record.dates = Dates { reached_on: march(1), reply_by: march(9) }
    4 => record.dates = Dates { reached_on: march(2), reply_by: march(15) }
    else => record.closed_at = march(20).start_of_day()
  }

  expect broken_by_closing("ann", 1, record).contains("as it stood")
}

test "a waiting question can be withdrawn, but not answered or given dates" {
  (withdrawn, answered) = (record_of(3, withdrawal_by("sam")), record_of(3, anns_reply()))
  dates = Dates { reached_on: march(10), reply_by: march(24) }
  expect broken_by_closing("sam", 3, withdrawn) == ""
  expect broken_by_closing("sam", 3, ClosedQuestion { ..withdrawn, dates }).contains("as it stood")
  expect broken_by_closing("ann", 3, ClosedQuestion { ..answered, dates: each(none, some(dates)) })
    .contains("as it stood")
}

test "a question that's closed leaves the line" {
  number = each(1, 3)
  record = Private("ann", record_of(number, withdrawal_by("sam")))
  expect broken_rule("sam", :staff, current => current.closed.put(("ann", number), record))
    .contains("leaves the line")
}

test "a question's number is never used again" {
  // Question 0 is closed, and 1 and 4 are in the line.
  number = each(0, 1, 4)
  expect broken_by("sam", line => line.waiting.push(Question { ..line.waiting[0], number }))
    .contains("never used again")
  expect broken_by("sam", line => { line.last_number = 3 }).contains("never used again")
}

test "saved rows are refused if a question is in two places" {
  var saved = State {}, line = anns_line()
  fault = each("none", "open and closed", "waiting and closed", "twice in line")
  if fault == "twice in line" { line.waiting[0].number = 1 }
  saved.lines.put("ann", Private("ann", line))
  closed_number = match fault {
    "open and closed" => 1
    "waiting and closed" => 3
    else => 0
  }

  saved.closed.put(("ann", closed_number), Private("ann", record_of(1, anns_reply())))
  expect rules.all_in_one_place(State {}, saved) == (fault == "none")
}

// Di has been invited to help Ann, and hasn't answered yet. Returns the rule that stops her edit.
fn broken_by_invitee(make_edit: fn(edit Line), role: Role = :member) -> Text {
  var before = State {}, line = Line { ..anns_line(), helper: Helper { email: address("di") } }
  before.names.put("di", "Di")
  before.addresses.put("di", "di@example.com")
  before.lines.put("ann", Private("ann", line))
  make_edit(edit line)
  broken_from(before, "di", role, current => current.lines.put("ann", Private("ann", line)))
}

test "someone who is invited accepts as themselves or declines, and can't move a reply date" {
  di = Helper { email: address("di"), account: HelperAccount { id: "di", name: "Di" } }
  expect broken_by_invitee(line => { line.helper = each(none, some(di)) }) == ""
  expect broken_by_invitee(line => { line.helper = di }, role: :staff).contains("agrees")
  expect broken_by_invitee(line => { line.open[0].dates.reply_by = march(20) })
    .contains("only staff")

  wrong = each(
    Helper { ..di, email: address("mal") },
    Helper { ..di, account: HelperAccount { id: "mal", name: "Di" } },
    Helper { ..di, account: HelperAccount { id: "di", name: "Ann" } },
  )
  expect broken_by_invitee(line => { line.helper = wrong }).contains("agrees")
}

type StaffEdit = add | reword | shorten | reorder | rename | change_reference

fn make_staff_edit(edit line: Line, kind: StaffEdit) {
  match kind {
    :add => _ = line.ask(Wording { text: "More?" }, sam, march(10).start_of_day())
    :reword => line.waiting[1].wording.text = "Something else?"
    :shorten => line.waiting[0].wording.days = 7
    :reorder => line.waiting.swap(0, 1)
    :rename => line.details.name = "Ann Li"
    :change_reference => line.details.reference = "A2"
  }
}

test "only staff change a claim's details, or the questions that are waiting" {
  kind = StaffEdit.all[each(0..StaffEdit.all.size)]
  expect broken_by("sam", line => make_staff_edit(edit line, kind)) == ""
  expect broken_by(each("ann", "cy"), line => make_staff_edit(edit line, kind)).contains("details")
  expect broken_by_invitee(line => make_staff_edit(edit line, kind)).contains("details")
}

test "a claimant can't pick which question comes up next, or reword it on the way" {
  is_reworded = each(false, true)
  expect broken_by("ann", line => {
    if is_reworded { line.waiting[0].wording.text = "Easier?" } else { line.waiting.swap(0, 1) }
    line.limit = 3
    open_next(edit line, 10)
  }).contains("that are waiting")
}

test "nobody can give an account an address that it doesn't sign in with" {
  user_id = each("ann", "sam")
  expect broken_rule(
    user_id,
    role_of(user_id),
    current => current.addresses.put(user_id, "di@example.com"),
  ).contains("signs in with")
}

test "a claimant's account isn't deleted" {
  var before = State {}
  before.lines.put("ann", Private("ann", anns_line()))
  for id in ["ann", "di"] { before.addresses.put(id, "{id}@example.com") }
  expect broken_from(before, "sam", :staff, current => current.addresses.remove("di")) == ""
  expect broken_from(before, "sam", :staff, current => current.addresses.remove("ann"))
    .contains("isn't deleted")
}

test "a claimant or a helper can't be given a staff role" {
  var tx = saved_state.fake_tx("admin", march(10).start_of_day(), Role.admin.rank())
  id = members.add_account(edit tx, "di@example.com", members.no_password(), database).id
  role = each(Role.member, Role.staff)
  members.set_role(edit tx, id, role.rank(), members.allowed_by_app(), database)

  var saved = State {}, line = anns_line()
  if each(false, true) {
    line.claimant_id = id
  } else {
    line.helper = Helper { email: address("di"), account: HelperAccount { id, name: "Di" } }
  }

  saved.lines.put("ann", Private("ann", line))
  expect rules.none_is_staff(saved.lines, saved.lines, tx) == (role is :member)
}

test "a question that another team needs keeps its words and its kind of answer" {
  var before = State {}, line = anns_line()
  before.lines.put("ann", Private("ann", line))
  team = each("Payments", "Health")
  before.follows.put((team, "ann", 3), true)
  field = each("text", "kind", "days")
  match field {
    "text" => line.waiting[0].wording.text = "Something else?"
    "kind" => line.waiting[0].wording.kind = :yes_or_no
    else => line.waiting[0].wording.days = 21
  }

  refusal = broken_from(before, "sam", :staff, it => it.lines.put("ann", Private("ann", line)))
  expect if team == "Health" and field != "days" {
    refusal.contains("keeps its words")
  } else {
    refusal == ""
  }
}

test "no question reaches a claimant whose account is disabled" {
  var tx = saved_state.fake_tx("sam", march(10).start_of_day(), Role.staff.rank())
  id = members.add_account(edit tx, "ann@example.com", members.no_password(), database).id
  (is_disabled, is_opened) = (each(false, true), each(false, true))
  if is_disabled {
    members.disable(edit tx, id, members.allowed_by_app(), database)
  }

  var before = State {}, after = State {}, line = Line { ..anns_line(), claimant_id: id, limit: 3 }
  before.lines.put("ann", Private("ann", line))
  line.open[0].dates.reply_by = march(20)
  if is_opened { open_next(edit line, 10) }
  after.lines.put("ann", Private("ann", line))
  saved_state.run_rules(before, after, edit tx)
  refusal = tx.broken_rule.map(rule => "{rule.text()}") else ""
  expect match (is_disabled, is_opened) {
    (true, true) => refusal.contains("is disabled")
    (false, false) => refusal.contains("has room")
    else => refusal == ""
  }
}

test "nobody becomes the helper of a claimant whose account is disabled" {
  var tx = saved_state.fake_tx("di", march(10).start_of_day())
  id = members.add_account(edit tx, "ann@example.com", members.no_password(), database).id
  is_disabled = each(false, true)
  if is_disabled {
    members.disable(edit tx, id, members.allowed_by_app(), database)
  }

  var before = State {}
  var line = Line { ..anns_line(), claimant_id: id, helper: Helper { email: address("di") } }
  before.names.put("di", "Di")
  before.addresses.put("di", "di@example.com")
  before.lines.put("ann", Private("ann", line))
  var after = copy before
  line.helper = Helper { email: address("di"), account: HelperAccount { id: "di", name: "Di" } }
  after.lines.put("ann", Private("ann", line))
  saved_state.run_rules(before, after, edit tx)
  refusal = tx.broken_rule.map(rule => "{rule.text()}") else ""
  expect if is_disabled { refusal.contains("nobody becomes the helper") } else { refusal == "" }
}

test "a claimant sends at most five invitations in 24 hours" {
  (now, count) = (march(10).start_of_day(), each(4, 5))
  var before = State {}, line = Line { ..anns_line(), invited_at: List.filled(count, now - 23h) }
  before.lines.put("ann", Private("ann", line))
  change = each("invite", "invite unnoted", "forget")
  if change != "forget" { line.helper = Helper { email: address("di") } }
  if change == "invite" { line.invited_at.push(now) }
  if change == "forget" { line.invited_at.clear() }
  refusal = broken_from(before, "ann", :member, it => it.lines.put("ann", Private("ann", line)))
  expect if change == "invite" and count == 4 {
    refusal == ""
  } else {
    refusal.contains("five invitations")
  }
}

test "a helper can't accept or reply under a name that can't be seen" {
  nameless = HelperAccount { id: "di", name: "\u{3164}" }
  invited = Line { ..anns_line(), helper: Helper { email: address("di") } }
  var before = State {}, line = copy invited
  before.names.put("di", nameless.name)
  before.addresses.put("di", "di@example.com")
  before.lines.put("ann", Private("ann", invited))
  line.helper = Helper { email: address("di"), account: nameless }
  expect broken_from(before, "di", :member, it => it.lines.put("ann", Private("ann", line)))
    .contains("agrees")

  // An earlier release may have let her accept.
  before.lines.put("ann", Private("ann", line))
  _ = line.take_out(1)
  line.bring_up_next(march(10))
  expect broken_from(before, "di", :member, current => {
    current.lines.put("ann", Private("ann", line))
    current.closed.put(("ann", 1), Private("ann", record_of(1, reply_from(:helper(nameless)))))
  }).contains("can be seen")
}

// Returns the rule that stops `user_id` from making this edit to `was` on March 10.
fn broken_by_edit(was: Line, user_id: Str, make_edit: fn(edit Line)) -> Text {
  var before = State {}, line = copy was
  before.lines.put("ann", Private("ann", was))
  make_edit(edit line)
  broken_from(before, user_id, role_of(user_id), it => it.lines.put("ann", Private("ann", line)))
}

fn starter(user_id: Str) -> Starter {
  match user_id {
    "ann" => :claimants_side(:named_claimant("Ann"))
    "sam" => :staff("Sam")
    "cy" => :claimants_side(:helper(cy))
    else => :claimants_side(:helper(HelperAccount { id: user_id, name: "Di" }))
  }
}

// Ann's line, with a break that began on March 5.
fn with_break(started_by: Str, back_on: Int) -> Line {
  var line = anns_line()
  taken = Break { started_on: march(5), back_on: march(back_on), starter: starter(started_by) }
  line.set_break(taken, march(5))
  line
}

fn start_break(edit line: Line, signed_by: Str, days: Int) {
  back_on = calendar.days_after(march(10), days)
  line.set_break(Break { started_on: march(10), back_on, starter: starter(signed_by) }, march(10))
  if signed_by != "sam" { line.own_breaks.push(march(10)) }
}

test "no question reaches a claimant during a break, and none is held back once it has run out" {
  (back_on, is_opened) = (each(10, 11), each(false, true))
  refusal = broken_by_edit(with_break("ann", back_on), "ann", line => {
    line.limit = 3
    if is_opened { open_next(edit line, 10) }
  })

  expect match (back_on, is_opened) {
    (11, true) => refusal.contains("is on a break")
    (10, false) => refusal.contains("has room")
    else => refusal == ""
  }
}

test "no question falls due in a break, or in the week after it" {
  back_on = each(14, 15)
  var line = with_break("sam", 11)  // Her questions are due on March 21.
  was = copy line
  line.saved_break = Break { started_on: march(5), back_on: march(back_on), starter: :staff("Sam") }
  refusal = broken_by_edit(was, "sam", it => { it = copy line })
  expect if back_on == 14 { refusal == "" } else { refusal.contains("falls due") }

  var saved = State {}
  saved.lines.put("ann", Private("ann", line))
  expect rules.all_due_after_breaks(State {}.lines, saved.lines) == (back_on == 14)
}

test "a break is only cut short by the claimant, or by the helper or the office that started it" {
  (started_by, user_id) = (each("ann", "cy", "di", "sam"), each("ann", "cy", "tia"))
  was = with_break(started_by, 19)
  refusal = broken_by_edit(was, user_id, line => { line.saved_break = none })
  is_allowed = user_id == "ann" or user_id == started_by or (started_by, user_id) == ("sam", "tia")
  expect if is_allowed { refusal == "" } else { refusal.contains("cut short") }
}

test "a break isn't made shorter, or passed off as a later one or as someone else's" {
  change = each("back_on", "started_on", "starter")
  expect broken_by_edit(with_break("ann", 19), "sam", line => {
    if edit line.saved_break is some(taken) {
      match change {
        "back_on" => taken.back_on = march(18)
        "started_on" => taken.started_on = march(6)
        else => taken.starter = starter("sam")
      }
    }
  }).contains("cut short")
}

test "with nobody signed in, a break that has run out can be cleared, and nothing else done" {
  expect broken_by_edit(with_break("ann", 10), "", line => { line.saved_break = none }) == ""
  expect broken_by_edit(with_break("ann", 11), "", line => { line.saved_break = none }) != ""
  change = each("date", "limit", "helper", "waiting", "own_breaks")
  expect broken_by_edit(with_break("ann", 10), "", line => {
    line.saved_break = none
    match change {
      "date" => line.open[0].dates.reply_by = march(31)
      "limit" => line.limit = 1
      "helper" => line.helper = none
      "waiting" => line.waiting.swap(0, 1)
      else => line.own_breaks.push(march(10))
    }
  }) != ""
}

test "a break is signed by whoever started it, and is within their limits" {
  (user_id, longest) = each(("ann", 28), ("cy", 28), ("sam", 90))
  for signed_by in ["ann", "cy", "sam"] {
    for days in [0, 1, longest, longest + 1] {
      refusal = broken_by(user_id, line => start_break(edit line, signed_by, days))
      expect (refusal == "") == (signed_by == user_id and 1 <= days <= longest)
    }
  }

  expect broken_by_edit(sample_line(none, 2), "sam", line => start_break(edit line, "sam", 7))
    .contains("their limits")
}

test "a break is only made longer within the limits of whoever does it" {
  (user_id, latest) = each(("ann", 23), ("cy", 23), ("sam", 90))
  days = each(latest, latest + 1)
  was = with_break("sam", 19)
  taken = was.saved_break else panic("she's on a break")
  refusal = broken_by_edit(was, user_id, line => {
    line.set_break(Break { ..taken, back_on: calendar.days_after(march(10), days) }, march(19))
  })

  expect if days == latest { refusal == "" } else { refusal.contains("their limits") }
}

test "the claimant's side starts at most three breaks in 365 days" {
  (count, change) = (each(2, 3), each("start", "start unnoted", "forget"))
  was = Line { ..anns_line(), own_breaks: List.filled(count, calendar.days_after(march(10), -364)) }
  refusal = broken_by_edit(was, "ann", line => {
    if change != "forget" { start_break(edit line, "ann", 7) }
    if change != "start" { _ = line.own_breaks.pop() }
  })

  expect if change == "start" and count == 2 {
    refusal == ""
  } else {
    refusal.contains("their limits")
  }
}

fn unclear_reply() -> Outcome {
  :replied(Reply { answer: Answer { choice: :not_understood }, author: :named_claimant("Ann") })
}

// Sam is in Payments, whose question 0 ended in this way. Tia is in Health.
fn state_after(outcome: Outcome) -> State {
  var saved = State {}
  saved.teams.put("sam", "Payments")
  saved.teams.put("tia", "Health")
  saved.lines.put("ann", Private("ann", anns_line()))
  saved.closed.put(("ann", 0), Private("ann", record_of(1, outcome)))
  saved
}

// Adds `count` questions, from number 5, and saves that `earlier` was asked again as `clearer`.
fn ask_again(edit current: State, earlier: Int = 0, clearer: Int = 5, count: Int = 1) {
  var line = anns_line()
  for _ in 0..count {
    _ = line.ask(Wording { text: "Clearer?" }, sam, march(10).start_of_day())
  }

  current.lines.put("ann", Private("ann", line))
  current.asked_again.put(("ann", earlier), clearer)
}

test "only the team that asked can ask again, and only what wasn't understood" {
  unclear = state_after(unclear_reply())
  expect broken_from(unclear, "sam", :staff, it => ask_again(edit it)) == ""
  expect broken_from(unclear, each("tia", "uma"), :staff, it => ask_again(edit it))
    .contains("can ask again")
  for outcome in [anns_reply(), withdrawal_by("sam")] {
    expect broken_from(state_after(outcome), "sam", :staff, it => ask_again(edit it))
      .contains("can ask again")
  }

  for earlier in [1, 3, 9] {
    expect broken_from(unclear, "sam", :staff, it => ask_again(edit it, earlier: earlier))
      .contains("can ask again")
  }
}

test "a clearer question is new, and is the only one that's added" {
  (clearer, count) = each((4, 0), (4, 1), (5, 0), (5, 2), (6, 2))
  expect broken_from(state_after(unclear_reply()), "sam", :staff, current => {
    ask_again(edit current, clearer: clearer, count: count)
  }).contains("can ask again")
}

test "one reply never leads to two clearer questions" {
  var before = state_after(unclear_reply())
  before.asked_again.put(("ann", 0), 4)
  expect broken_from(before, "sam", :staff, it => ask_again(edit it)).contains("never leads to two")
  expect broken_from(before, "sam", :staff, it => it.asked_again.remove(("ann", 0)))
    .contains("never leads to two")
}
