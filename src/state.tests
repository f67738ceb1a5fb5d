// These tests break each rule in `State.rules` on purpose. The mutations never do, so nothing else
// would notice if a rule were weakened or removed. The same works for a rule that you add.

import ../share/answer { Answer }
import ./line { Helper, address, details, march, sam, sample_line }
import ./question { Author, Colleague, OpenQuestion, Outcome, Person, Reply, Withdrawal }

const cy = Person { id: "cy", name: "Cy" }

fn anns_line() -> Line {
  Line { ..sample_line(2, 4), helper: Helper { email: address("cy"), account: cy } }
}

// Returns the rule that stops `user_id` from making this edit on March 10, or "" if none does. Ann
// starts with a limit of two, and with two questions open, two waiting and one closed. Cy is her
// helper.
fn broken_rule(user_id: Str, role: Role, make_edit: fn(edit State)) -> Text {
  var before = State {}
  before.lines.put("ann", Private("ann", anns_line()))
  before.closed.put(("ann", 0), replied(:named_claimant("Ann")))
  var after = copy before, tx = saved_state.fake_tx(user_id, march(10).start_of_day(), role.rank())
  make_edit(edit after)
  saved_state.run_rules(before, after, edit tx)
  tx.broken_rule.map(rule => "{rule.text()}") else ""
}

// The same, for an edit to Ann's line. Sam is staff.
fn broken_by(user_id: Str, make_edit: fn(edit Line)) -> Text {
  broken_rule(user_id, if user_id == "sam" { :staff } else { :member }, current => {
    var line = anns_line()
    make_edit(edit line)
    current.lines.put("ann", Private("ann", line))
  })
}

fn replied(author: Author) -> Private<ClosedQuestion> {
  ended(:replied(Reply { answer: Answer { text: "Because." }, author }))
}

fn ended(outcome: Outcome) -> Private<ClosedQuestion> {
  OpenQuestion { question, dates, .. } = copy sample_line(1, 1).open[0]
  Private("ann", ClosedQuestion { question, dates, closed_at: Moment.epoch(), outcome })
}

fn open_next(edit line: Line, day: Int) {
  line.open.push(OpenQuestion(line.waiting.remove(0), march(day)))
}

test "only staff can set someone else's name" {
  expect broken_rule("ann", :member, current => current.names.put("ann", "Ann")) == ""
  expect broken_rule("bo", :member, current => current.names.put("ann", "Ann")) != ""
  expect broken_rule("bo", :member, current => current.addresses.put("ann", "a@example.com")) != ""
  expect broken_rule("sam", :staff, current => current.names.put("ann", "Ann")) == ""
}

test "only staff add a claimant" {
  added = Private("bo", Line { claimant_id: "bo", details: details("Bo", "B1", "bo") })
  expect broken_rule("sam", :staff, current => current.lines.put("bo", added)) == ""
  expect broken_rule("bo", :member, current => current.lines.put("bo", added)) != ""
}

test "staff choose only their own team" {
  expect broken_rule("sam", :staff, current => current.teams.put("sam", "Payments")) == ""
  expect broken_rule("tia", :staff, current => current.teams.put("sam", "Payments")) != ""
}

test "no new question is shown at the claimant's limit" {
  expect broken_by("sam", line => open_next(edit line, 10)).contains("at the claimant's limit")
  expect broken_by("ann", line => { line.limit = 1 }) == ""
}

test "no question waits while the claimant has room" {
  expect broken_by("ann", line => { line.limit = 3 }).contains("has room")
}

test "a reply date is counted from the day of arrival" {
  day = each(9, 10, 11)
  refusal = broken_by("ann", line => {
    line.limit = 3
    open_next(edit line, day)
  })

  expect if day == 10 { refusal == "" } else { refusal.contains("reply date") }
  expect broken_by("sam", line => { line.open[0].dates.reply_by = march(14) })
    .contains("reply date")
}

test "only the claimant chooses their limit" {
  expect broken_by("sam", line => { line.limit = 1 }).contains("only the claimant")
}

test "a line that has started stays with its claimant" {
  expect broken_by("sam", line => { line.claimant_id = "bo" }).contains("stays with")
}

fn broken_by_reply(user_id: Str, role: Role, author: Author) -> Text {
  broken_rule(user_id, role, current => current.closed.put(("ann", 1), replied(author)))
}

test "a reply is signed by whoever sent it" {
  expect broken_by_reply("ann", :member, :named_claimant("Ann")) == ""
  expect broken_by_reply("ann", :member, each(:unnamed_claimant, :named_claimant("Cy")))
    .contains("signed")
  expect broken_by_reply("sam", :staff, :named_claimant("Ann")).contains("signed")
  expect broken_by_reply("cy", :member, :helper(cy)) == ""
  expect broken_by_reply("cy", :member, :named_claimant("Ann")).contains("signed")
  expect broken_by_reply("cy", :member, :helper(Person { ..cy, name: "Ann" })).contains("signed")
  expect broken_by_reply("ann", :member, :helper(cy)).contains("signed")
  expect broken_by_reply("di", :member, :helper(Person { id: "di", name: "Di" })).contains("signed")
}

test "a withdrawal is signed by the member of staff who made it" {
  (user_id, role) = each(("sam", Role.staff), ("tia", Role.staff), ("ann", Role.member))
  by = Colleague { ..sam, id: if user_id == "ann" { "ann" } else { "sam" } }
  withdrawn = ended(:withdrawn(Withdrawal { by, repeat_of: none }))
  refusal = broken_rule(user_id, role, current => current.closed.put(("ann", 1), withdrawn))
  expect if user_id == "sam" { refusal == "" } else { refusal.contains("signed") }
}

test "no question is lost" {
  expect broken_by("sam", line => line.waiting.clear()).contains("lost")
  expect broken_by("ann", line => {
    line.limit = 1
    line.open.truncate(1)
  }).contains("lost")

  expect broken_rule("sam", :staff, current => current.lines.remove("ann")).contains("lost")
}

test "a closed question is never changed" {
  expect broken_rule("ann", :member, current => current.closed.remove(("ann", 0))).contains("never")
}

test "only staff, the claimant and their helper can change a line" {
  expect broken_by(each("sam", "ann", "cy"), line => { line.open[0].dates.reply_by = march(20) })
    == ""
  expect broken_by("di", line => { line.open[0].dates.reply_by = march(20) }).contains("only staff")
}

test "a helper is named by the claimant, and agrees" {
  invited = Helper { email: address("di") }
  expect broken_by("ann", line => { line.helper = invited }) == ""
  expect broken_by(each("sam", "cy"), line => { line.helper = invited }).contains("is named by")

  accepted = Helper { ..invited, account: Person { id: "di", name: "Di" } }
  expect broken_by(each("ann", "sam", "cy"), line => { line.helper = accepted }).contains("agrees")

  expect broken_by(each("ann", "cy"), line => { line.helper = none }) == ""
  expect broken_by("sam", line => { line.helper = none }).contains("is named by")
}

test "only staff change what a team follows" {
  expect broken_rule("sam", :staff, current => current.follows.put(("Health", "ann", 1), true))
    == ""
  expect broken_rule("ann", :member, current => current.follows.put(("Health", "ann", 1), true))
    != ""
}

test "an open question isn't put back in line" {
  expect broken_by("ann", line => {
    line.limit = 1
    line.waiting.insert(0, line.open.remove(1).question)
  }).contains("put back")
}
