// Asking a question again in clearer words, after "I don't understand this".
import calls
import server/backend { Staff, Tx, User }
import ../share/names { isolated }
import ../share/wording { Wording }
import ./access
import ./asking
import ./following
import ./question { ClosedQuestion, Question }
import ./saving { save_line }
import ./spelling
import ./state { State }

// Returns the clearer question's number. It goes ahead of all that's waiting, so it opens at once
// if the claimant has room. It can't take them past their limit, or into a break.
export mutation ask_again(
  staff: Staff,
  edit db: State,
  edit tx: Tx,
  line_id: Text,
  number: Int,
  wording: Wording,
) -> Int {
  user = User.of_staff(staff)
  var line = access.line(db, user, line_id, :manage)
  earlier = unclear_question(db, user, line_id, number)
  if not access.may_ask_again(db, tx.user_id, earlier) {
    fail calls.forbidden("Only {isolated(earlier.asker.team)} can ask that question again.")
  }

  if clearer_number(db, line_id, number) is some(taken) {
    fail calls.invalid("That has already been asked again, as question {taken}.")
  }

  check_new_words(earlier, wording)
  asking.check_not_asked(line.unanswered(), wording)
  asker = access.colleague(db, tx.user_id)
  clearer = line.ask(wording, asker, tx.now)
  last = line.waiting.size - 1
  line.replace_waiting(last, 0, line.waiting[last])
  db.asked_again.insert((line_id, number), clearer)

  // If the first release made two teams of this name, the caller's may not be the one that asked,
  // which then never gets the answer. README.md lists that as a known limit.
  following.unfollow(edit db, earlier.asker.team, line_id, number)
  following.pass_on(edit db, line_id, number, clearer)
  following.follow(edit db, asker.team, line_id, clearer)
  save_line(edit db, tx, line_id, line)
  clearer
}

// Whether this user is offered "Ask again".
pub fn is_offered(db: State, user: User, line_id: Str, closed: ClosedQuestion) -> Bool {
  closed.is_unclear()
    and access.may_ask_again(db, user.id, closed.question)
    and clearer_number(db, line_id, closed.question.number) is none
}

fn unclear_question(db: State, user: User, line_id: Str, number: Int) -> Question {
  if access.closed_question(db, user, line_id, number) is some(closed) and closed.is_unclear() {
    return closed.question
  }

  fail calls.invalid("A question can only be asked again after \"I don't understand this\".")
}

pub fn check_new_words(earlier: Question, wording: Wording) {
  if spelling.key(wording.text) == spelling.key(earlier.wording.text) {
    fail calls.invalid(
      "Those are the words that weren't understood. Put it another way.",
      field: "text",
    )
  }
}

// Returns the number that a question was asked again as. That one may still be waiting, so this is
// only for staff.
pub fn clearer_number(db: State, line_id: Str, number: Int) -> Int? {
  db.asked_again.get((line_id, number))
}

// Returns the number of the question that this one asks more clearly.
pub fn earlier_number(db: State, line_id: Str, number: Int) -> Int? {
  (key, _) = try db.asked_again.find(it => it.clearer, (line_id, number))
  key.1
}

pub fn earlier_question(db: State, user: User, line_id: Str, number: Int) -> Question? {
  access.closed_question(db, user, line_id, try earlier_number(db, line_id, number))?.question
}
