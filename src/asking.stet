// What staff do to the questions in a line.
import calls { Edit }
import server/backend { Staff, Tx, User }
import ../share/names { isolated }
import ../share/wording { Gist, Wording }
import ./access
import ./clarifying
import ./following
import ./line { Line }
import ./question { Question }
import ./saving { save_line }
import ./spelling
import ./state { State }

// Returns the new question's number.
export mutation ask(
  staff: Staff,
  edit db: State,
  edit tx: Tx,
  line_id: Text,
  wording: Wording,
) -> Int {
  user = User.of_staff(staff)
  var line = access.line(db, user, line_id, :manage)
  check_not_asked(line.unanswered(), wording)
  asker = access.colleague(db, tx.user_id)
  number = line.ask(wording, asker, tx.now)
  following.follow(edit db, asker.team, line_id, number)
  save_line(edit db, tx, line_id, line)
  number
}

// Once a question is open its wording is fixed, so a reply is always to the words that were shown.
export mutation reword(
  staff: Staff,
  edit db: State,
  edit tx: Tx,
  line_id: Text,
  number: Int,
  change: Edit<Wording>,
) -> Wording {
  user = User.of_staff(staff)
  var line = access.line(db, user, line_id, :manage)
  place = place_of_waiting(line, number)
  question = line.waiting[place]
  if not access.may_reword(db, user.id, question) {
    fail calls.forbidden("Only {isolated(question.asker.team)} can reword that question.")
  }

  wording = change.over(question.wording)
  if Gist(number, wording) != Gist(number, question.wording) {
    check_not_needed(following.other_teams(db, line_id, question))
  }

  if clarifying.earlier_question(db, user, line_id, number) is some(earlier) {
    clarifying.check_new_words(earlier, wording)
  }

  check_not_asked(line.unanswered().filter(it => it.number != number), wording)
  line.replace_waiting(place, place, Question { ..question, wording })
  save_line(edit db, tx, line_id, line)
  wording
}

// Apart from asking again, this is the only way to jump the line. Colleagues see who did it.
export mutation move_to_front(
  staff: Staff,
  edit db: State,
  edit tx: Tx,
  line_id: Text,
  number: Int,
) {
  user = User.of_staff(staff)
  var line = access.line(db, user, line_id, :manage)
  place = place_of_waiting(line, number)
  moved = Question { ..line.waiting[place], moved_up_by: access.colleague(db, tx.user_id) }
  line.replace_waiting(place, 0, moved)
  save_line(edit db, tx, line_id, line)
}

fn place_of_waiting(line: Line, number: Int) -> Int {
  line.waiting.find_where(it => it.number == number)
    else fail calls.invalid("That question is no longer waiting in line.")
}

fn check_not_needed(other_teams: [Text]) {
  if other_teams.is_empty() { return }
  fail calls.invalid(
    "This question is also needed by {other_teams.map(it => isolated(it)).join(" and ")}, so its words and kind of answer can't change. You can still change its reason and days."
  )
}

// Two people who send the same words at once can't have seen each other's question.
pub fn check_not_asked(others: [Question], wording: Wording) {
  words = spelling.key(wording.text)
  for question in others {
    if spelling.key(question.wording.text) == words {
      fail calls.invalid(
        "{isolated(question.asker.team)} has already asked that, as question {question.number}.",
        field: "text",
      )
    }
  }
}
