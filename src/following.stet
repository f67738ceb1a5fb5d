// Which teams need to hear how a question ends. A team follows the questions that it asks, and any
// that it needs as well, until it has dealt with the outcome.
import calls { Seen }
import server/backend { Staff, User }
import ../share/wording { Gist }
import ./access
import ./line { Line }
import ./question { Question }
import ./rules
import ./state { State }

pub fn follow(edit db: State, team: Str, line_id: Str, number: Int) {
  db.follows.put((team, line_id, number), true)
}

fn followers(db: State, line_id: Str, number: Int) -> List<Text> {
  db.follows.all_with_key(it => it.question, (line_id, number)).keys().map(key => copy key.0)
}

// The teams that need a question, apart from the one that asked it.
pub fn other_teams(db: State, line_id: Str, question: Question) -> List<Text> {
  claim result.is_empty() == rules.is_only_for_asker(db.follows, line_id, question)

  followers(db, line_id, question.number).filter(team => team != question.asker.team)
}

// Returns what a question asks, if it has an answer or is still to get one. This is what stops two
// people from each withdrawing one of a pair as a repeat of the other.
pub fn stand_in(db: State, user: User, line_id: Str, line: Line, number: Int) -> Gist? {
  if line.unanswered().first_where(it => it.number == number) is some(question) {
    return Gist(number, question.wording)
  }

  closed = try access.closed_question(db, user, line_id, number)
  if closed.is_answered() { Gist(number, closed.question.wording) } else { none }
}

// Whoever needed a repeat needs the original, and whoever needed a question that wasn't understood
// needs the clearer one.
pub fn pass_on(edit db: State, line_id: Str, from: Int, to: Int) {
  for team in followers(db, line_id, from) { follow(edit db, team, line_id, to) }
}

pub fn unfollow(edit db: State, team: Str, line_id: Str, number: Int) {
  db.follows.remove((team, line_id, number))
}

// For a team that would otherwise ask the same thing again.
export mutation need_too(staff: Staff, edit db: State, line_id: Text, seen: Seen<Gist>) {
  (user, number) = (User.of_staff(staff), seen.value.number)
  line = access.line(db, user, line_id, :manage)
  current = stand_in(db, user, line_id, line, number)
    else fail calls.invalid("Question {number} won't give an answer, so ask your own.")
  seen.check_unchanged(current, message: "Question {number} has just been reworded.")
  follow(edit db, access.colleague(db, user.id).team, line_id, number)
}

export mutation mark_done(staff: Staff, edit db: State, line_id: Text, number: Int) {
  user = User.of_staff(staff)
  if access.line(db, user, line_id, :manage).unanswered().any(it => it.number == number) {
    fail calls.invalid("That question hasn't been answered yet.")
  }

  unfollow(edit db, access.colleague(db, user.id).team, line_id, number)
}
