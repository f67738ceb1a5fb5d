// Which teams need to hear how a question ends. A team follows the questions that it asks, and any
// that it needs as well, until it has dealt with the outcome.
import calls
import server/backend { Staff, User }
import ./access
import ./state { State }
import ./withdrawing { can_stand_in }

pub fn follow(edit db: State, team: Str, line_id: Str, number: Int) {
  db.follows.put((team, line_id, number), true)
}

pub fn followers(db: State, line_id: Str, number: Int) -> List<Text> {
  db.follows.all_with_key(it => it.question, (line_id, number)).keys().map(key => copy key.0)
}

// Whoever needed a repeat needs the original, so withdrawing it costs no team its answer.
pub fn pass_on(edit db: State, line_id: Str, repeat: Int, original: Int) {
  for team in followers(db, line_id, repeat) { follow(edit db, team, line_id, original) }
}

pub fn unfollow(edit db: State, team: Str, line_id: Str, number: Int) {
  db.follows.remove((team, line_id, number))
}

// For a team that would otherwise ask the same thing again.
export mutation need_too(staff: Staff, edit db: State, line_id: Text, number: Int) {
  user = User.of_staff(staff)
  line = access.line(db, user, line_id, :manage)
  if not can_stand_in(db, user, line_id, line, number) {
    fail calls.invalid("Question {number} won't give an answer, so ask your own.")
  }

  follow(edit db, access.colleague(db, user.id).team, line_id, number)
}

export mutation mark_done(staff: Staff, edit db: State, line_id: Text, number: Int) {
  user = User.of_staff(staff)
  if access.line(db, user, line_id, :manage).unanswered().any(it => it.number == number) {
    fail calls.invalid("That question hasn't been answered yet.")
  }

  unfollow(edit db, access.colleague(db, user.id).team, line_id, number)
}
