// What staff do to the questions in a line.
import calls
import text_search
import server/backend { Staff, Tx, User }
import ../share/wording { Wording }
import ./access
import ./line { Line }
import ./saving { save_line }
import ./state { State }

// Returns the new question's number.
export mutation ask(
  staff: Staff,
  edit db: State,
  edit tx: Tx,
  line_id: Text,
  wording: Wording,
) -> Int {
  user = User.of_staff(staff)
  var line = access.line(db, user, line_id, :manage)
  check_not_asked(line, wording)
  number = line.ask(wording, access.colleague(db, user), tx.now)
  save_line(edit db, edit tx, line_id, line)
  number
}

// Two people who send the same words at once can't have seen each other's question.
fn check_not_asked(line: Line, wording: Wording) {
  folded = text_search.fold(wording.text.trim())
  for question in line.unanswered() {
    if text_search.fold(question.wording.text.trim()) == folded {
      fail calls.invalid(
        "{question.asker.team} has already asked that, as question {question.number}.",
        field: "text",
      )
    }
  }
}
