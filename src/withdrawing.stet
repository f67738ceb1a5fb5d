// Taking a question out of a line. Staff of any team may, since a repeat costs everyone a place.
import calls { Seen }
import server/backend { Staff, Tx, User }
import ../share/wording { Wording }
import ./access
import ./following
import ./line { Line }
import ./question { ClosedQuestion, Withdrawal }
import ./saving { save_closed, save_line }
import ./state { State }

// A question as it was shown. One that's waiting may have been reworded since.
pub data Asked { key number: Int, wording: Wording }

// `repeat_of` is the number of the question that makes this one needless, if there is one.
export mutation withdraw(
  staff: Staff,
  edit db: State,
  edit tx: Tx,
  line_id: Text,
  seen: Seen<Asked>,
  repeat_of: Int?,
) {
  user = User.of_staff(staff)
  var line = access.line(db, user, line_id, :manage)
  (question, dates) = line.take_out(seen.value.number)
    else fail calls.invalid("That question has just been answered or withdrawn.")
  seen.check_unchanged(Asked { number: question.number, wording: question.wording })
  if repeat_of is some(original) and not can_stand_in(db, user, line_id, line, original) {
    fail calls.invalid("Question {original} won't give an answer, so this one is still needed.")
  }

  withdrawal = Withdrawal { by: access.colleague(db, tx.user_id), repeat_of }
  if repeat_of is some(original) {
    following.pass_on(edit db, line_id, question.number, original)
  }

  following.unfollow(edit db, withdrawal.by.team, line_id, question.number)
  closed = ClosedQuestion { question, dates, closed_at: tx.now, outcome: :withdrawn(withdrawal) }
  save_closed(edit db, line_id, closed)
  save_line(edit db, tx, line_id, line)
}

// Whether a question has an answer, or is still to get one. This is what stops two people from each
// withdrawing one of a pair as a repeat of the other.
pub fn can_stand_in(db: State, user: User, line_id: Str, line: Line, number: Int) -> Bool {
  line.unanswered().any(it => it.number == number)
    or access.closed_question(db, user, line_id, number)?.is_answered() == true
}
