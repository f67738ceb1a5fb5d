// Taking a question out of a line. Staff of any team may, since a repeat costs everyone a place.
import calls { Seen }
import server/backend { Staff, Tx, User }
import ../share/wording { Gist, Wording }
import ./access
import ./following
import ./question { ClosedQuestion, Withdrawal }
import ./saving { save_closed, save_line }
import ./state { State }

// A question as it was shown. One that's waiting may have been reworded since.
pub data Asked { key number: Int, wording: Wording }

// `original` is the question that makes this one needless, if there is one.
export mutation withdraw(
  staff: Staff,
  edit db: State,
  edit tx: Tx,
  line_id: Text,
  seen: Seen<Asked>,
  original: Seen<Gist?>,
) {
  user = User.of_staff(staff)
  var line = access.line(db, user, line_id, :manage)
  (question, dates) = line.take_out(seen.value.number)
    else fail calls.invalid("That question has just been answered or withdrawn.")
  seen.check_unchanged(Asked { number: question.number, wording: question.wording })
  repeat_of = original.value?.number
  if repeat_of is some(number) {
    current = following.stand_in(db, user, line_id, line, number) else fail calls.invalid(
      "Question {number} won't give an answer, so this one is still needed."
    )
    original.check_unchanged(current, message: "Question {number} has just been reworded.")
    following.pass_on(edit db, line_id, question.number, number)
  }

  withdrawal = Withdrawal { by: access.colleague(db, tx.user_id), repeat_of }
  following.unfollow(edit db, withdrawal.by.team, line_id, question.number)
  closed = ClosedQuestion { question, dates, closed_at: tx.now, outcome: :withdrawn(withdrawal) }
  save_closed(edit db, line_id, closed)
  save_line(edit db, tx, line_id, line)
}
