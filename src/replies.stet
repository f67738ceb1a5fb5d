// What a claimant does with a question that has reached them.
import calls
import server/backend { Tx, User }
import ../share/answer { Answer }
import ../share/wording { AnswerKind }
import ./access
import ./line { Line }
import ./question { ClosedQuestion, Reply }
import ./saving { save_closed, save_line }
import ./state { State }

// An open question's wording never changes, so its number says what's being answered.
export mutation send(
  user: User,
  edit db: State,
  edit tx: Tx,
  line_id: Text,
  number: Int,
  answer: Answer,
) {
  var line = access.line(db, user, line_id, :reply)
  open = line.open.remove(place_of_open(line, number))
  check_fits(answer, open.question.wording.kind)

  outcome = question.Outcome.replied(Reply { answer, author: access.author(user, line) })
  closed = ClosedQuestion { question: open.question, dates: open.dates, closed_at: tx.now, outcome }
  save_closed(edit db, line_id, closed)
  save_line(edit db, tx, line_id, line)
}

// The refusal is the same for a question that's waiting, so that nobody can probe the line.
pub fn place_of_open(line: Line, number: Int) -> Int {
  line.open.find_where(it => it.question.number == number) else fail calls.invalid(
    "That question no longer needs a reply. It's been answered or withdrawn."
  )
}

fn check_fits(answer: Answer, kind: AnswerKind) {
  match (kind, answer.choice) {
    (_, some(:not_understood)) | (:yes_or_no, some(_)) => {}
    (:yes_or_no, none) => fail calls.invalid("Choose Yes, No or Not sure.", field: "choice")
    (:in_words, some(_)) => fail calls.invalid("This one needs an answer in words.", field: "text")
    (:in_words, none) => {
      if answer.text.is_blank() {
        fail calls.invalid("Write your answer first.", field: "text")
      }
    }
  }
}
