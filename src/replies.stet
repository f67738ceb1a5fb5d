// What a claimant does with a question that has reached them.
import calls { Uploads }
import server/backend { After, Tx, User }
import server/backend_uploads { SavedFile }
import ../share/answer { Answer }
import ../share/wording { AnswerKind }
import ./access
import ./line { Line }
import ./question { ClosedQuestion, Reply }
import ./saving { save_closed, save_line }
import ./signatures
import ./state { State }

// An open question's wording never changes, so its number says what's being answered.
export mutation send(
  _: User,
  line_id: Text,
  number: Int,
  answer: Answer,
  files: Uploads<3, 10_000_000>,
) -> After<NewReply, ()> {
  After(NewReply { line_id, number, answer, files })
}

pub data NewReply { line_id: Text, number: Int, answer: Answer, files: Uploads<3, 10_000_000> }

pub NewReply is backend_uploads.Change {
  fn save(self, user: User, edit db: State, edit tx: Tx, files: [SavedFile]) {
    var line = access.line(db, user, @line_id, :reply)
    place = place_of_open(line, @number)
    reply = Reply { answer: @answer, files: copy files, author: signatures.sign(user, line) }
    check_fits(reply, line.open[place].question.wording.kind)

    (question, dates) = line.take_out(@number) else panic("it's open")
    closed = ClosedQuestion { question, dates, closed_at: tx.now, outcome: :replied(reply) }
    save_closed(edit db, @line_id, closed)
    save_line(edit db, tx, @line_id, line)
  }
}

// The refusal is the same for a question that's waiting, so that nobody can probe the line.
pub fn place_of_open(line: Line, number: Int) -> Int {
  line.open.find_where(it => it.question.number == number) else fail calls.invalid(
    "That question no longer needs a reply. It's been answered or withdrawn."
  )
}

fn check_fits(reply: Reply, kind: AnswerKind) {
  if not reply.files.all(file => file.is_picture() or file.media_type == "application/pdf") {
    fail calls.invalid("We can only take photos (JPEG or PNG) and PDFs.", field: "files")
  }

  match (kind, reply.answer.choice) {
    (_, some(:not_understood)) | (:yes_or_no, some(_)) => {}
    (:yes_or_no, none) => fail calls.invalid("Choose Yes, No or Not sure.", field: "choice")
    (:in_words, some(_)) => fail calls.invalid("This one needs an answer in words.", field: "text")
    (:in_words, none) => {
      if reply.answer.text.is_blank() and reply.files.is_empty() {
        fail calls.invalid("Write your answer first.", field: "text")
      }
    }
  }
}
