// The questions that are over, and how each ended.
import time { Date }
import server/backend { User }
import ../share/answer { Answer }
import ./access
import ./attachments
import ./calendar
import ./question { ClosedQuestion, Reply, Withdrawal }
import ./shown
import ./signatures
import ./state { State }

pub data ShownFile { line_id: Text, number: Int, key place: Int, name: Text }

// `signed` says who sent it.
pub data ShownReply { answer: Answer, files: List<ShownFile>, signed: Text, on: Date }

pub data ShownWithdrawal { by: Text, team: Text, repeat_of: Int?, on: Date }

pub type Ending = replied(ShownReply) | withdrawn(ShownWithdrawal)

pub data PastQuestion { key number: Int, text: Text, team: Text, ending: Ending }

// The claimant's own record, with the latest first.
export query mine(user: User, db: State) -> List<PastQuestion> {
  claim if succeeds {
    access.own_line_id(db, user.id) is some(line_id)
      and every past in result { shown.is_true_ending(db, line_id, past.number, past.ending) }
  }

  (line_id, _) = access.own_line(db, user)
  past_questions(db, user, line_id)
}

// The same for their helper.
export query get(user: User, db: State, line_id: Text) -> List<PastQuestion> {
  claim if succeeds {
    every past in result { shown.is_true_ending(db, line_id, past.number, past.ending) }
  }

  past_questions(db, user, line_id)
}

fn past_questions(db: State, user: User, line_id: Str) -> List<PastQuestion> {
  _ = access.line(db, user, line_id, :read)
  latest_first(access.closed_questions(db, user, line_id)).map(closed => PastQuestion {
    number: closed.question.number,
    text: closed.question.wording.text,
    team: closed.question.asker.team,
    ending: for_claimants_side(ending_of(line_id, closed)),
  })
}

// The question that a withdrawn one repeats may still be waiting, so only staff are told of it.
fn for_claimants_side(take ending: Ending) -> Ending {
  if edit ending is :withdrawn(withdrawal) { withdrawal.repeat_of = none }
  ending
}

pub fn latest_first(questions: [ClosedQuestion]) -> List<ClosedQuestion> {
  questions.sorted_by(it => it.closed_at).reversed()
}

pub fn ending_of(line_id: Str, closed: ClosedQuestion) -> Ending {
  claim shown.tells_of(result, closed)

  on = calendar.office_date(closed.closed_at)
  match closed.outcome {
    :replied(reply) => :replied(ShownReply {
      answer: reply.answer,
      files: shown_files(line_id, closed.question.number, reply),
      signed: signatures.of_author(reply.author),
      on,
    })
    :withdrawn(Withdrawal { by, repeat_of }) =>
      :withdrawn(ShownWithdrawal { by: by.name, team: by.team, repeat_of, on })
  }
}

fn shown_files(line_id: Str, number: Int, reply: Reply) -> List<ShownFile> {
  List.filled_by(reply.files.size, place => ShownFile {
    line_id,
    number,
    place,
    name: attachments.safe_name(reply.files[place]),
  })
}
