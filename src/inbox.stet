// A team's inbox: where its questions stand, across all the claimants.
import time { Date }
import server/backend { User }
import ./access
import ./clarifying
import ./history { Ending, ending_of }
import ./line { Line }
import ./question { Deadline, Question }
import ./shown
import ./state { State }

pub data Subject { line_id: Text, claimant: Text, number: Int, text: Text }

// A question that has been replied to or withdrawn, and that the team has yet to deal with.
pub data Finished { subject: Subject, closed_at: Moment, ending: Ending, may_ask_again: Bool }

pub data Overdue { subject: Subject, deadline: Deadline }

// A claimant who is on a break, and from whom the team still needs an answer.
pub data Away { key line_id: Text, claimant: Text, back_on: Date }

pub data Inbox {
  team: Text,
  to_read: List<Finished> = [],  // The oldest is first, in both lists.
  overdue: List<Overdue> = [],
  away: List<Away> = [],  // The soonest back is first.
  open_count: Int = 0,    // This includes those that are overdue.
  waiting_count: Int = 0,
}

// Each reply is as it was saved, and only an open question that's past its date is called overdue.
pub spec fn Inbox.is_true(self, db: State, today: Date) -> Bool {
  (every it in @to_read {
    shown.is_true_ending(db, it.subject.line_id, it.subject.number, it.ending)
  })
    and every it in @overdue {
      it.deadline.is_overdue
        and shown.is_true_deadline(db, it.subject.line_id, it.subject.number, it.deadline, today)
    }
}

pub fn inbox_of(db: State, user: User, team: Str, today: Date) -> Inbox {
  claim result.is_true(db, today)

  var inbox = Inbox { team }
  for (_, line_id, number) in db.follows.all().under(team).keys() {
    invariant inbox.is_true(db, today)

    line = access.find_line(db, user, line_id, :manage) else continue

    // A line's questions come together, so it's enough to look at the last claimant listed.
    if line.break_on(today) is some(taken)
        and inbox.away.last()?.line_id != line_id
        and line.unanswered().any(it => it.number == number) {
      inbox.away.push(Away { line_id, claimant: line.details.name, back_on: taken.back_on })
    }

    if line.waiting.any(it => it.number == number) {
      inbox.waiting_count += 1
    } else if line.open.first_where(it => it.question.number == number) is some(open) {
      inbox.open_count += 1
      if open.is_overdue(today) {
        inbox.overdue.push(Overdue {
          subject: Subject(line_id, line, open.question),
          deadline: open.deadline(today),
        })
      }
    } else if access.closed_question(db, user, line_id, number) is some(closed) {
      inbox.to_read.push(Finished {
        subject: Subject(line_id, line, closed.question),
        closed_at: closed.closed_at,
        ending: ending_of(line_id, closed),
        may_ask_again: clarifying.is_offered(db, user, line_id, closed),
      })
    }
  }

  inbox.to_read.sort_by(it => it.closed_at)
  inbox.overdue.sort_by(it => it.deadline.days_left)
  inbox.away.sort_by(it => it.back_on.day_number())
  inbox
}

fn Subject.new(line_id: Str, line: Line, question: Question) -> Subject {
  Subject {
    line_id,
    claimant: line.details.name,
    number: question.number,
    text: question.wording.text,
  }
}
