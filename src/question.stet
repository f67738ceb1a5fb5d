// A question, at each stage of its life.
import time { Date }
import server/backend_uploads { SavedFile }
import server/store
import ../share/answer { Answer }
import ../share/wording { Wording }
import ./calendar
import ./state { UserName }

// A member of staff, as they were when they did something.
pub data Colleague { id: Text, name: Text, team: Text }

// A question as it waits in line. It has no reply date, so there's nothing for it to be late for.
// Its number tells it from the claimant's other questions.
pub data Question {
  number: Int,
  wording: Wording,
  asker: Colleague,
  asked_at: Moment,
  moved_up_by: Colleague? = none,
}

pub data Dates { reached_on: Date, reply_by: Date }

// A question that has reached the claimant. `own_extensions` counts the weeks that they or their
// helper have added.
pub data OpenQuestion { question: Question, dates: Dates, own_extensions: Int = 0 }

pub fn OpenQuestion.new(question: Question, today: Date) -> OpenQuestion {
  reply_by = calendar.days_after(today, question.wording.days)
  OpenQuestion { question, dates: Dates { reached_on: today, reply_by } }
}

// A reply on the day itself is in time.
pub fn OpenQuestion.is_overdue(self, today: Date) -> Bool {
  today.day_number() > @dates.reply_by.day_number()
}

const most_own_extensions = 2

pub fn OpenQuestion.may_extend(self) -> Bool { @own_extensions < most_own_extensions }

pub fn OpenQuestion.add_week(edit self, today: Date) {
  // Asking for more time always leaves at least a week, however late the reply was.
  claim @dates.reply_by.day_number() >= today.day_number() + 7
  claim @dates.reply_by.day_number() >= (old @dates).reply_by.day_number() + 7

  @dates.reply_by = calendar.days_after(if @is_overdue(today) { today } else { @dates.reply_by }, 7)
}

// Moves the reply date to a week from today, unless it's later than that already.
pub fn OpenQuestion.leave_a_week(edit self, today: Date) {
  if time.days_between(today, @dates.reply_by) < 7 {
    @dates.reply_by = calendar.days_after(today, 7)
  }
}

// A reply date as it's shown on one day. `days_left` is negative once it has passed.
pub data Deadline { reply_by: Date, days_left: Int, is_overdue: Bool }

pub fn OpenQuestion.deadline(self, today: Date) -> Deadline {
  Deadline {
    reply_by: @dates.reply_by,
    days_left: time.days_between(today, @dates.reply_by),
    is_overdue: @is_overdue(today),
  }
}

// `name` is the one that they gave as they agreed to help.
pub data HelperAccount { id: Text, name: UserName }

// A reply keeps its own copy of the name, so that it outlasts a helper's removal or a correction to
// the claim. Only a reply from before claimants' names were saved is from an `unnamed_claimant`.
pub type Author = unnamed_claimant | helper(HelperAccount) | named_claimant(name: UserName)

pub Author is store.Row { unnamed_claimant as "claimant" }

pub data Reply { answer: Answer, files: List<SavedFile> = [], author: Author }

pub data Withdrawal { by: Colleague, repeat_of: Int? }

pub type Outcome = replied(Reply) | withdrawn(Withdrawal)

// A question that has left the line for good. `dates` is none if it never reached the claimant.
pub data ClosedQuestion { question: Question, dates: Dates?, closed_at: Moment, outcome: Outcome }

// "I don't understand" is a reply, but not an answer.
pub fn ClosedQuestion.is_answered(self) -> Bool {
  @outcome is :replied(reply) and reply.answer.choice is not some(:not_understood)
}

pub fn ClosedQuestion.is_unclear(self) -> Bool {
  @outcome is :replied(reply) and reply.answer.choice is some(:not_understood)
}
