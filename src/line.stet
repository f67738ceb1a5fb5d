// One claimant's line of questions, which every team shares. Nothing here knows who is calling.
import email { Email }
import time { Date }
import ../share/limits { Limit }
import ../share/wording { Wording }
import ./question { Colleague, Dates, OpenQuestion, Person, Question }
import ./rules
import ./state { UserName }

pub type Reference = Text
  where not it.is_blank() and it.char_count() <= 30, "Enter a reference of up to 30 characters."

// Who the claimant is, as the office has it on the claim.
pub data Details { name: UserName, reference: Reference, email: Email }

// `account` is none until whoever has the address accepts.
pub data Helper { email: Email, account: Person? = none }

pub data Line {
  claimant_id: Text,  // the id of their account
  details: Details,
  limit: Limit? = none,           // This is none until the claimant has signed in and chosen it.
  open: List<OpenQuestion> = [],  // in the order that they reached the claimant
  waiting: List<Question> = [],   // The first is next.
  shows_count: Bool = false,      // whether they want to know how many are waiting
  helper: Helper? = none,
  last_number: Int = 0,
}

// The open questions, and then those that are waiting.
pub fn Line.unanswered(self) -> List<Question> { @open.map(it => it.question) + @waiting }

// Adds a question at the back of the line, and returns its number.
pub fn Line.ask(edit self, wording: Wording, asker: Colleague, now: Moment) -> Int {
  @last_number += 1
  @waiting.push(Question { number: @last_number, wording, asker, asked_at: now })
  @last_number
}

// Removes a question that's open or waiting, and returns it with any dates that it had.
pub fn Line.take_out(edit self, number: Int) -> (Question, Dates?)? {
  if @open.find_where(it => it.question.number == number) is some(place) {
    OpenQuestion { question, dates, .. } = @open.remove(place)
    return (question, some(dates))
  }

  (@waiting.remove(try @waiting.find_where(it => it.number == number)), none)
}

// Opens questions from the front of the line, for as long as the claimant has room. This is the
// only place where a question is given its reply date.
pub fn Line.bring_up_next(edit self, today: Date) {
  // Questions reach the claimant in the line's order, and none is lost or repeated on the way.
  claim @open.map(it => it.question) + @waiting == (old @open).map(it => it.question) + old @waiting

  // Those that were open stay as they were, and each new one has its full time from today.
  claim @open.size >= (old @open).size
  claim every i, open in @open {
    if i < (old @open).size {
      open == (old @open)[i]
    } else {
      open.dates.reached_on == today
        and open.dates.reply_by.day_number() == today.day_number() + open.question.wording.days
    }
  }

  claim rules.has_fair_dates(old self, self, today)

  room = max(0, (@limit else 0) - @open.size)
  count = min(room, @waiting.size)
  @open.append(@waiting[..count].map(question => OpenQuestion(question, today)))
  @waiting.remove_range(0, count)
}
