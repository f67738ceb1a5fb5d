// One claimant's line of questions, which every team shares. Nothing here knows who is calling.
import email { Email }
import time { Date }
import ../share/break_dates { moved_reply_date }
import ../share/limits { Limit }
import ../share/wording { Wording }
import ./question { Author, Colleague, Dates, HelperAccount, OpenQuestion, Question }
import ./rules
import ./state { UserName }

pub type Reference = Text
  where not it.is_blank() and it.char_count() <= 30, "Enter a reference of up to 30 characters."

// Who the claimant is, as the office has it on the claim.
pub data Details { name: UserName, reference: Reference, email: Email }

// `account` is none until whoever has the address accepts.
pub data Helper { email: Email, account: HelperAccount? = none }

// Like a reply, a break keeps its own copy of the name.
pub type Starter = claimants_side(Author) | staff(name: Text)

// `back_on` is the first day that isn't part of it.
pub data Break { started_on: Date, back_on: Date, starter: Starter }

pub data Line {
  claimant_id: Text,  // the id of their account
  details: Details,
  limit: Limit? = none,           // This is none until the claimant has signed in and chosen it.
  open: List<OpenQuestion> = [],  // in the order that they reached the claimant
  waiting: List<Question> = [],   // The first is next.
  shows_count: Bool = false,      // whether they want to know how many are waiting
  helper: Helper? = none,
  invited_at: List<Moment> = [],  // when they sent their latest invitations to help, in order
  last_number: Int = 0,
  saved_break: Break? = none,   // This is cleared a moment after it runs out, so ask `break_on`.
  own_breaks: List<Date> = [],  // when they and their helpers started their latest ones, in order
}

pub fn Line.break_on(self, today: Date) -> Break? {
  saved = try @saved_break
  if time.days_between(today, saved.back_on) > 0 { saved } else { none }
}

// The open questions, and then those that are waiting.
pub fn Line.unanswered(self) -> List<Question> { @open.map(it => it.question) + @waiting }

// Adds a question at the back of the line, and returns its number.
pub fn Line.ask(edit self, wording: Wording, asker: Colleague, now: Moment) -> Int {
  claim rules.keeps_numbers(old self, self) and rules.rewords_nothing(old self, self)

  @last_number += 1
  @waiting.push(Question { number: @last_number, wording, asker, asked_at: now })
  @last_number
}

// Removes a question that's open or waiting, and returns it with any dates that it had.
pub fn Line.take_out(edit self, number: Int) -> (Question, Dates?)? {
  claim if result is some((question, _)) { question.number == number }
  claim if rules.is_numbered(old self) { not rules.holds(self, number) }

  claim if result is some((question, dates)) {
    if (old @open).any(it => it.question.number == number) {
      (old @open).any(it => it.question == question and it.dates == dates)
    } else {
      dates is none and (old @waiting).has(question)
    }
  }

  claim rules.keeps_numbers(old self, self)
  claim every other: Int {
    other == number or rules.holds(self, other) == rules.holds(old self, other)
  }

  claim every earlier in old @open {
    earlier.question.number == number or rules.stays_open(self, earlier)
  }

  claim rules.shows_nothing_new(old self, self) and rules.has_no_other_questions(old self, self)
  claim rules.rewords_nothing(old self, self)
  claim if (old @open).any(it => it.question.number == number) { @waiting == old @waiting }
  claim every today: Date { rules.has_fair_dates(old self, self, today) }

  if @open.find_where(it => it.question.number == number) is some(place) {
    OpenQuestion { question, dates, .. } = @open.remove(place)
    return (question, some(dates))
  }

  (@waiting.remove(try @waiting.find_where(it => it.number == number)), none)
}

// Puts a changed copy of the waiting question that's at `from` back in line, at `to`.
pub fn Line.replace_waiting(edit self, from: Int, to: Int, take changed: Question) {
  require 0 <= to <= from < @waiting.size and changed.number == @waiting[from].number
  claim every question in @waiting { question == old changed or (old @waiting).has(question) }
  claim every number: Int { rules.holds(self, number) == rules.holds(old self, number) }
  claim rules.keeps_numbers(old self, self)
  claim if (old changed).wording == (old @waiting)[from].wording {
    rules.rewords_nothing(old self, self)
  }

  _ = @waiting.remove(from)
  @waiting.insert(to, changed)
}

// Adds a week to the open question that's at `place`. `is_own` uses up one of the claimant's.
pub fn Line.add_week(edit self, place: Int, today: Date, is_own: Bool) {
  require 0 <= place < @open.size
  claim identical(self, Line { ..old self, open: @open })
  claim every number: Int { rules.holds(self, number) == rules.holds(old self, number) }
  claim every earlier in old @open { rules.stays_open(self, earlier) }
  claim rules.shows_nothing_new(old self, self) and rules.has_fair_dates(old self, self, today)
  claim rules.keeps_numbers(old self, self)

  @open[place].add_week(today)
  if is_own { @open[place].own_extensions += 1 }
}

// Gives every open question at least a week from today. That isn't one of the claimant's own.
pub fn Line.leave_a_week(edit self, today: Date) {
  claim identical(self, Line { ..old self, open: @open }) and @open.size == (old @open).size
  claim every i, earlier in old @open {
    @open[i].question == earlier.question
      and @open[i].own_extensions == earlier.own_extensions
      and @open[i].dates.reached_on == earlier.dates.reached_on
      and @open[i].dates.reply_by.day_number()
        == max(earlier.dates.reply_by.day_number(), today.day_number() + 7)
  }

  for edit open in @open { open.leave_a_week(today) }
}

// Saves a break that's new or longer, and moves each reply date by the days that it adds to `from`.
pub fn Line.set_break(edit self, taken: Break, from: Date) {
  claim identical(self, Line { ..old self, open: @open, saved_break: taken })
  claim @open.size == (old @open).size and every i, earlier in old @open {
    @open[i].question == earlier.question
      and @open[i].own_extensions == earlier.own_extensions
      and @open[i].dates.reached_on == earlier.dates.reached_on
      and @open[i].dates.reply_by.day_number() == max(
        earlier.dates.reply_by.day_number() + taken.back_on.day_number() - from.day_number(),
        taken.back_on.day_number() + 7,
      )
  }

  claim rules.shows_nothing_new(old self, self) and rules.is_due_after_break(self)

  for edit open in @open {
    open.dates.reply_by = moved_reply_date(open.dates.reply_by, from, taken.back_on)
  }

  @saved_break = taken
}

// Opens questions from the front of the line, for as long as the claimant has room. This is the
// only place where a question is given its reply date.
pub fn Line.bring_up_next(edit self, today: Date) {
  // Questions reach the claimant in the line's order, and none is lost or repeated on the way.
  claim @open.map(it => it.question) + @waiting == (old @open).map(it => it.question) + old @waiting

  // Every free place is filled, and no more.
  spec in_all = (old @open).size + (old @waiting).size
  claim @open.size == max((old @open).size, min(@limit else 0, in_all))

  // Those that were open stay as they were, and each new one has its full time from today.
  claim every i, open in @open {
    if i < (old @open).size {
      open == (old @open)[i]
    } else {
      open.dates.reached_on == today
        and open.dates.reply_by.day_number() == today.day_number() + open.question.wording.days
    }
  }

  // An edit that keeps the rules still does once this has followed it.
  claim rules.has_no_other_questions(old self, self)
  claim every number: Int { rules.holds(self, number) == rules.holds(old self, number) }
  claim every earlier: OpenQuestion {
    if rules.stays_open(old self, earlier) { rules.stays_open(self, earlier) }
  }

  claim every was: Line {
    if rules.shows_nothing_new(was, old self) { rules.keeps_to_limit(was, self) }
  }

  claim every was: Line {
    if rules.has_fair_dates(was, old self, today) { rules.has_fair_dates(was, self, today) }
  }

  claim every number: Int { rules.places(self, number) == rules.places(old self, number) }
  claim every was: Line {
    if rules.keeps_numbers(was, old self) { rules.keeps_numbers(was, self) }
  }

  claim every was: Line {
    if rules.shows_nothing_new(was, old self) and was.waiting == old @waiting {
      rules.only_moves_up(was, self)
    }
  }

  claim every was: Line {
    if rules.rewords_nothing(was, old self) { rules.rewords_nothing(was, self) }
  }

  claim if rules.is_due_after_break(old self) and not rules.is_on_break(old self, today) {
    rules.is_due_after_break(self)
  }

  room = max(0, (@limit else 0) - @open.size)
  count = min(room, @waiting.size)
  @open.append(@waiting[..count].map(question => OpenQuestion(question, today)))
  @waiting.remove_range(0, count)
}
