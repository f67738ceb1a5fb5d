// What has to be true of what a page is sent, for the claims on the queries. The only code that
// this shares with those is `isolated`, which has claims of its own.
import time { Date }
import ../share/name_rules { letters, needs_no_cleaning }
import ../share/names { isolated }
import ./breaks { ShownBreak }
import ./history { Ending }
import ./line { Line }
import ./question { Author, ClosedQuestion, Deadline }
import ./rules
import ./state { State }

// Whether this is how that question really ended. A reply has its own answer and its sender's name.
pub spec fn is_true_ending(db: State, line_id: Text, number: Int, ending: Ending) -> Bool {
  any key: Int {
    rules.saved_record(db.closed, line_id, key) is some(record)
      and record.question.number == number
      and tells_of(ending, record)
  }
}

pub spec fn tells_of(ending: Ending, record: ClosedQuestion) -> Bool {
  match record.outcome {
    :replied(reply) => ending is :replied(shown)
      and shown.answer == reply.answer
      and is_signature_of(shown.signed, reply.author)
    :withdrawn(_) => ending is :withdrawn(_)
  }
}

pub spec fn is_signature_of(signed: Text, author: Author) -> Bool {
  match author {
    :helper(helper) =>
      signed == "{isolated(helper.name)} (helper)" and has_saved_name(signed, helper.name)
    :named_claimant(name) => signed == isolated(name) or signed == "{isolated(name)} (claimant)"
    :unnamed_claimant => signed == "the claimant"
  }
}

// This says what a helper's signature is without taking `isolated` on trust.
spec fn has_saved_name(signed: Text, name: Text) -> Bool {
  letters(signed) == letters(name) + letters(" (helper)")
    and if needs_no_cleaning(name.chars.remaining()) {
      signed == "{name} (helper)" or signed == "\u{2068}{name}\u{2069} (helper)"
    }
}

// Whether that question is open, and this is how its own reply date stands today.
pub spec fn is_true_deadline(
  db: State,
  line_id: Text,
  number: Int,
  deadline: Deadline,
  today: Date,
) -> Bool {
  rules.saved_line(db.lines, line_id) is some(line) and any open in line.open {
    open.question.number == number
      and deadline.reply_by == open.dates.reply_by
      and deadline.days_left == open.dates.reply_by.day_number() - today.day_number()
      and deadline.is_overdue == (open.dates.reply_by.day_number() < today.day_number())
  }
}

// Whether any earlier words are those of the very question that this one asks again.
pub spec fn are_true_earlier_words(db: State, line_id: Text, number: Int, words: Text?) -> Bool {
  text = words else return true
  any earlier: Int {
    db.asked_again.row((line_id, earlier)) == number
      and rules.saved_record(db.closed, line_id, earlier) is some(record)
      and record.question.wording.text == text
  }
}

// Whether a break is shown just when there's one, with its own day back and its starter's name.
pub spec fn is_true_break(db: State, line_id: Text, on_break: ShownBreak?, today: Date) -> Bool {
  rules.saved_line(db.lines, line_id) is some(line) and tells_of_break(on_break, line, today)
}

pub spec fn tells_of_break(on_break: ShownBreak?, line: Line, today: Date) -> Bool {
  told = on_break else return not rules.is_on_break(line, today)
  rules.is_on_break(line, today)
    and line.saved_break is some(taken)
    and told.back_on == taken.back_on
    and match taken.starter {
      :claimants_side(author) => is_signature_of(told.started_by, author)
      :staff(name) => told.started_by == "{isolated(name)} at the office"
    }
}
