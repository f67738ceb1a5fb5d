// What's in front of a claimant and their helper now. Nothing here tells them what a waiting
// question says.
import time { Date }
import server/backend { Now, User }
import ../share/wording { Wording }
import ./access
import ./breaks { ShownBreak }
import ./calendar
import ./clarifying
import ./question { Deadline }
import ./shown
import ./signatures
import ./state { State }

pub data Card {
  key number: Int,
  wording: Wording,
  earlier_words: Text?,  // if it's a clearer way of asking one that wasn't understood
  asker: Text,
  team: Text,
  deadline: Deadline,
  may_extend: Bool,
}

pub data Desk {
  line_id: Text,
  name: Text,
  helper_signature: Text?,  // This is none unless it's their helper who is looking.
  limit: Int?,
  on_break: ShownBreak?,
  cards: List<Card>,    // The one that's due soonest is first.
  waiting_count: Int?,  // This is none unless the claimant has asked to see it.
}

// Each card is for an open question, and has its own reply date and earlier words. Any break is as
// it's saved.
pub spec fn Desk.is_true(self, db: State, today: Date) -> Bool {
  shown.is_true_break(db, @line_id, @on_break, today) and every card in @cards {
    shown.is_true_deadline(db, @line_id, card.number, card.deadline, today)
      and shown.are_true_earlier_words(db, @line_id, card.number, card.earlier_words)
  }
}

export query get(user: User, db: State, now: Now, line_id: Text) -> Desk {
  claim if succeeds {
    result.line_id == line_id and result.is_true(db, calendar.office_date(now))
  }

  desk_of(db, user, line_id, calendar.office_date(now))
}

pub fn desk_of(db: State, user: User, line_id: Str, today: Date) -> Desk {
  claim if succeeds { result.line_id == line_id and result.is_true(db, today) }

  line = access.line(db, user, line_id, :read)
  cards = line.open.map(open => Card {
    number: open.question.number,
    wording: open.question.wording,
    earlier_words: clarifying.earlier_question(
      db, user, line_id, open.question.number,
    )?.wording.text,
    asker: open.question.asker.name,
    team: open.question.asker.team,
    deadline: open.deadline(today),
    may_extend: open.may_extend(),
  })

  Desk {
    line_id,
    name: line.details.name,
    helper_signature: signatures.as_helper(user, line),
    limit: line.limit,
    on_break: breaks.shown_break(user, line, today),
    cards: cards.sorted_by(card => card.deadline.days_left),
    waiting_count: if line.shows_count { line.waiting.size } else { none },
  }
}
