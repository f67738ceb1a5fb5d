// A claimant's whole line, as staff see it.
import email { Email }
import time { Date }
import server/backend { Now, Request, Staff, User }
import server/members { Members }
import server/saved_state
import ../share/wording { Wording }
import ./access
import ./breaks { ShownBreak }
import ./calendar
import ./clarifying
import ./deliveries
import ./following
import ./history { Ending, ending_of, latest_first }
import ./line { Details, Line }
import ./question { Deadline, Question }
import ./readiness { Readiness }
import ./shown
import ./state { database, State }

pub data Waiting { may_reword: Bool, moved_up_by: Text? }

pub type Stage = waiting(Waiting) | open(Deadline) | closed(Ending)

pub data Entry {
  key number: Int,
  wording: Wording,
  asker: Text,
  team: Text,
  asked_on: Date,
  stage: Stage,
  also_for: List<Text>,  // the other teams that need to hear how it ends
  can_stand_in: Bool,    // whether it has an answer or may yet get one, so needn't be asked again
  earlier_number: Int?,  // of the question that this asks more clearly
  clearer_number: Int?,  // that this was asked again as
  may_ask_again: Bool,
}

// One who has accepted. Nobody checks their name, but they've shown that the address is theirs.
pub data ShownHelper { name: Text, address: Email, mail_failed_on: Date? }

pub data Board {
  line_id: Text,
  details: Details,
  own_team: Text?,  // the team of whoever is looking
  claimants_mail_failed_on: Date?,
  helper: ShownHelper?,
  limit: Int?,
  readiness: Readiness,
  on_break: ShownBreak?,
  open: List<Entry>,
  waiting: List<Entry>,
  closed: List<Entry>,  // The latest is first.
}

// No waiting question has a date, and each reply date, each reply and any break is as it's saved.
spec fn Board.is_true(self, db: State, line_id: Text, today: Date) -> Bool {
  shown.is_true_break(db, line_id, @on_break, today)
    and (every entry in @waiting { entry.stage is :waiting(_) })
    and (every entry in @open {
      entry.stage is :open(deadline)
        and shown.is_true_deadline(db, line_id, entry.number, deadline, today)
    })
    and every entry in @closed {
      entry.stage is :closed(ending) and shown.is_true_ending(db, line_id, entry.number, ending)
    }
}

// A query that takes the State can't read the accounts. So this reads the State itself, and its
// claim is about the one that the store gave it.
export query get(staff: Staff, request: Request, now: Now, line_id: Text) -> Board {
  claim if succeeds {
    last saved_state.Database<State>.state returned db
      and result.is_true(db, line_id, calendar.office_date(now))
  }

  accounts = database.members()
  database.read(request, db => {
    board = board_of(db, accounts, User.of_staff(staff), now, line_id)
    prove board.is_true(db, line_id, calendar.office_date(now))
    board
  })
}

fn board_of(db: State, accounts: Members, user: User, now: Now, line_id: Text) -> Board {
  claim if succeeds { result.is_true(db, line_id, calendar.office_date(now)) }

  line = access.line(db, user, line_id, :manage)
  closed = latest_first(access.closed_questions(db, user, line_id))
  today = calendar.office_date(now)
  Board {
    line_id,
    details: line.details,
    own_team: db.teams.get(user.id),
    claimants_mail_failed_on: deliveries.failed_on(db, line_id, line.details.email),
    helper: shown_helper(db, line_id, line),
    limit: line.limit,
    readiness: readiness.of(db, accounts, line, now),
    on_break: breaks.shown_break(user, line, today),
    open: line.open.map(open => Entry(db, line_id, open.question, :open(open.deadline(today)))),
    waiting: line.waiting.map(question => Entry(db, line_id, question, :waiting(Waiting {
      may_reword: access.may_reword(db, user.id, question),
      moved_up_by: question.moved_up_by?.name,
    }))),
    closed: closed.map(
      it => Entry(
        db,
        line_id,
        it.question,
        :closed(ending_of(line_id, it)),
        can_stand_in: it.is_answered(),
        may_ask_again: clarifying.is_offered(db, user, line_id, it),
      )
    ),
  }
}

fn shown_helper(db: State, line_id: Str, line: Line) -> ShownHelper? {
  helper = try line.helper
  ShownHelper {
    name: try helper.account?.name,
    address: helper.email,
    mail_failed_on: deliveries.failed_on(db, line_id, helper.email),
  }
}

fn Entry.new(
  db: State,
  line_id: Str,
  question: Question,
  take stage: Stage,
  can_stand_in: Bool = true,
  may_ask_again: Bool = false,
) -> Entry {
  Entry {
    number: question.number,
    wording: question.wording,
    asker: question.asker.name,
    team: question.asker.team,
    asked_on: calendar.office_date(question.asked_at),
    stage,
    also_for: following.other_teams(db, line_id, question),
    can_stand_in,
    earlier_number: clarifying.earlier_number(db, line_id, question.number),
    clearer_number: clarifying.clearer_number(db, line_id, question.number),
    may_ask_again,
  }
}
