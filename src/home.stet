// The first screen, which depends on who has signed in.
import time { Date }
import server/backend { Now, Request, User }
import server/members { Members }
import server/saved_state
import ./access
import ./calendar
import ./desk { Desk, desk_of }
import ./helping { Helping, helping_of }
import ./inbox { Inbox, inbox_of }
import ./state { database, State }

pub type Home = claimant(Desk) | helper(Helping) | needs_team | staff(Inbox) | no_claim

spec fn Home.is_true(self, db: State, today: Date) -> Bool {
  match self {
    :claimant(desk) => desk.is_true(db, today)
    :staff(inbox) => inbox.is_true(db, today)
    else => true
  }
}

// This reads the State itself, as `board.get` does. It sends just what `home_of` returns, which is
// what secrets.stet is about.
export query get(user: User, request: Request, now: Now) -> Home {
  claim if succeeds {
    last saved_state.Database<State>.state returned db
      and result.is_true(db, calendar.office_date(now))
      and any accounts: Members { identical(result, home_of(db, accounts, user, now)) }
  }

  accounts = database.members()
  database.read(request, db => {
    home = home_of(db, accounts, user, now)
    prove home.is_true(db, calendar.office_date(now))
    home
  })
}

pub fn home_of(db: State, accounts: Members, user: User, now: Now) -> Home {
  claim if succeeds { result.is_true(db, calendar.office_date(now)) }

  today = calendar.office_date(now)
  if access.own_line_id(db, user.id) is some(line_id) {
    return :claimant(desk_of(db, user, line_id, today))
  }

  if access.is_staff(user) {
    team = db.teams.get(user.id) else return :needs_team
    return :staff(inbox_of(db, user, team, today))
  }

  helping = helping_of(db, accounts, user, today)
  if helping.is_empty() { :no_claim } else { :helper(helping) }
}
