// The first screen, which depends on who has signed in.
import server/backend { Now, User }
import ./access
import ./calendar
import ./desk { Desk, desk_of }
import ./helping { Helping, helping_of }
import ./overview { Overview, overview_of }
import ./state { State }

pub type Home = claimant(Desk) | helper(Helping) | needs_team | staff(Overview) | no_claim

export query get(user: User, db: State, now: Now) -> Home {
  claim if succeeds and result is :claimant(desk) { desk.is_true(db, calendar.office_date(now)) }
  claim if succeeds and result is :staff(inbox) { inbox.is_true(db, calendar.office_date(now)) }

  today = calendar.office_date(now)
  if access.own_line_id(db, user.id) is some(line_id) {
    return :claimant(desk_of(db, user, line_id, today))
  }

  if access.is_staff(user) {
    team = db.teams.get(user.id) else return :needs_team
    return :staff(overview_of(db, user, team, today))
  }

  helping = helping_of(db, user, today)
  if helping.is_empty() { :no_claim } else { :helper(helping) }
}
