// The first screen, which depends on who has signed in.
import server/backend { Now, User }
import ./access
import ./calendar
import ./desk { Desk, desk_of }
import ./state { State }

pub type Home = claimant(Desk) | needs_team | staff | no_claim

export query get(user: User, db: State, now: Now) -> Home {
  if access.own_line_id(db, user.id) is some(line_id) {
    return :claimant(desk_of(db, user, line_id, calendar.office_date(now)))
  }

  if not access.is_staff(user) { return :no_claim }
  if db.teams.has(user.id) { :staff } else { :needs_team }
}
