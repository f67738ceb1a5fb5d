// The first screen, which depends on who has signed in.
import server/backend { Now, User }
import ./access
import ./calendar
import ./desk { Desk, desk_of }
import ./helping { Helping, helping_of }
import ./state { State }

pub type Home = claimant(Desk) | helper(Helping) | needs_team | staff | no_claim

export query get(user: User, db: State, now: Now) -> Home {
  today = calendar.office_date(now)
  if access.own_line_id(db, user.id) is some(line_id) {
    return :claimant(desk_of(db, user, line_id, today))
  }

  if access.is_staff(user) {
    return if db.teams.has(user.id) { :staff } else { :needs_team }
  }

  helping = helping_of(db, user, today)
  if helping.is_empty() { :no_claim } else { :helper(helping) }
}
