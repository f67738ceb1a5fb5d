// Who may see and do what. Queries and mutations get their rows from these functions, and don't
// test the user themselves.
import server/backend { User }
import server/private_rows
import ./line { Line }
import ./roles { Role }
import ./state { State }

pub fn is_staff(user: User) -> Bool { user.role >= Role.staff.rank() }

// Returns none if there's no such line, or the user has nothing to do with it.
pub fn find_line(db: State, user: User, claimant_id: Str) -> Line? {
  stored = try db.lines.get(claimant_id)
  if not is_staff(user) { return none }
  stored.read(private_rows.read_as(claimant_id))
}
