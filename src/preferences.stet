// What a claimant chooses for themselves.
import server/backend { Tx, User }
import ../share/limits { Limit }
import ./access
import ./saving { save_line }
import ./state { State }

export mutation set_limit(user: User, edit db: State, edit tx: Tx, limit: Limit) {
  var line = access.line(db, user, user.id, :choose_settings)
  line.limit = limit
  save_line(edit db, edit tx, user.id, line)
}
