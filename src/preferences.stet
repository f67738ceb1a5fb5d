// What a claimant chooses for themselves.
import email { Email }
import server/backend { Tx, User }
import ../share/limits { Limit }
import ./access
import ./saving { save_line }
import ./state { State }

// `name` is none until they accept.
pub data NamedHelper { email: Email, name: Text? }

pub data Preferences { limit: Int?, shows_count: Bool, helper: NamedHelper? }

export query get(user: User, db: State) -> Preferences {
  (_, line) = access.own_line(db, user)
  helper = line.helper.map(it => NamedHelper { email: it.email, name: it.account?.name })
  Preferences { limit: line.limit, shows_count: line.shows_count, helper }
}

export mutation set_limit(user: User, edit db: State, edit tx: Tx, limit: Limit) {
  var (line_id, line) = access.own_line(db, user)
  line.limit = limit
  save_line(edit db, tx, line_id, line)
}

export mutation show_count(user: User, edit db: State, edit tx: Tx, is_shown: Bool) {
  var (line_id, line) = access.own_line(db, user)
  line.shows_count = is_shown
  save_line(edit db, tx, line_id, line)
}
