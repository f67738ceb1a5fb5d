// The team that each member of staff works in. It's named on their questions and decides whose
// replies they're told of. It allows nothing, so they choose it themselves.
import text_search
import unicode
import server/backend { Staff, Tx }
import ./state { State }

pub type TeamName = state.TeamName

export query list(_: Staff, db: State) -> List<Text> { known_teams(db) }

// A name that differs only in case or accents is taken for the team that's already there.
export mutation choose(_: Staff, edit db: State, edit tx: Tx, team: TeamName) {
  typed = unicode.trim(team)
  known = known_teams(db).first_where(it => text_search.fold(it) == text_search.fold(typed))
  db.teams.put(tx.user_id, TeamName.of(known else Text(typed)) else team)
}

fn known_teams(db: State) -> List<Text> {
  var teams = List<Text>()
  for team in db.teams.all().values() {
    if not teams.has(team) { teams.push(team) }
  }

  teams.sorted()
}
