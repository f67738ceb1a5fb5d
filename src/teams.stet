// The team that each member of staff works in. It's named on their questions, and decides whose
// replies they're told of and which questions they may reword or ask again. They choose it
// themselves, so that prevents slips but doesn't stop anyone who means to.
import unicode
import server/backend { Staff, Tx }
import ./spelling
import ./state { State }

pub type TeamName = state.TeamName

export query list(_: Staff, db: State) -> List<Text> { known_teams(db) }

// Another spelling of a team that's already there is taken for that team. An exact match comes
// first, since an earlier release could make two teams of one name, each with an inbox.
export mutation choose(_: Staff, edit db: State, edit tx: Tx, team: TeamName) {
  typed = Text(unicode.trim(team))
  alike = known_teams(db).filter(it => spelling.key(it) == spelling.key(typed))
  name = if alike.is_empty() or alike.has(typed) { typed } else { alike[0] }
  db.teams.put(tx.user_id, TeamName.of(name) else team)
}

pub fn is_in_exactly(db: State, staff_id: Str, team: Str) -> Bool { db.teams.get(staff_id) == team }

// Unlike `is_in_exactly`, this takes two teams of one name for the same team.
pub fn is_in_by_any_spelling(db: State, staff_id: Str, team: Str) -> Bool {
  db.teams.get(staff_id) is some(own) and spelling.key(own) == spelling.key(team)
}

// A team that everyone has left is still there until its inbox is dealt with.
fn known_teams(db: State) -> List<Text> {
  var teams = Set.of(db.teams.all().values().map(it => Text(it)))
  for (team, _, _) in db.follows.all().keys() { teams.add(team) }
  teams.keys().sorted()
}
