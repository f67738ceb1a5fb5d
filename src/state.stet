// What the server saves, and the rules that it follows. Rows are held in memory, and each change is
// synced to a log on disk before the reply is sent.
import server/members
import server/private_rows { Private }
import server/saved_state
import server/store
import ./calendar
import ./line { Line }
import ./line_rules
import ./roles { Role }

// A form shows the message that follows each `where`.
pub type UserName = Text
  where not it.is_blank() and it.char_count() <= 100, "Enter a name of up to 100 characters."

pub type TeamName = Text
  where not it.is_blank() and it.char_count() <= 40, "Enter a team of up to 40 characters."

pub data LineIndexes { claimant: store.Index<Text>, reference: store.Index<Text> }

pub LineIndexes is store.Indexes<Text, Private<Line>> {
  fn add_keys(edit self, _line_id: Text, stored: Private<Line>) {
    @claimant.add_unique(stored.read_for_index(@claimant).claimant_id)
    @reference.add_unique(stored.read_for_index(@reference).details.reference)
  }
}

pub type State {
  // By user id. Show these to others, and not email addresses.
  pub names: store.Table<Text, UserName> = store.Table(),
  pub teams: store.Table<Text, TeamName> = store.Table(),  // by the user id of a member of staff

  // By the line's id, which is also the row's owner.
  pub lines: store.Table<Text, Private<Line>, store.InMemory, LineIndexes> = store.Table(),
}

pub State is store.Tables

pub const database = saved_state.Database<State>.new()

// Users sign in with an email address that they've shown is theirs. Their session is in a cookie.
pub const store_options: saved_state.Options = saved_state.Options {
  members: members.Options {
    token_transport: :cookie,
    names: :confirmed_emails,
    // So that an admin who leaves can be removed by another. Any admin can then demote or disable
    // the rest, so say that in your README.
    top_role: Role.admin.rank(),
  },
}

pub State is saved_state.Stored {
  keeps_members = true
  keeps_jobs = true
  staff_role = Role.staff.rank()  // The lowest rank for an export that takes `Staff`.

  // This runs after every change, whichever mutation, job or sign-up made it. If a rule is broken,
  // nothing is saved. To add a rule, copy one of these, and test it in state.tests.
  fn rules(before: State, after: State, edit tx: saved_state.Tx) {
    // A new table won't compile until it's listed here. Give it a rule, or write `name: _`.
    State { names, teams, lines } = after

    only_own_name = names.all_changes(before.names, (member_id, _, _) => member_id == tx.user_id)
    tx.guard_rule(
      "only staff can set someone else's name",
      only_own_name or tx.role >= Role.staff.rank(),
    )

    only_own_team = teams.all_changes(before.teams, (member_id, _, _) => member_id == tx.user_id)
    tx.guard_rule("staff choose only their own team", only_own_team)

    added_by_staff = lines.all_changes(before.lines, (_, old_line, _) => {
      old_line is not none or tx.role >= Role.staff.rank()
    })

    tx.guard_rule("only staff add a claimant", added_by_staff)

    keeps_to_limit =
      all_line_edits(before, after, (_, was, now) => { line_rules.keeps_to_limit(was, now) })

    kept_limit = tx.keeps_rule("no new question is shown at the claimant's limit", keeps_to_limit)
    proved require kept_limit

    is_moving = all_line_edits(before, after, (_, _, now) => line_rules.holds_nothing_back(now))
    kept_moving = tx.keeps_rule("no question waits while the claimant has room", is_moving)
    proved require kept_moving

    today = calendar.office_date(tx.now)
    has_fair_dates =
      all_line_edits(before, after, (_, was, now) => { line_rules.has_fair_dates(was, now, today) })

    kept_dates = tx.keeps_rule("a reply date is counted from the day of arrival", has_fair_dates)
    proved require kept_dates

    only_own_settings = all_line_edits(before, after, (_, was, now) => {
      was.claimant_id == tx.user_id or line_rules.has_same_settings(was, now)
    })

    kept_settings = tx.keeps_rule("only the claimant chooses their limit", only_own_settings)
    proved require kept_settings

    stays_theirs = all_line_edits(before, after, (_, was, now) => {
      was.limit is none or now.claimant_id == was.claimant_id
    })

    kept_claimant = tx.keeps_rule("a line that has started stays with its claimant", stays_theirs)
    proved require kept_claimant
  }
}

// Tests each line that was added or edited. A new one is compared with an empty line.
fn all_line_edits(before: State, after: State, rule: fn(Str, Line, Line) -> Bool) -> Bool {
  after.lines.all_changes(before.lines, (line_id, old_row, new_row) => {
    now = contents(new_row else return true)
    was = old_row.map(contents) else Line { claimant_id: now.claimant_id, details: now.details }
    rule(line_id, was, now)
  })
}

// Only the rules may call this, as main.stet says.
fn contents<T: Copy + Owned>(stored: Private<T>) -> T {
  stored.read(private_rows.read_as(stored.owner)) else panic("a row's owner can read it")
}
