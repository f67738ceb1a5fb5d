// What the server saves, and the rules that it follows. Rows are held in memory, and each change is
// synced to a log on disk before the reply is sent.
import server/members
import server/private_rows { Private }
import server/saved_state
import server/store
import ./calendar
import ./deliveries { Delivery }
import ./line { Line }
import ./notices { Planned, PlannedIndexes }
import ./question { ClosedQuestion }
import ./roles { Role }
import ./rules
import ./spelling

// A form shows the message that follows each `where`.
pub type UserName = Text
  where not it.is_blank() and it.char_count() <= 100, "Enter a name of up to 100 characters."

pub type TeamName = Text
  where not it.is_blank() and it.char_count() <= 40, "Enter a team of up to 40 characters."

pub data LineIndexes {
  claimant: store.Index<Text>,
  reference: store.Index<Text>,
  tidy_reference: store.Index<Text>,  // An earlier release may have saved two that tidy alike.
  helper: store.Index<Text>,          // by account id
  invitee: store.Index<Text>,         // by address, until they accept
  break_ends: store.Due,
}

pub LineIndexes is store.Indexes<Text, Private<Line>> {
  fn add_keys(edit self, _line_id: Text, stored: Private<Line>) {
    @claimant.add_unique(stored.read_for_index(@claimant).claimant_id)
    @reference.add_unique(stored.read_for_index(@reference).details.reference)
    @tidy_reference.add(
      spelling.reference(stored.read_for_index(@tidy_reference).details.reference)
    )
    @break_ends.add(
      stored.read_for_index(@break_ends).saved_break.map(it => calendar.start_of(it.back_on))
    )
    named = stored.read_for_index(@helper).helper else return
    if named.account is some(account) {
      @helper.add(account.id)
    } else {
      @invitee.add("{named.email}")
    }
  }
}

pub data FollowIndexes { question: store.Index<(Text, Int)> }

pub FollowIndexes is store.Indexes<(Text, Text, Int), Bool> {
  fn add_keys(edit self, follow: (Text, Text, Int), _row: Bool) {
    @question.add((follow.1, follow.2))
  }
}

pub data AskedAgainIndexes { clearer: store.Index<(Text, Int)> }

pub AskedAgainIndexes is store.Indexes<(Text, Int), Int> {
  fn add_keys(edit self, earlier: (Text, Int), number: Int) {
    @clearer.add_unique((earlier.0, number))
  }
}

pub type Lines = store.Table<Text, Private<Line>, store.InMemory, LineIndexes>
pub type ClosedQuestions = store.Table<(Text, Int), Private<ClosedQuestion>>
pub type Follows = store.Table<(Text, Text, Int), Bool, store.InMemory, FollowIndexes>
pub type AskedAgain = store.Table<(Text, Int), Int, store.InMemory, AskedAgainIndexes>

pub type State {
  // These four are by the account's id.
  pub names: store.Table<Text, UserName> = store.Table(),
  pub addresses: store.Table<Text, Text> = store.Table(),         // in lower case, as an Email is
  pub teams: store.Table<Text, TeamName> = store.Table(),         // only for staff
  pub password_links: store.Table<Text, Moment> = store.Table(),  // when their latest was sent

  // By the line's id, which is also the row's owner.
  pub lines: Lines = store.Table(),

  // By the line's id and the question's number. The line's id is the row's owner.
  pub closed: ClosedQuestions = store.Table(),

  // The team, the line's id and the number of each question that a team follows. Only keys matter.
  pub follows: Follows = store.Table(),

  // The number of each clearer question, by the line's id and the number of the one that it
  // follows.
  pub asked_again: AskedAgain = store.Table(),

  // There's at most one for each line and recipient.
  pub planned_notices: store.Table<Text, Planned, store.InMemory, PlannedIndexes> = store.Table(),

  // By the line's id and the address, so that one helper's failure isn't taken for the next's.
  pub deliveries: store.Table<(Text, Text), Delivery> = store.Table(),
}

pub State is store.Tables { password_links as "invitations" }

pub const database = saved_state.Database<State>.new()

// Users sign in with an email address that they've shown is theirs. Their session is in a cookie.
pub const store_options: saved_state.Options = saved_state.Options {
  members: members.Options {
    token_transport: :cookie,
    names: :confirmed_emails,
    // So that an admin who leaves can be removed by another. Any admin can then demote or disable
    // the rest.
    top_role: Role.admin.rank(),
  },
}

pub State is saved_state.Stored {
  keeps_members = true
  keeps_jobs = true
  keeps_files = true
  staff_role = Role.staff.rank()  // The lowest rank for an export that takes `Staff`.

  // This runs after every change, whichever mutation, job or sign-up made it. If a rule is broken,
  // nothing is saved. rules.stet spells the rules out, and state.tests breaks each on purpose.
  fn rules(before: State, after: State, edit tx: saved_state.Tx) {
    // Every table is listed, so that a new one can't be overlooked. Those with `_` have no rule.
    State {
      names,
      addresses,
      teams,
      password_links: _,
      lines,
      closed,
      follows,
      asked_again,
      planned_notices: _,
      deliveries: _,
    } = after

    only_own_name = names.all_changes(before.names, (member_id, _, _) => member_id == tx.user_id)
      and addresses.all_changes(before.addresses, (member_id, _, _) => member_id == tx.user_id)
    kept_names = tx.keeps_rule(
      "only staff can set someone else's name or address",
      only_own_name or tx.role >= Role.staff.rank(),
    )
    proved require kept_names

    // An invitation to help goes to whoever has its address here.
    true_addresses = addresses.all_changes(before.addresses, (member_id, _, address) => {
      address == tx.members.get(member_id)?.name.lower_ascii()
    })

    tx.guard_rule("an account's address is the one that it signs in with", true_addresses)

    spares_claimants = addresses.all_changes(before.addresses, (member_id, _, address) => {
      address is not none or lines.count_by(it => it.claimant, member_id) == 0
    })

    tx.guard_rule("a claimant's account isn't deleted", spares_claimants)

    only_own_team = teams.all_changes(before.teams, (member_id, _, _) => member_id == tx.user_id)
    kept_teams = tx.keeps_rule("staff choose only their own team", only_own_team)
    proved require kept_teams

    same_follows = follows.all_changes(before.follows, (_, _, _) => false)
    kept_follows = tx.keeps_rule(
      "only staff change what a team follows",
      same_follows or tx.role >= Role.staff.rank(),
    )
    proved require kept_follows

    today = calendar.office_date(tx.now)
    kept_limit = tx.keeps_rule(
      "no new question is shown at the claimant's limit",
      rules.all_keep_to_limit(before.lines, lines),
    )
    proved require kept_limit

    kept_from_disabled = tx.keeps_rule(
      "no question reaches a claimant whose account is disabled",
      rules.none_reach_the_disabled(before.lines, lines, tx),
    )
    proved require kept_from_disabled

    kept_from_break = tx.keeps_rule(
      "no question reaches a claimant who is on a break",
      rules.none_reach_a_break(before.lines, lines, today),
    )
    proved require kept_from_break

    kept_moving = tx.keeps_rule(
      "no question waits while the claimant has room",
      rules.none_held_back(before.lines, lines, tx, today),
    )
    proved require kept_moving

    kept_dates = tx.keeps_rule(
      "a reply date is counted from the day of arrival",
      rules.all_have_fair_dates(before.lines, lines, today),
    )
    proved require kept_dates

    kept_clear_of_break = tx.keeps_rule(
      "no question falls due in a break, or in the week after it",
      rules.none_fall_due_in_a_break(before.lines, lines),
    )
    proved require kept_clear_of_break

    caller = rules.Caller(before, after, tx)
    kept_outsiders_out = tx.keeps_rule(
      "only staff, the claimant and their helper can change a line",
      caller.is_staff or rules.all_by_claimants_side(before.lines, lines, caller, today),
    )
    proved require kept_outsiders_out

    kept_choices = tx.keeps_rule(
      "only the claimant chooses their limit",
      rules.all_respect_choices(before.lines, lines, tx.user_id),
    )
    proved require kept_choices

    kept_claimant = tx.keeps_rule(
      "a line that has started stays with its claimant, at their address",
      rules.all_stay_with_claimant(before.lines, lines),
    )
    proved require kept_claimant

    kept_helpers = tx.keeps_rule(
      "a helper is named by the claimant, and agrees",
      rules.all_have_agreed_helpers(before.lines, lines, caller),
    )
    proved require kept_helpers

    kept_shut = tx.keeps_rule(
      "nobody becomes the helper of a claimant whose account is disabled",
      rules.none_join_the_disabled(before.lines, lines, tx),
    )
    proved require kept_shut

    kept_ration = tx.keeps_rule(
      "a claimant sends at most five invitations in 24 hours",
      rules.all_ration_invitations(before.lines, lines, tx.now),
    )
    proved require kept_ration

    kept_breaks_whole = tx.keeps_rule(
      "a break is only cut short by the claimant, or by the helper or the office that started it",
      rules.none_cut_short(before.lines, lines, caller, today),
    )
    proved require kept_breaks_whole

    kept_breaks_fair = tx.keeps_rule(
      "a break is signed by whoever started it, and is within their limits",
      rules.all_breaks_allowed(before.lines, lines, caller, today),
    )
    proved require kept_breaks_fair

    tx.guard_rule("no claimant or helper is staff", rules.none_is_staff(before.lines, lines, tx))

    kept_signatures = tx.keeps_rule(
      "a reply or a withdrawal is signed by whoever sent it",
      rules.all_signed(before, after, tx),
    )
    proved require kept_signatures

    kept_named = tx.keeps_rule(
      "a helper's reply is signed with a name that can be seen",
      rules.all_helpers_named(before.closed, closed),
    )
    proved require kept_named

    kept_questions = tx.keeps_rule(
      "no question is lost, or put back in line",
      rules.none_lost(before.lines, lines, closed),
    )
    proved require kept_questions

    kept_staffs_part = tx.keeps_rule(
      "only staff change a claim's details, or the questions that are waiting",
      caller.is_staff or rules.all_leave_staffs_part(before.lines, lines),
    )
    proved require kept_staffs_part

    kept_record = tx.keeps_rule(
      "a closed question is never changed",
      closed.all_old_rows(before.closed, _ => false),
    )
    proved require kept_record

    kept_records_true = tx.keeps_rule(
      "a closed question is recorded as it stood, and leaves the line",
      rules.all_records_true(before, after, tx.now),
    )
    proved require kept_records_true

    kept_numbers = tx.keeps_rule(
      "a question's number is never used again",
      rules.all_keep_numbers(before.lines, lines),
    )
    proved require kept_numbers

    kept_words = tx.keeps_rule(
      "a question that another team needs keeps its words and its kind of answer",
      rules.all_keep_needed_words(before, after),
    )
    proved require kept_words

    kept_to_unclear = tx.keeps_rule(
      "only the team that asked can ask again, and only what wasn't understood",
      rules.all_fairly_asked_again(before, after, caller),
    )
    proved require kept_to_unclear

    // A reply is a row's key, so it has at most one.
    kept_to_one = tx.keeps_rule(
      "one reply never leads to two clearer questions",
      asked_again.all_old_rows(before.asked_again, _ => false),
    )
    proved require kept_to_one
  }

  // This also runs as the server starts, on the rows that another release has saved.
  fn invariants(before: State, after: State, edit checks: saved_state.Checks) {
    checks.guard_rule("each question is in one place", rules.all_in_one_place(before, after))
    checks.guard_rule(
      "each open question is due after any break",
      rules.all_due_after_breaks(before.lines, after.lines),
    )
  }
}
