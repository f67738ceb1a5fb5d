// What each rule in `State.rules` means. These don't call the code that makes the changes, so that
// one slip can't be in both. `was` is a line before a change, and `now` is the same line after it.
import time { Date }
import server/private_rows { Private }
import server/saved_state { Tx }
import ./line { Break, Line }
import ./question { Author, ClosedQuestion, OpenQuestion, Question }
import ./roles { Role }
import ./spelling
import ./state { ClosedQuestions, Follows, Lines, State }

// ## The limit

pub fn all_keep_to_limit(before: Lines, after: Lines) -> Bool {
  all_edits(before, after, (was, now) => keeps_to_limit(was, now))
}

// Someone who has lowered their limit can have more open than that, but none that's new.
pub fn keeps_to_limit(was: Line, now: Line) -> Bool {
  now.open.size <= (now.limit else 0) or shows_nothing_new(was, now)
}

pub fn shows_nothing_new(was: Line, now: Line) -> Bool {
  now.open.all(open => was.open.any(it => it.question == open.question))
}

pub fn none_reach_the_disabled(before: Lines, after: Lines, tx: Tx) -> Bool {
  all_edits(before, after, (was, now) => not is_disabled(now, tx) or shows_nothing_new(was, now))
}

pub fn is_disabled(line: Line, tx: Tx) -> Bool {
  tx.members.get(line.claimant_id) is some(claimant) and claimant.disabled
}

pub fn none_held_back(before: Lines, after: Lines, tx: Tx, today: Date) -> Bool {
  all_edits(before, after, (_, now) => {
    is_disabled(now, tx) or is_on_break(now, today) or holds_nothing_back(now)
  })
}

pub fn holds_nothing_back(now: Line) -> Bool {
  now.waiting.is_empty() or now.open.size >= (now.limit else 0)
}

// ## Reply dates

pub fn all_have_fair_dates(before: Lines, after: Lines, today: Date) -> Bool {
  all_edits(before, after, (was, now) => has_fair_dates(was, now, today))
}

pub fn has_fair_dates(was: Line, now: Line, today: Date) -> Bool {
  now.open.all(open => {
    starts_today(open, today) or was.open.any(earlier => follows_from(open, earlier))
  })
}

fn starts_today(open: OpenQuestion, today: Date) -> Bool {
  open.dates.reached_on == today
    and open.dates.reply_by.day_number() == today.day_number() + open.question.wording.days
}

fn follows_from(open: OpenQuestion, earlier: OpenQuestion) -> Bool {
  open.question == earlier.question
    and open.dates.reached_on == earlier.dates.reached_on
    and open.dates.reply_by.day_number() >= earlier.dates.reply_by.day_number()
}

// ## Breaks

pub fn is_on_break(line: Line, today: Date) -> Bool {
  line.saved_break is some(it) and today.day_number() < it.back_on.day_number()
}

pub fn none_reach_a_break(before: Lines, after: Lines, today: Date) -> Bool {
  all_edits(before, after, (was, now) => not is_on_break(now, today) or shows_nothing_new(was, now))
}

// A proof starts from any rows at all, but `all_due_after_breaks` sees to it that real ones pass.
pub fn none_fall_due_in_a_break(before: Lines, after: Lines) -> Bool {
  all_edits(before, after, (was, now) => is_due_after_break(now) or not is_due_after_break(was))
}

pub fn all_due_after_breaks(before: Lines, after: Lines) -> Bool {
  all_edits(before, after, (_, now) => is_due_after_break(now))
}

pub fn is_due_after_break(line: Line) -> Bool {
  taken = line.saved_break else return true
  line.open.all(it => it.dates.reply_by.day_number() >= taken.back_on.day_number() + 7)
}

pub fn none_cut_short(before: Lines, after: Lines, caller: Caller, today: Date) -> Bool {
  all_edits(before, after, (was, now) => {
    taken = was.saved_break else return true
    if not is_on_break(was, today) { return true }
    later = now.saved_break else return may_end(taken, was, caller)
    later.starter == taken.starter
      and later.started_on == taken.started_on
      and later.back_on.day_number() >= taken.back_on.day_number()
  })
}

fn may_end(taken: Break, line: Line, caller: Caller) -> Bool {
  caller.id == line.claimant_id or match taken.starter {
    :claimants_side(:helper(helper)) =>
      caller.id == helper.id and is_on_claimants_side(line, caller)
    :claimants_side(_) => false
    :staff(_) => caller.is_staff
  }
}

pub fn all_breaks_allowed(before: Lines, after: Lines, caller: Caller, today: Date) -> Bool {
  all_edits(before, after, (was, now) => {
    taken = now.saved_break else return now.own_breaks == was.own_breaks
    if was.saved_break == taken { return now.own_breaks == was.own_breaks }
    is_within_reach(taken, was, caller, today)
      and if is_on_break(was, today) {
        now.own_breaks == was.own_breaks
      } else {
        is_fair_start(taken, was, now, caller, today)
      }
  })
}

fn is_within_reach(taken: Break, was: Line, caller: Caller, today: Date) -> Bool {
  if is_on_claimants_side(was, caller) {
    taken.back_on.day_number() <= taken.started_on.day_number() + 28
  } else {
    caller.is_staff and taken.back_on.day_number() <= today.day_number() + 90
  }
}

// Each of their own is signed and noted, and none is forgotten within 365 days.
fn is_fair_start(taken: Break, was: Line, now: Line, caller: Caller, today: Date) -> Bool {
  recent = was.own_breaks.filter(day => today.day_number() - day.day_number() < 365)
  was.limit is not none
    and taken.started_on == today
    and is_on_break(now, today)
    and match taken.starter {
      :claimants_side(author) => is_true_author(author, was, caller.id)
        and recent.size < 3
        and now.own_breaks == recent + [today]
      :staff(_) => not is_on_claimants_side(was, caller) and now.own_breaks == was.own_breaks
    }
}

// This is the one change to a line that nobody makes. All that it can do is move the line up.
fn only_clears_past_break(was: Line, now: Line, today: Date) -> Bool {
  was.saved_break is not none
    and not is_on_break(was, today)
    and now.saved_break is none
    and was.open.all(it => now.open.has(it))
}

// ## Who changes what

pub fn all_respect_choices(before: Lines, after: Lines, user_id: Str) -> Bool {
  all_edits(before, after, (was, now) => respects_choices(was, now, user_id))
}

// A line that's moved to another account has no limit yet, and mustn't bring the other choice.
pub fn respects_choices(was: Line, now: Line, user_id: Str) -> Bool {
  if now.claimant_id != was.claimant_id { return now.limit == was.limit and not now.shows_count }
  was.claimant_id == user_id or (now.limit == was.limit and now.shows_count == was.shows_count)
}

// Staff could otherwise hand a line to an account of their own, or send its mail elsewhere. Having
// a limit is what shows that a claimant has started, so that can't be undone.
pub fn all_stay_with_claimant(before: Lines, after: Lines) -> Bool {
  all_edits(before, after, (was, now) => {
    was.limit is none
      or (now.limit is not none
        and now.claimant_id == was.claimant_id
        and now.details.email == was.details.email)
  })
}

// What anyone but staff has to leave alone.
pub fn all_leave_staffs_part(before: Lines, after: Lines) -> Bool {
  all_edits(before, after, (was, now) => {
    now.details == was.details
      and now.claimant_id == was.claimant_id
      and now.last_number == was.last_number
      and only_moves_up(was, now)
  })
}

// Questions only leave from the front of the line, and open just as they were worded.
pub fn only_moves_up(was: Line, now: Line) -> Bool {
  count = was.waiting.size - now.waiting.size
  count >= 0 and now.waiting == was.waiting[count..] and now.open.all(open => {
    was.open.any(it => it.question == open.question) or was.waiting[..count].has(open.question)
  })
}

// The account that's making a change. It takes a name as it agrees to help, so that's its new one.
pub data Caller { id: Text, name: Text?, address: Text?, is_staff: Bool }

pub fn Caller.new(before: State, after: State, tx: Tx) -> Caller {
  Caller {
    id: tx.user_id,
    name: after.names.get(tx.user_id),
    address: before.addresses.get(tx.user_id),
    is_staff: tx.role >= Role.staff.rank(),
  }
}

pub fn all_have_agreed_helpers(before: Lines, after: Lines, caller: Caller) -> Bool {
  all_edits(before, after, (was, now) => has_agreed_helper(was, now, caller))
}

// A helper takes the claimant's invitation, and then a yes from whoever has that address, who is
// recorded under their own name, which can be seen. Either of them can end it. Staff can't be
// helpers, since removing them wouldn't end their access.
pub fn has_agreed_helper(was: Line, now: Line, caller: Caller) -> Bool {
  if now.helper == was.helper { return true }
  helper = now.helper else return is_on_claimants_side(was, caller) or is_invited(was, caller)
  account = helper.account else return caller.id == was.claimant_id and was.limit is not none
  is_invited(was, caller)
    and not caller.is_staff
    and caller.address == "{helper.email}"
    and account.id == caller.id
    and caller.name == account.name
    and spelling.has_visible_letter(account.name)
}

// A helper who had accepted can stay, or go.
pub fn none_join_the_disabled(before: Lines, after: Lines, tx: Tx) -> Bool {
  all_edits(before, after, (was, now) => {
    not is_disabled(now, tx) or now.helper?.account is none or now.helper == was.helper
  })
}

pub fn all_ration_invitations(before: Lines, after: Lines, time: Moment) -> Bool {
  all_edits(before, after, (was, now) => rations_invitations(was, now, time))
}

// Each invitation is noted, and none is forgotten within 24 hours.
fn rations_invitations(was: Line, now: Line, time: Moment) -> Bool {
  is_invitation = now.helper != was.helper and now.helper is some(helper) and helper.account is none
  if not is_invitation { return now.invited_at == was.invited_at }
  recent = was.invited_at.filter(at => time - at < 24h)
  recent.size < 5 and now.invited_at == recent + [time]
}

// Neither joining a line nor being given a role can make an account both. `tx.role` won't do for
// this, since it's the role that the request arrived with.
pub fn none_is_staff(before: Lines, after: Lines, tx: Tx) -> Bool {
  only_members_join = after.all_changes(before, (_, old_row, new_row) => {
    were_there = old_row.map(row => claimants_side(contents(row))) else []
    claimants_side(contents(new_row else return true)).all(id => {
      were_there.has(id) or (tx.members.get(id)?.role else 0) < Role.staff.rank()
    })
  })

  only_members_join and tx.members.new_roles().all(given => {
    given.role < Role.staff.rank()
      or after.count_by(it => it.claimant, given.id) + after.count_by(it => it.helper, given.id)
        == 0
  })
}

fn claimants_side(line: Line) -> List<Text> {
  if line.helper?.account is some(helper) {
    [line.claimant_id, helper.id]
  } else {
    [line.claimant_id]
  }
}

pub fn all_by_claimants_side(before: Lines, after: Lines, caller: Caller, today: Date) -> Bool {
  after.all_changes(before, (_, old_row, new_row) => {
    was = contents(old_row else return false)
    if is_on_claimants_side(was, caller) { return true }

    now = contents(new_row else return false)
    if only_clears_past_break(was, now, today) { return true }

    // Someone who has been invited can accept or decline, but can't touch an open question.
    is_invited(was, caller) and was.open.all(it => now.open.has(it))
  })
}

fn is_on_claimants_side(line: Line, caller: Caller) -> Bool {
  caller.id == line.claimant_id or line.helper?.account?.id == caller.id
}

fn is_invited(line: Line, caller: Caller) -> Bool {
  helper = line.helper else return false
  helper.account is none and caller.address == "{helper.email}"
}

pub fn all_signed(before: State, after: State, tx: Tx) -> Bool {
  after.closed.all_changes(before.closed, ((line_id, _), _, new_row) => {
    line = contents(before.lines.get(line_id) else return false)
    match contents(new_row else return true).outcome {
      :replied(reply) => is_true_author(reply.author, line, tx.user_id)
      :withdrawn(withdrawal) => withdrawal.by.id == tx.user_id and tx.role >= Role.staff.rank()
    }
  })
}

fn is_true_author(author: Author, line: Line, user_id: Str) -> Bool {
  match author {
    :named_claimant(name) => user_id == line.claimant_id and name == line.details.name
    :helper(helper) => user_id == helper.id and line.helper?.account == helper
    :unnamed_claimant => false
  }
}

pub fn all_helpers_named(before: ClosedQuestions, after: ClosedQuestions) -> Bool {
  after.all_changes(before, (_, _, new_row) => {
    :replied(reply) = contents(new_row else return true).outcome else return true
    :helper(helper) = reply.author else return true
    spelling.has_visible_letter(helper.name)
  })
}

// ## What a team relies on

pub fn all_keep_needed_words(before: State, after: State) -> Bool {
  after.lines.all_changes(before.lines, (line_id, old_row, new_row) => {
    (was, now) = (contents(old_row else return true), contents(new_row else return true))
    keeps_needed_words(before.follows, line_id, was, now)
  })
}

pub fn keeps_needed_words(follows: Follows, line_id: Text, was: Line, now: Line) -> Bool {
  now.open.all(it => may_ask(follows, line_id, was, it.question))
    and now.waiting.all(it => may_ask(follows, line_id, was, it))
}

pub spec fn has_no_other_questions(was: Line, now: Line) -> Bool {
  (every open in now.open {
    (any it in was.open { it.question == open.question }) or was.waiting.has(open.question)
  }) and every question in now.waiting { was.waiting.has(question) }
}

// A question that was in the line asks what it did, unless no other team needed it.
fn may_ask(follows: Follows, line_id: Text, was: Line, question: Question) -> Bool {
  is_new_or_the_same(was, question) or is_only_for_asker(follows, line_id, question)
}

fn is_new_or_the_same(was: Line, question: Question) -> Bool {
  question.number > was.last_number
    or was.open.any(it => asks_the_same(it.question, question))
    or was.waiting.any(it => asks_the_same(it, question))
}

// Most edits show this, and their proofs then needn't look at who follows what.
pub spec fn rewords_nothing(was: Line, now: Line) -> Bool {
  now.open.all(it => is_new_or_the_same(was, it.question))
    and now.waiting.all(it => is_new_or_the_same(was, it))
}

pub fn is_only_for_asker(follows: Follows, line_id: Str, question: Question) -> Bool {
  keys = follows.all_with_key(it => it.question, (line_id, question.number)).keys()
  keys.all(key => key.0 == question.asker.team)
}

fn asks_the_same(earlier: Question, later: Question) -> Bool {
  later.number == earlier.number
    and later.wording.text == earlier.wording.text
    and later.wording.kind == earlier.wording.kind
}

// ## Asking again

// A clearer question is the one question that its change adds to the line.
pub fn all_fairly_asked_again(before: State, after: State, caller: Caller) -> Bool {
  after.asked_again.all_changes(before.asked_again, ((line_id, number), _, new_row) => {
    clearer = new_row else return true
    earlier = contents(before.closed.get((line_id, number)) else return false)
    team = before.teams.get(caller.id) else return false
    was = contents(before.lines.get(line_id) else return false)
    now = contents(after.lines.get(line_id) else return false)
    caller.is_staff
      and spelling.key(team) == spelling.key(earlier.question.asker.team)
      and earlier.outcome is :replied(reply)
      and reply.answer.choice is some(:not_understood)
      and clearer == was.last_number + 1
      and clearer == now.last_number
      and holds(now, clearer)
  })
}

// ## The record

pub fn none_lost(before: Lines, after: Lines, closed: ClosedQuestions) -> Bool {
  after.all_changes(before, (line_id, old_row, new_row) => {
    was = contents(old_row else return true)
    loses_nothing(was, contents(new_row else return false), line_id, closed)
  })
}

pub fn loses_nothing(was: Line, now: Line, line_id: Str, closed: ClosedQuestions) -> Bool {
  was.open.all(it => stays_open(now, it) or closed.has((line_id, it.question.number)))
    and was.waiting.all(it => holds(now, it.number) or closed.has((line_id, it.number)))
}

// An open question can't go back in line or start again, which could bring its date forward.
pub fn stays_open(line: Line, earlier: OpenQuestion) -> Bool {
  line.open.any(open => follows_from(open, earlier))
}

pub fn holds(line: Line, number: Int) -> Bool {
  line.open.any(it => it.question.number == number) or line.waiting.any(it => it.number == number)
}

// A closed question's dates decide whether the claimant may read it, so they have to be its own.
// A proof starts from any rows at all, but `all_in_one_place` sees to it that a real line is
// numbered.
pub fn all_records_true(before: State, after: State, time: Moment) -> Bool {
  after.closed.all_changes(before.closed, ((line_id, number), _, new_row) => {
    stored = new_row else return true
    record = contents(stored)
    was = contents(before.lines.get(line_id) else return false)
    now = contents(after.lines.get(line_id) else return false)
    stored.owner == line_id
      and record.question.number == number
      and record.closed_at == time
      and was_in_line(was, record)
      and not (holds(now, number) and is_numbered(was))
  })
}

// A question that was still waiting has no dates, and can only have been withdrawn.
fn was_in_line(was: Line, record: ClosedQuestion) -> Bool {
  dates =
    record.dates else return record.outcome is :withdrawn(_) and was.waiting.has(record.question)
  was.open.any(it => it.question == record.question and it.dates == dates)
}

// ## Numbers
// The rules above find a question by its number, so no two may ever share one.

pub fn all_keep_numbers(before: Lines, after: Lines) -> Bool {
  all_edits(before, after, (was, now) => keeps_numbers(was, now))
}

pub fn keeps_numbers(was: Line, now: Line) -> Bool {
  now.last_number >= was.last_number
    and now.open.all(it => may_use(was, it.question.number))
    and now.waiting.all(it => may_use(was, it.number))
    and (is_numbered(now) or not is_numbered(was))
}

fn may_use(was: Line, number: Int) -> Bool { holds(was, number) or number > was.last_number }

pub fn is_numbered(line: Line) -> Bool {
  line.open.all(it => has_own_number(line, it.question.number))
    and line.waiting.all(it => has_own_number(line, it.number))
}

fn has_own_number(line: Line, number: Int) -> Bool {
  number <= line.last_number and places(line, number) == 1
}

pub fn places(line: Line, number: Int) -> Int {
  line.open.count(it => it.question.number == number)
    + line.waiting.count(it => it.number == number)
}

// For `State.invariants`, since the rules only see what this release changes.
pub fn all_in_one_place(before: State, after: State) -> Bool {
  after.lines.all_changes(before.lines, (line_id, _, new_row) => {
    line = contents(new_row else return true)
    is_numbered(line)
      and not line.open.any(it => after.closed.has((line_id, it.question.number)))
      and not line.waiting.any(it => after.closed.has((line_id, it.number)))
  })
}

// ## Reading the rows

// Tests each line that was added or edited. A new one is compared with an empty line.
fn all_edits(before: Lines, after: Lines, rule: fn(Line, Line) -> Bool) -> Bool {
  after.all_changes(before, (_, old_row, new_row) => {
    now = contents(new_row else return true)
    was = old_row.map(contents) else Line {
      claimant_id: now.claimant_id,
      details: now.details,
      saved_break: none,
      own_breaks: [],
    }

    rule(was, now)
  })
}

// Only the rules may call this, as main.stet says.
fn contents<T: Copy + Owned>(stored: Private<T>) -> T {
  stored.read(private_rows.read_as(stored.owner)) else panic("a row's owner can read it")
}

// For claims, which never run.
pub spec fn saved_line(lines: Lines, line_id: Text) -> Line? {
  stored = try lines.row(line_id)
  stored.read(private_rows.read_as(stored.owner))
}

pub spec fn saved_record(closed: ClosedQuestions, line_id: Text, number: Int) -> ClosedQuestion? {
  stored = try closed.row((line_id, number))
  stored.read(private_rows.read_as(stored.owner))
}
