// What each rule in `State.rules` means. These don't call the code that makes the changes, so that
// one slip can't be in both.
import time { Date }
import server/private_rows { Private }
import server/saved_state { Tx }
import ./line { Line }
import ./question { Author, OpenQuestion }
import ./roles { Role }
import ./state { State }

// ## The limit

// Someone who has lowered their limit can have more open than that, but none that's new.
pub fn keeps_to_limit(before: State, after: State) -> Bool {
  all_line_edits(before, after, (_, was, now) => {
    now.open.size <= (now.limit else 0)
      or now.open.all(open => was.open.any(it => it.question == open.question))
  })
}

pub fn holds_nothing_back(before: State, after: State) -> Bool {
  all_line_edits(before, after, (_, _, now) => {
    now.waiting.is_empty() or now.open.size >= (now.limit else 0)
  })
}

// ## Reply dates

pub fn gives_fair_dates(before: State, after: State, today: Date) -> Bool {
  all_line_edits(before, after, (_, was, now) => has_fair_dates(was, now, today))
}

pub fn has_fair_dates(was: Line, now: Line, today: Date) -> Bool {
  now.open.all(open => {
    starts_today(open, today) or was.open.any(earlier => follows_from(open, earlier))
  })
}

fn starts_today(open: OpenQuestion, today: Date) -> Bool {
  open.dates.reached_on == today
    and open.dates.reply_by.day_number() == today.day_number() + open.question.wording.days
}

fn follows_from(open: OpenQuestion, earlier: OpenQuestion) -> Bool {
  open.question == earlier.question
    and open.dates.reached_on == earlier.dates.reached_on
    and open.dates.reply_by.day_number() >= earlier.dates.reply_by.day_number()
}

// ## Who changes what

pub fn respects_choices(before: State, after: State, tx: Tx) -> Bool {
  all_line_edits(before, after, (_, was, now) => {
    was.claimant_id == tx.user_id or (now.limit == was.limit and now.shows_count == was.shows_count)
  })
}

pub fn keeps_claimants(before: State, after: State) -> Bool {
  all_line_edits(before, after, (_, was, now) => {
    was.limit is none or now.claimant_id == was.claimant_id
  })
}

// A helper takes the claimant's invitation, and then a yes from whoever has that address, who is
// recorded under their own name. Either of them can end it.
pub fn has_agreed_helpers(before: State, after: State, tx: Tx) -> Bool {
  all_line_edits(before, after, (_, was, now) => {
    if now.helper == was.helper { return true }
    helper = now.helper else return is_on_claimants_side(was, tx) or is_invited(before, was, tx)
    account = helper.account else return tx.user_id == was.claimant_id
    is_invited(before, was, tx)
      and account.id == tx.user_id
      and before.names.get(tx.user_id) == account.name
  })
}

pub fn keeps_outsiders_out(before: State, after: State, tx: Tx) -> Bool {
  tx.role >= Role.staff.rank() or after.lines.all_changes(before.lines, (_, old_row, _) => {
    was = contents(old_row else return false)
    is_on_claimants_side(was, tx) or is_invited(before, was, tx)
  })
}

fn is_on_claimants_side(line: Line, tx: Tx) -> Bool {
  tx.user_id == line.claimant_id or line.helper?.account?.id == tx.user_id
}

fn is_invited(db: State, line: Line, tx: Tx) -> Bool {
  helper = line.helper else return false
  helper.account is none and db.addresses.get(tx.user_id) == "{helper.email}"
}

pub fn signs_outcomes(before: State, after: State, tx: Tx) -> Bool {
  after.closed.all_changes(before.closed, ((line_id, _), _, new_row) => {
    line = contents(before.lines.get(line_id) else return false)
    match contents(new_row else return true).outcome {
      :replied(reply) => is_true_author(reply.author, line, tx)
      :withdrawn(withdrawal) => withdrawal.by.id == tx.user_id and tx.role >= Role.staff.rank()
    }
  })
}

fn is_true_author(author: Author, line: Line, tx: Tx) -> Bool {
  match author {
    :claimant => tx.user_id == line.claimant_id
    :helper(helper) => tx.user_id == helper.id and line.helper?.account == helper
  }
}

// ## The record

pub fn loses_no_question(before: State, after: State) -> Bool {
  after.lines.all_changes(before.lines, (line_id, old_row, new_row) => {
    was = contents(old_row else return true)
    now = contents(new_row else return false)
    was.open.all(
      it => is_open(now, it.question.number) or after.closed.has((line_id, it.question.number))
    )
      and was.waiting.all(it => {
        is_waiting(now, it.number)
          or is_open(now, it.number)
          or after.closed.has((line_id, it.number))
      })
  })
}

fn is_open(line: Line, number: Int) -> Bool { line.open.any(it => it.question.number == number) }
fn is_waiting(line: Line, number: Int) -> Bool { line.waiting.any(it => it.number == number) }

// ## Reading the rows

// Tests each line that was added or edited. A new one is compared with an empty line.
fn all_line_edits(before: State, after: State, rule: fn(Str, Line, Line) -> Bool) -> Bool {
  after.lines.all_changes(before.lines, (line_id, old_row, new_row) => {
    now = contents(new_row else return true)
    was = old_row.map(contents) else Line { claimant_id: now.claimant_id, details: now.details }
    rule(line_id, was, now)
  })
}

// Only the rules may call this, as main.stet says.
fn contents<T: Copy + Owned>(stored: Private<T>) -> T {
  stored.read(private_rows.read_as(stored.owner)) else panic("a row's owner can read it")
}
