// Every edit to a line is saved through here.
import server/backend { Tx }
import server/private_rows { Private }
import ./access
import ./calendar
import ./line { Line }
import ./notices
import ./question { ClosedQuestion }
import ./rules
import ./state { State }

// Whatever has made room, the next questions come up in the same change. A claimant who is on a
// break, or whose account is disabled, has none.
pub fn save_line(edit db: State, tx: Tx, line_id: Str, take changed: Line) {
  // Each caller shows that its own edit is fair. The claim then covers what's saved, which is how
  // `State.rules` is proved.
  spec today = calendar.office_date(tx.now)
  proved require rules.saved_line(db.lines, line_id) is some(was)
    and rules.shows_nothing_new(was, changed)
    and rules.has_fair_dates(was, changed, today)
    and rules.loses_nothing(was, changed, line_id, db.closed)
    and rules.keeps_numbers(was, changed)
    and (rules.is_due_after_break(changed) or not rules.is_due_after_break(was))

  claim if succeeds {
    db.lines.differs_only_at((old db).lines, line_id)
      and rules.saved_line((old db).lines, line_id) is some(was)
      and rules.saved_line(db.lines, line_id) is some(now)
      and identical(now, Line { ..old changed, open: now.open, waiting: now.waiting })
      and rules.keeps_to_limit(was, now)
      and (if rules.is_disabled(now, tx) or rules.is_on_break(now, today) {
        rules.shows_nothing_new(was, now)
      } else {
        rules.holds_nothing_back(now)
      })
      and rules.has_fair_dates(was, now, today)
      and rules.loses_nothing(was, now, line_id, db.closed)
      and rules.keeps_numbers(was, now)
      and (rules.is_due_after_break(now) or not rules.is_due_after_break(was))
      and (if (old changed).waiting == was.waiting { rules.only_moves_up(was, now) })
      and (old changed).open.all(it => now.open.has(it))
      and rules.has_no_other_questions(old changed, now)
      and (if (old changed).waiting == was.waiting or rules.rewords_nothing(was, old changed) {
        rules.rewords_nothing(was, now)
      })
      and every number: Int { rules.holds(now, number) == rules.holds(old changed, number) }
  }

  prove rules.saved_line(db.lines, line_id) is some(was)
    and (if changed.waiting == was.waiting { rules.rewords_nothing(was, changed) })
  already_open = changed.open.size
  day = calendar.office_date(tx.now)
  if changed.break_on(day) is none and not access.is_disabled(tx.members, changed.claimant_id) {
    changed.bring_up_next(day)
  } else {
    prove rules.saved_line(db.lines, line_id) is some(was)
      and (if changed.waiting == was.waiting { rules.only_moves_up(was, changed) })
  }

  if changed.open.size > already_open { announce(edit db, tx, line_id, changed) }
  db.lines.put(line_id, Private(line_id, changed))
}

// Whoever made the change has the new question on their screen already.
pub fn announce(edit db: State, tx: Tx, line_id: Str, line: Line) {
  if line.claimant_id != tx.user_id { notices.plan(edit db, tx, line_id, :claimant) }
  if line.helper?.account is some(helper) and helper.id != tx.user_id {
    notices.plan(edit db, tx, line_id, :helper)
  }
}

// Records how a question ended. The caller takes it out of the line.
pub fn save_closed(edit db: State, line_id: Str, take closed: ClosedQuestion) {
  claim db.closed.differs_only_at((old db).closed, (line_id, (old closed).question.number))
  claim rules.saved_record(db.closed, line_id, (old closed).question.number) is some(row)
    and identical(row, old closed)

  db.closed.insert((line_id, closed.question.number), Private(line_id, closed))
}
