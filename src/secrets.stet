// Proves that what's waiting in a line makes no difference to what its claimant and their helper
// are sent. Nothing calls these. Each makes a call, swaps the waiting questions for any others, and
// makes it again. A refusal is compared like any other reply.
import calls { Seen }
import time { Date }
import server/backend { Now, Tx, User }
import server/backend_uploads { SavedFile }
import server/members { Members }
import server/private_rows { Private }
import ../share/limits { Limit }
import ./access
import ./breaks
import ./clarifying
import ./desk
import ./history
import ./home
import ./line { Line }
import ./more_time
import ./preferences
import ./question { Question }
import ./replies { NewReply }
import ./state { AskedAgain, State }

// Another set of waiting questions for one line, any of which may be a clearer one.
pub data Swap { line_id: Text, waiting: List<Question>, last_number: Int, asked_again: AskedAgain }

// Returns none if the user is allowed to tell the two apart.
fn swapped(db: State, user: User, swap: Swap) -> State? {
  if access.is_staff(user) { return none }
  line = try access.find_line(db, user, swap.line_id, :read)
  if line.shows_count and swap.waiting.size != line.waiting.size { return none }
  var other = copy db
  changed = Line { ..line, waiting: swap.waiting, last_number: swap.last_number }
  other.lines.put(swap.line_id, Private(swap.line_id, changed))
  other.asked_again = copy swap.asked_again
  other
}

type Response<T, E> = replied(T) | refused(E)

fn response<T, E>(call: fn() -> T fails E) -> Response<T, E> {
  :replied(call() catch refusal { return :refused(refusal) })
}

pub fn desk_is_the_same(db: State, user: User, now: Now, swap: Swap) -> ProofOnly<Bool>
    fails nothing {
  claim result

  other = swapped(db, user, swap) else return proof_only(true)

  // They're meant to know which of their open questions are clearer ones.
  has_same_links = access.find_line(db, user, swap.line_id, :read) is some(saved)
    and saved.open.all(it => {
      clarifying.earlier_number(db, swap.line_id, it.question.number)
        == clarifying.earlier_number(other, swap.line_id, it.question.number)
    })

  if not has_same_links { return proof_only(true) }
  spec line = access.line(db, user, swap.line_id, :read)
  spec changed = access.line(other, user, swap.line_id, :read)
  prove identical(changed, Line { ..line, waiting: swap.waiting, last_number: swap.last_number })
  first = response(() => desk.get(user, db, now, swap.line_id))
  second = response(() => desk.get(user, other, now, swap.line_id))
  proof_only(identical(first, second))
}

pub fn past_is_the_same(db: State, user: User, swap: Swap) -> ProofOnly<Bool> fails nothing {
  claim result

  other = swapped(db, user, swap) else return proof_only(true)
  prove identical(
    access.closed_questions(db, user, swap.line_id),
    access.closed_questions(other, user, swap.line_id),
  )
  first = response(() => history.get(user, db, swap.line_id))
  second = response(() => history.get(user, other, swap.line_id))
  proof_only(identical(first, second))
}

// A claimant's own screens find their line for them, and then send what the two queries above do.
pub fn own_line_is_the_same(db: State, user: User, swap: Swap) -> Bool fails nothing {
  claim result

  other = swapped(db, user, swap) else return true
  access.own_line_id(db, user.id) == access.own_line_id(other, user.id)
}

pub fn own_screens_add_nothing(
  db: State,
  accounts: Members,
  user: User,
  now: Now,
) -> ProofOnly<Bool> fails nothing {
  claim result

  line_id = access.own_line_id(db, user.id) else return proof_only(true)
  (own_home, own_past) = (home.home_of(db, accounts, user, now), history.mine(user, db)) catch _ {
    return proof_only(access.find_line(db, user, line_id, :choose_settings) is none)
  }

  (any_desk, any_past) = (
    desk.get(user, db, now, line_id),
    history.get(user, db, line_id),
  ) catch _ {
    return proof_only(false)
  }

  proof_only(
    own_home is :claimant(own_desk)
      and identical(own_desk, any_desk)
      and identical(own_past, any_past)
  )
}

pub fn choices_are_the_same(db: State, user: User, swap: Swap) -> ProofOnly<Bool> fails nothing {
  claim result

  other = swapped(db, user, swap) else return proof_only(true)
  first = response(() => preferences.get(user, db))
  second = response(() => preferences.get(user, other))
  proof_only(identical(first, second))
}

pub fn replying_is_the_same(
  edit db: State,
  edit tx: Tx,
  user: User,
  swap: Swap,
  reply: NewReply,
  files: [SavedFile],
) -> ProofOnly<Bool> fails nothing {
  claim result

  var other = swapped(db, user, swap) else return proof_only(true)
  if reply.line_id != swap.line_id { return proof_only(true) }
  var other_tx = copy tx
  first = response(() => reply.save(user, edit db, edit tx, files))

  // allow(lost-edit): only the replies are compared
  second = response(() => reply.save(user, edit other, edit other_tx, files))
  proof_only(identical(first, second))
}

pub fn more_time_is_the_same(
  edit db: State,
  edit tx: Tx,
  user: User,
  swap: Swap,
  number: Int,
  seen: Seen<Date>,
) -> ProofOnly<Bool> fails nothing {
  claim result

  var other = swapped(db, user, swap) else return proof_only(true)
  var other_tx = copy tx
  first = response(() => more_time.add_week(user, edit db, edit tx, swap.line_id, number, seen))

  // allow(lost-edit): only the replies are compared
  second =
    response(() => more_time.add_week(user, edit other, edit other_tx, swap.line_id, number, seen))
  proof_only(identical(first, second))
}

pub fn offer_is_the_same(db: State, user: User, now: Now, swap: Swap) -> ProofOnly<Bool>
    fails nothing {
  claim result

  other = swapped(db, user, swap) else return proof_only(true)
  spec line = access.line(db, user, swap.line_id, :take_break)
  spec changed = access.line(other, user, swap.line_id, :take_break)
  prove identical(changed, Line { ..line, waiting: swap.waiting, last_number: swap.last_number })
  first = response(() => breaks.offer(user, db, now, swap.line_id))
  second = response(() => breaks.offer(user, other, now, swap.line_id))
  proof_only(identical(first, second))
}

pub fn starting_a_break_is_the_same(
  edit db: State,
  edit tx: Tx,
  user: User,
  swap: Swap,
  back_on: Date,
  seen: Seen<Date>,
) -> ProofOnly<Bool> fails nothing {
  claim result

  var other = swapped(db, user, swap) else return proof_only(true)
  var other_tx = copy tx
  first = response(() => breaks.start(user, edit db, edit tx, swap.line_id, back_on, seen))

  // allow(lost-edit): only the replies are compared
  second =
    response(() => breaks.start(user, edit other, edit other_tx, swap.line_id, back_on, seen))
  proof_only(identical(first, second))
}

pub fn lengthening_a_break_is_the_same(
  edit db: State,
  edit tx: Tx,
  user: User,
  swap: Swap,
  back_on: Date,
) -> ProofOnly<Bool> fails nothing {
  claim result

  var other = swapped(db, user, swap) else return proof_only(true)
  var other_tx = copy tx
  first = response(() => breaks.lengthen(user, edit db, edit tx, swap.line_id, back_on))

  // allow(lost-edit): only the replies are compared
  second = response(() => breaks.lengthen(user, edit other, edit other_tx, swap.line_id, back_on))
  proof_only(identical(first, second))
}

pub fn ending_a_break_is_the_same(
  edit db: State,
  edit tx: Tx,
  user: User,
  swap: Swap,
  seen: Seen<Date>,
) -> ProofOnly<Bool> fails nothing {
  claim result

  var other = swapped(db, user, swap) else return proof_only(true)
  var other_tx = copy tx
  first = response(() => breaks.end(user, edit db, edit tx, swap.line_id, seen))

  // allow(lost-edit): only the replies are compared
  second = response(() => breaks.end(user, edit other, edit other_tx, swap.line_id, seen))
  proof_only(identical(first, second))
}

// There's then no refusal that could say anything.
pub fn any_limit_is_accepted(edit db: State, edit tx: Tx, user: User, limit: Limit) -> Bool
    fails nothing {
  claim result

  (line_id, _) = access.own_line(db, user) catch _ { return true }
  preferences.set_limit(user, edit db, edit tx, limit) catch _ { return false }
  access.find_line(db, user, line_id, :read)?.limit == limit
}
