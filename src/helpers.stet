// Naming a helper, who may reply for a claimant, and ending that.
import calls
import email { Email }
import server/backend { Tx, User }
import ./access
import ./calendar
import ./line { Helper }
import ./notices
import ./question { HelperAccount }
import ./rules
import ./saving { save_line }
import ./spelling
import ./state { State, UserName }

// Each invitation is mailed to any address that the claimant likes, so they're rationed.
const most_invitations = 5
const invitation_period = 24h

// The answer is the same whether or not the address has an account, so this can't be used to find
// out who claims.
export mutation invite(user: User, edit db: State, edit tx: Tx, email: Email) {
  var (line_id, line) = access.own_line(db, user)

  // Until then, staff may still find that the line is on the wrong account.
  if line.limit is none {
    fail calls.invalid("First choose how many questions you can manage.")
  }

  if line.helper is not none {
    fail calls.invalid("You have a helper already. Remove them first.")
  }

  if email == line.details.email {
    fail calls.invalid("That's your own address. Enter your helper's.", field: "email")
  }

  recent = line.invited_at.filter(at => tx.now - at < invitation_period)
  if recent.size >= most_invitations {
    again = calendar.minute_in_words(recent[0] + invitation_period)
    fail calls.invalid(
      "You can send {most_invitations} invitations in 24 hours. You can try again at {again}."
    )
  }

  line.helper = Helper { email }
  line.invited_at = recent + [tx.now]
  notices.plan(edit db, tx, line_id, :invitee)
  save_line(edit db, tx, line_id, line)
}

// This goes by the address, so it works even if they've accepted since the screen was drawn, and it
// can't remove someone who has been named since.
export mutation remove(user: User, edit db: State, edit tx: Tx, email: Email) {
  var (line_id, line) = access.own_line(db, user)
  if line.helper?.email != email { return }
  line.helper = none
  save_line(edit db, tx, line_id, line)
}

// The helper says who they are, since their account may have been opened in a claimant's name.
export mutation accept(user: User, edit db: State, edit tx: Tx, line_id: Text, name: UserName) {
  claim if succeeds {
    rules.saved_line(db.lines, line_id)?.helper?.account == HelperAccount { id: user.id, name }
  }

  var (line, email) = access.invitation(db, tx.members, user, line_id)
  access.check_may_help(tx, user)
  if not spelling.has_visible_letter(name) {
    fail calls.invalid("Enter your name, in letters.", field: "name")
  }

  db.names.put(user.id, name)
  line.helper = Helper { email, account: HelperAccount { id: user.id, name } }
  save_line(edit db, tx, line_id, line)
}

export mutation decline(user: User, edit db: State, edit tx: Tx, line_id: Text) {
  var (line, _) = access.invitation(db, tx.members, user, line_id)
  line.helper = none
  save_line(edit db, tx, line_id, line)
}

export mutation step_down(user: User, edit db: State, edit tx: Tx, line_id: Text) {
  var line = access.line(db, user, line_id, :step_down)
  line.helper = none
  save_line(edit db, tx, line_id, line)
}
