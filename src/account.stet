// Joining, signing in, and a user's own account.
import server/backend { Password, Request, Session, User }
import ./access
import ./account_mail
import ./roles { Role }
import ./state { database, State }

pub type UserName = state.UserName

pub fn name_of(db: State, user_id: Str) -> Text { db.names.get(user_id) else "" }

// Call this in the change that adds an account. An invitation to help goes by the address that's
// saved here, and `State.rules` checks that it's the one that they sign in with.
pub fn record(edit db: State, user_id: Str, name: UserName, address: Str) {
  db.names.put(user_id, name)
  db.addresses.put(user_id, address.lower_ascii())
}

// What the page's header needs to know about the person who is signed in.
pub data Me {
  name: Text,
  is_staff: Bool,
  is_admin: Bool,
  team: Text?,
  is_claimant: Bool,
  is_helper: Bool,
}

export query me(user: User, request: Request) -> Me {
  accounts = database.members()
  database.read(request, db => Me {
    name: name_of(db, user.id),
    is_staff: access.is_staff(user),
    is_admin: user.role >= Role.admin.rank(),
    team: db.teams.get(user.id),
    is_claimant: access.own_line_id(db, user.id) is not none,
    is_helper: not access.helped_line_ids(db, user).is_empty()
      or not access.inviting_line_ids(db, accounts, user).is_empty(),
  })
}

// The page calls this twice: the first call mails a code, and the second brings it. Without that, a
// stranger could take someone's address, and be given their records by staff who go by it.
export mutation join(
  edit session: Session,
  name: UserName,
  email: Text,
  password: Password,
  code: Text?,
) by anyone {
  safe to repeat

  account_mail.check_can_send()
  backend.sign_up_with_code(edit session, email, password, code, database, (draft, user) => {
    record(edit draft.state, user.id, name, user.name)
  })
}

export mutation sign_in(edit session: Session, email: Text, password: Password) by anyone {
  safe to repeat

  backend.sign_in(edit session, email, password, database)
}

export mutation change_password(
  edit session: Session,
  user: User,
  old_password: Password,
  new_password: Password,
) {
  backend.change_password(edit session, user, old_password, new_password, database, (_, _) => {})
}
