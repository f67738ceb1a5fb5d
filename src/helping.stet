// The people whom a user helps, and those who have asked them to.
import time { Date }
import server/backend { Now, Request, User }
import server/members { Members }
import ./access
import ./calendar
import ./desk { desk_of }
import ./question { Deadline }
import ./state { database, State }

pub data Helped {
  key line_id: Text,
  name: Text,
  back_on: Date?,  // if they're on a break
  open_count: Int,
  next: Deadline?,  // the soonest reply date among their open questions
}

pub data Invitation { key line_id: Text, name: Text }

pub data Helping { people: List<Helped>, invitations: List<Invitation> }

pub fn Helping.is_empty(self) -> Bool { @people.is_empty() and @invitations.is_empty() }

export query get(user: User, request: Request, now: Now) -> Helping {
  accounts = database.members()
  database.read(request, db => helping_of(db, accounts, user, calendar.office_date(now)))
}

pub fn helping_of(db: State, accounts: Members, user: User, today: Date) -> Helping {
  people = access.helped_line_ids(db, user).map(line_id => {
    desk = desk_of(db, user, line_id, today)
    Helped {
      line_id,
      name: desk.name,
      back_on: desk.on_break?.back_on,
      open_count: desk.cards.size,
      next: desk.cards.first()?.deadline,
    }
  })

  invitations = access.inviting_line_ids(db, accounts, user).map(line_id => {
    (line, _) = access.invitation(db, accounts, user, line_id)
    Invitation { line_id, name: line.details.name }
  })

  Helping { people, invitations }
}
