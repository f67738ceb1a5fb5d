// The office's list of claimants.
import calls
import email { Email }
import fields
import server/backend { After, Staff, Tx, User }
import server/members
import server/password_reset
import server/private_rows { Private }
import ./access
import ./account { UserName }
import ./account_mail
import ./line { Line }
import ./roles { Role }
import ./state { database, State }

pub type Reference = line.Reference

pub data Claimant { key id: Text, name: Text, reference: Text }

pub Claimant is fields.Fields

export query list(staff: Staff, db: State) -> List<Claimant> {
  db.lines.all().keys().filter_map(id => {
    line = try access.find_line(db, User.of_staff(staff), id, :manage)
    Claimant { id, name: line.name, reference: line.reference }
  })
}

// Opens a line for the account that has this address, and returns its id. If there's no such
// account, they're invited by mail.
export mutation add(
  _: Staff,
  name: UserName,
  reference: Reference,
  email: Email,
) -> After<NewClaimant, Text> {
  account_mail.check_can_send()
  After(NewClaimant { name, reference, email: "{email}" })
}

data NewClaimant { name: UserName, reference: Reference, email: Text }

NewClaimant is backend.Change {
  fn save(self, staff: Staff, edit db: State, edit tx: Tx) -> Text {
    reference = Reference.of(@reference.replace(" ", "").upper_ascii()) else @reference
    if db.lines.find(it => it.reference, reference) is not none {
      fail calls.invalid("Another claimant has that reference.", field: "reference")
    }

    id = @account_id(staff, edit db, edit tx)
    db.lines.insert(id, Private(id, Line { name: @name, reference }))
    id
  }
}

fn NewClaimant.account_id(self, staff: Staff, edit db: State, edit tx: Tx) -> Text {
  if tx.members.by_name(@email) is some(member) {
    if db.lines.has(member.id) {
      fail calls.invalid("Another claimant has that address.", field: "email")
    }

    if member.role >= Role.staff.rank() {
      fail calls.invalid("That's a staff account. Use their personal address.", field: "email")
    }

    return member.id
  }

  invited = password_reset.invite(edit tx, @email, members.as_staff(staff), database)
  db.names.put(invited.id, @name)
  invited.id
}
