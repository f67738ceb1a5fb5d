// The ways in which a scene gets a client for someone who is signed in.
//
// `Server.FILE.NAME(…)` makes the call that the page would. A client's `send` sends it and returns
// the result, or fails as it would on the page. `post_call` returns the whole reply.
import server/scenarios { Checkpoint, Reply, TestClient, anonymous, as_user, checkpoint }
import ./account
import ./mailbox { mailed_code }
import ./people
import ./reset
import ./roles { Role }
import ./state { TeamName }
import ./teams

// The settings in `play` add an admin, who is `signed_in("admin")`.
pub fn signed_in(name: Str) -> TestClient {
  signing_in = Server.account.sign_in("{name}@example.com", "a-password")
  as_user(name).with_login(anonymous().post_call(signing_in))
}

// Returns someone who has created their own account.
pub fn joined(name: Str) -> TestClient {
  since = checkpoint()
  _ = post_join(name, none)
  as_user(name).with_login(post_join(name, mailed_code(name, since)))
}

pub fn post_join(name: Str, code: Text?) -> Reply {
  anonymous().post_call(Server.account.join(name, "{name}@example.com", "a-password", code))
}

// Returns someone who has chosen a password by the link that has this code.
pub fn used_link(name: Str, code: Text) -> TestClient {
  anonymous().send(Server.reset.set_password(code, "a-password"))
  signed_in(name)
}

// The same, by the newest link that has been mailed to them.
pub fn chose_password(name: Str, since: Checkpoint) -> TestClient {
  used_link(name, mailed_code(name, since))
}

// Returns someone whose account the admin has created, and their account's id.
pub fn added(name: Str, role: Role = :member) -> (TestClient, Text) {
  (admin, since) = (signed_in("admin"), checkpoint())
  admin.send(Server.people.create_account(name, "{name}@example.com", role))
  (chose_password(name, since), id_of(admin, name))
}

// Returns a new member of staff who has chosen their team.
pub fn colleague(name: Str, team: TeamName) -> TestClient {
  (client, _) = added(name, :staff)
  client.send(Server.teams.choose(team))
  client
}

pub fn id_of(staff: TestClient, name: Str) -> Text {
  everyone = staff.send(Server.people.list())
  copy (everyone.first_where(it => it.email == "{name}@example.com") else panic("not listed")).id
}
