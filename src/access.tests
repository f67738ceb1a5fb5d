import calls { Seen, Upload, Uploads }
import server/access_test { Customer }
import server/scenarios { TestClient, anonymous }
import server/two_worlds
import ../share/answer { Answer }
import ../share/wording { Wording }
import ./asking
import ./breaks
import ./clarifying
import ./days { march }
import ./harms { guess_wording }
import ./helpers
import ./main { play }
import ./more_time
import ./onboarding
import ./people
import ./preferences
import ./replies
import ./samples { address, details, sample_line }
import ./teams
import ./users { added, joined, signed_in }

// This fails if a user can see or change what's another's, or use what's only for staff. It finds
// each export by itself.
test "each route keeps users apart" with scenarios {
  set_time_limit(5m)
  access_test.run(play, set_up_users, [
    :shared("/_calls/account/join"),
    :shared("/_calls/reset/*"),
  ])
}

// The test above lets a `:shared` route send anything. This one plays a scene twice, changing only
// a secret, and fails if any route then sends an outsider something different. harms.tests does the
// same for questions and replies.
test "only staff can tell what a member's email address is" with scenarios {
  set_time_limit(5m)
  two_worlds.run(play, worlds => {
    (admin, (bo, _)) = (signed_in("admin"), added("bo"))
    _ = worlds.secretly_either(
      owner: admin,
      outsiders: [bo, anonymous()],
      () => admin.post_call(Server.people.create_account("Ann", "ann@example.com", :member)),
      () => admin.post_call(Server.people.create_account("Ann", "amy@example.com", :member)),
    )

    for outsider in [bo, anonymous()] { guess_wording(outsider, "a line", 1) }
  })
}

// List what a lower role may use after `except`, so that a route that's added later is refused too.
const only_for_admins = """
  /_calls/people/* except /_calls/people/list /_calls/people/create_account
  /_calls/people/delete_account /_calls/people/set_disabled
  """

// This is called for each of two users, on one server. If the test can't make an export work, it
// prints a line to add here, and a release waits for that.
fn set_up_users(name: Str) -> Customer {
  (user, signed_out, admin) = (joined(name), joined("old-{name}"), signed_in("admin"))
  expect signed_out.post("/_calls/sign_out", "").status() == 204
  ((clerk, _), (leaver, leaver_id)) = (added("clerk-{name}", :staff), added("left-{name}", :staff))
  line_id = add_line(clerk, user, name)
  helper = add_helper(user, line_id, "helper-{name}")
  _ = user.send(Server.more_time.add_week(line_id, 2, Seen.of(march(15))))
  unclear = Answer { choice: :not_understood, text: "Unclear to {name}" }
  helper.send(Server.replies.send(line_id, 3, unclear, Uploads { files: [] }))
  _ = clerk.send(Server.clarifying.ask_again(line_id, 3, Wording { text: "Clearer for {name}" }))
  take_breaks(user, line_id)
  newcomers_line = clerk.send(Server.onboarding.add(details("New", "new-{name}", "new-{name}")))
  clerk.send(Server.onboarding.send_new_link(newcomers_line))
  Customer {
    people: [copy user, copy helper],
    staff: [copy admin, copy clerk],  // They may see every user's data.
    staff_only: [
      "/_calls/people/*", "/_calls/asking/*", "/_calls/board/*", "/_calls/claimants/*",
      "/_calls/clarifying/*", "/_calls/following/*", "/_calls/onboarding/*",
      "/_calls/teams/*", "/_calls/withdrawing/*",
    ],
    refused: [(signed_out, "/_calls/account/me"), (clerk, only_for_admins)],
    leavers: [
      (leaver, admin.new_call(Server.people.set_disabled(leaver_id, true))),
      (helper, user.new_call(Server.helpers.remove(address("helper-{name}")))),
    ],
  }
}

// Gives the user a line with four questions, of which they've answered the first.
fn add_line(clerk: TestClient, user: TestClient, name: Str) -> Text {
  clerk.send(Server.teams.choose("Payments"))
  line_id = clerk.send(Server.onboarding.add(details(name, name, name)))
  user.send(Server.preferences.set_limit(2))
  for number in 1..=4 {
    _ = clerk.send(Server.asking.ask(line_id, Wording { text: "Question {number} for {name}" }))
  }

  answer = Answer { text: "An answer from {name}" }
  user.send(Server.replies.send(line_id, 1, answer, Uploads { files: [letter(name)] }))
  line_id
}

// They first decline and step down, so that the test has a request that works for each of those.
fn add_helper(user: TestClient, line_id: Text, name: Str) -> TestClient {
  helper = joined(name)
  user.send(Server.helpers.invite(address(name)))
  helper.send(Server.helpers.decline(line_id))
  for is_staying in [false, true] {
    user.send(Server.helpers.invite(address(name)))
    helper.send(Server.helpers.accept(line_id, name))
    if not is_staying { helper.send(Server.helpers.step_down(line_id)) }
  }

  helper
}

// The second is still going on, so that there's one to lengthen and to end.
fn take_breaks(user: TestClient, line_id: Text) {
  user.send(Server.breaks.start(line_id, march(8), Seen.of(march(1))))
  user.send(Server.breaks.lengthen(line_id, march(9)))
  user.send(Server.breaks.end(line_id, Seen.of(march(9))))
  user.send(Server.breaks.start(line_id, march(9), Seen.of(march(1))))
}

fn letter(name: Str) -> Upload<10_000_000> {
  Upload {
    client_file_name: "{name}.pdf",
    client_content_type: "application/pdf",
    bytes: concat(["%PDF-1.7 A letter about {name}"]),
  }
}

test "rewording takes the asking team's very name, and asking again any spelling of it" {
  question = copy sample_line(none, 1).waiting[0]
  var db = State {}
  expect not may_reword(db, "uma", question) and not may_ask_again(db, "uma", question)
  for (team, allowed) in [
    ("Payments", (true, true)),
    ("PAYMENTS", (false, true)),
    ("Health", (false, false)),
  ] {
    db.teams.put("uma", team)
    expect (may_reword(db, "uma", question), may_ask_again(db, "uma", question)) == allowed
  }
}
