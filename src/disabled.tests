// What becomes of a claimant's line while their account is disabled, and afterward.
import calls { Seen }
import tasks
import test_tabs { css }
import time { Date }
import server/scenarios { TestClient, checkpoint, kill, start, wait }
import ../share/wording { Wording }
import ./asking
import ./days { march }
import ./desk
import ./helpers
import ./helping
import ./history
import ./mailbox { mail_counts }
import ./main { play }
import ./more_time
import ./office { Office }
import ./onboarding
import ./pages { texts_at }
import ./preferences
import ./samples { address, details }
import ./users { joined, signed_in }

with scenarios, test_tabs

// Whether Ann's board, and her row in the table, say that she can't sign in.
fn is_marked(office: Office) -> List<Bool> {
  [
    office.screen("/claimants/{office.line_id}").contains("Can't sign in"),
    badges_in_table(office).has("Can't sign in"),
  ]
}

fn badges_in_table(office: Office) -> List<Text> {
  texts_at(office.sam, "/claimants", "tbody .badge")
}

test "a question waits for a disabled claimant, and reaches them when they're enabled" {
  play(() => {
    (office, since) = (Office(limit: 1), checkpoint())
    office.sam.send(office.disabling("ann"))
    office.ask(["Rent?"])
    wait(24h * 20)
    expect office.numbers() == ([], [1]) and mail_counts(since) == (0, 0)
    expect is_marked(office) == [true, true] and badges_in_table(office).size == 1
    expect not office.screen("/claimants/{office.line_id}").contains("straight away")

    office.sam.send(office.disabling("ann", false))
    expect office.reply_dates() == [Date { year: 2027, month: 4, day: 4 }]
    expect is_marked(office) == [false, false] and mail_counts(since) == (1, 0)
  })
}

// It's March 2. Question 1 is due on March 15, 2 is waiting, and Ann has just been disabled.
fn office_with_open_question() -> Office {
  office = Office(limit: 1)
  office.ask(["1?", "2?"])
  wait(24h)
  office.sam.send(office.disabling("ann"))
  office
}

test "a claimant who is enabled has at least a week to reply, and keeps their own extra weeks" {
  play(() => {
    office = office_with_open_question()
    (enabled_on, due_on) = each((3, 15), (8, 15), (9, 16), (21, 28))
    wait(24h * (enabled_on - 2))
    expect badges_in_table(office)
      == if enabled_on > 15 { ["Overdue", "Can't sign in"] } else { ["Can't sign in"] }

    since = checkpoint()
    office.sam.send(office.disabling("ann", false))
    expect office.reply_dates() == [march(due_on)] and office.numbers() == ([1], [2])
    expect mail_counts(since) == (1, 0)

    ann = signed_in("ann")
    for week in 1..=3 {
      asking = Server.more_time.add_week(office.line_id, 1, Seen.of(office.reply_dates()[0]))
      expect ann.post_call(asking).status() == if week <= 2 { 200 } else { 400 }
    }
  })
}

test "a helper can answer for a disabled claimant, but that brings up nothing" {
  play(() => {
    office = Office(limit: 1)
    bo = office.helper("bo")
    office.ask(["1?", "2?"])
    office.sam.send(office.disabling("ann"))
    bo.send(office.reply(1))
    expect office.numbers() == ([], [2]) and office.board().closed.size == 1
  })
}

test "mail that was planned doesn't go to whoever has been disabled since" {
  play(() => {
    office = Office(limit: 1)
    _ = office.helper("bo")
    wait(1m)
    (since, name) = (checkpoint(), each("ann", "bo"))
    office.ask(["Rent?"])
    office.sam.send(office.disabling(name))
    expect mail_counts(since) == if name == "ann" { (0, 1) } else { (1, 0) }
  })
}

test "enabling mails both of them if anything is open, and enabling again does nothing" {
  play(() => {
    (office, is_open) = (Office(limit: 1), each(false, true))
    _ = office.helper("bo")
    if is_open { office.ask(["Rent?"]) }
    wait(1h)
    since = checkpoint()
    office.sam.send(office.disabling("ann"))
    office.sam.send(office.disabling("ann", false))
    wait(24h * 20)
    office.sam.send(office.disabling("ann", false))
    expect mail_counts(since) == if is_open { (1, 1) } else { (0, 0) }
    expect office.reply_dates() == if is_open { [march(15)] } else { [] }
  })
}

test "a question that's asked as its claimant is enabled isn't left waiting" {
  play(() => {
    office = Office(limit: 1)
    office.sam.send(office.disabling("ann"))
    enabling = office.disabling("ann", false)
    simulate(only: [], () => {
      _ = tasks.map_index(2, i => if i == 0 {
        office.sam.post_call(enabling)
      } else {
        office.tia.post_call(Server.asking.ask(office.line_id, Wording { text: "Rent?" }))
      })

      expect office.numbers() == ([1], [])
    })
  })
}

test "a board that's open shows it when a colleague disables the claimant" {
  play(() => {
    office = Office(limit: 1)
    tab = office.tia.open_tab("/claimants/{office.line_id}")
    office.sam.send(office.disabling("ann"))
    wait(10s)
    expect tab.is_visible("Can't sign in")
  })
}

// Question 1 is open, and Mal has been invited to help but hasn't answered.
fn office_with_invitee() -> (Office, TestClient) {
  (office, mal) = (Office(limit: 1), joined("mal"))
  office.ask(["Please send your tenancy agreement."])
  office.ann.send(Server.helpers.invite(address("mal")))
  (office, mal)
}

test "an invitation to help is closed while its claimant is disabled, and then opens again" {
  play(() => {
    (office, mal) = office_with_invitee()
    tab = mal.open_tab("/")
    tab.type("Your full name", "Mal")
    office.sam.send(office.disabling("ann"))
    tab.click("Help Ann Lee")
    expect office.board().helper is none
    wait(5s)
    expect tab.has_text(css("body"), "That invitation is no longer open.")

    if each(false, true) {
      kill()
      start([])
    }

    tab.reload()
    expect tab.is_visible("Your account is ready") and not tab.is_visible("People you help")
    tab.visit("/helping")
    expect tab.is_visible("You aren't helping anyone at the moment.")
    expect mal.send(Server.desk.get(office.line_id)) fails e and e.kind is :not_found
    expect mal.send(Server.history.get(office.line_id)) fails e and e.kind is :not_found
    expect mal.send(office.reply(1)) fails e and e.kind is :not_found

    office.sam.send(office.disabling("ann", false))
    wait(5s)
    tab.type("Your full name", "Mal")
    tab.click("Help Ann Lee")
    expect office.board().helper?.name == "Mal"
  })
}

test "a disabled claimant's helper still signs their replies, and can agree to help someone else" {
  play(() => {
    (office, eve) = (Office(limit: 1), joined("eve"))
    office.ask(["Please send your tenancy agreement."])
    bo = office.helper("Bo")
    eves_line = office.sam.send(Server.onboarding.add(details("Eve", "E1", "eve")))
    eve.send(Server.preferences.set_limit(1))
    eve.send(Server.helpers.invite(address("bo")))
    office.sam.send(office.disabling("ann"))

    bo.send(office.reply(1))
    expect office.screen("/").contains("Sent by Bo (helper) on 1 Mar 2027")
    bo.send(Server.helpers.accept(eves_line, "Bo"))
    expect bo.send(Server.helping.get()).people.map(it => it.name) == ["Ann Lee", "Eve"]
  })
}
