import test_tabs { css, open_tab }
import server/scenarios { TestClient, becomes_true, checkpoint, wait }
import ./helpers
import ./main { play }
import ./office { Office }
import ./onboarding
import ./pages { join_by_form }
import ./people
import ./preferences
import ./samples { address, details }
import ./users { chose_password, joined }

with scenarios, test_tabs

test "a claimant invites a helper, who joins, accepts and replies under their own name" {
  play(() => {
    office = Office(limit: 2)
    office.ask(["First?"])
    wait(24h)
    office.ask(["Second?", "Third?"])
    ann = office.ann.open_tab("/settings")
    ann.type("Your helper's email", "bo@example.com")
    ann.click("Invite them")
    expect ann.is_visible("We're waiting for bo@example.com to accept.")

    bo = open_tab("/", browser: "phone")
    join_by_form(bo, "bo")
    bo.type("Your full name", "bo")
    bo.click("Help Ann Lee")
    expect bo.is_visible("2 open questions. The earliest reply date is Monday 15 March.")
    bo.click("Questions for Ann Lee")
    expect bo.is_visible("You're helping Ann Lee. Each reply that you send is signed bo (helper).")
    bo.type(css("article[aria-label='First?'] textarea"), "She does.")
    bo.click(css("article[aria-label='First?'] .primary"))
    expect bo.texts(css(".question h2")) == ["Second?", "Third?"]

    expect becomes_true(10s, () => ann.is_visible("bo is your helper (bo@example.com)."))
    ann.click("Past answers")
    expect ann.texts(css(".signature")) == ["Sent by bo (helper) on 2 Mar 2027"]
    sam = office.sam.open_tab("/claimants/{office.line_id}")
    expect sam.texts(css(".signature")) == ["Sent by bo (helper) on 2 Mar 2027"]
    expect sam.is_visible("Helped by bo")
    sam.visit("/")
    expect sam.texts(css("#to-read .signature")) == ["Sent by bo (helper) on 2 Mar 2027"]
  })
}

test "a removed helper's open page is cleared, and their reply on its way is refused" {
  play(() => {
    office = Office(limit: 1)
    office.ask(["First?"])
    bo = office.helper("bo").open_tab("/helping/{office.line_id}")
    bo.type("Your answer", "Too late")
    bo.set_network(:late_request(5s))
    bo.click("Send reply")

    ann = office.ann.open_tab("/settings")
    ann.click("Remove helper")
    ann.click("Remove")
    expect becomes_true(30s, () => not bo.has_text(css("body"), "First?"))
    expect bo.has_text(css("h1"), "You don't have access to these questions.")
    wait(30s)
    expect office.numbers() == ([1], [])
  })
}

test "a removed helper's open page of past answers is cleared too" {
  play(() => {
    office = Office(limit: 1)
    office.ask(["Rent?"])
    office.ann.send(office.reply(1, "£540"))
    bo = office.helper("bo").open_tab("/helping/{office.line_id}/answers")
    expect bo.is_visible("Rent?") and bo.is_visible("£540")
    office.ann.send(Server.helpers.remove(address("bo")))
    expect becomes_true(10s, () => bo.is_visible("You don't have access to these questions."))
    expect not bo.has_text(css("body"), "Rent?") and not bo.has_text(css("body"), "£540")
  })
}

test "someone can decline to help, or step down later" {
  play(() => {
    (office, bo) = (Office(limit: 1), joined("bo"))
    office.ann.send(Server.helpers.invite(address("bo")))
    tab = bo.open_tab("/")
    tab.click("No, thank you")
    expect tab.is_visible("Your account is ready")

    cy = office.helper("cy").open_tab("/")
    cy.click("Stop helping Ann Lee")
    cy.click("Stop helping")
    expect cy.is_visible("Your account is ready") and office.board().helper is none
  })
}

// Has Bo agree to help Ann under this name, and answer a question for her.
fn help_as(office: Office, bo: TestClient, name: Str) {
  office.ann.send(Server.preferences.set_limit(1))
  office.ann.send(Server.helpers.invite(address("bo")))
  office.ask(["First?"])
  tab = bo.open_tab("/helping")
  tab.type("Your full name", name)
  tab.click("Help Ann Lee")
  bo.send(office.reply(1))
}

test "a carer whose address was first put on the claim doesn't sign as the claimant" {
  play(() => {
    (office, since) = (Office(), checkpoint())
    office.move_claim("bo")
    bo = chose_password("bo", since)
    office.move_claim("ann")
    help_as(office, bo, "Bo Chan")
    expect office.signatures() == ["Bo Chan (helper)"]
  })
}

// Each way that Bo can come by an account, and only the first has him name it.
type Origin = joins | is_added | has_own_claim | had_anns_claim

fn bos_account(office: Office, origin: Origin) -> TestClient {
  since = checkpoint()
  match origin {
    :joins => return joined("bo")
    :is_added =>
      office.sam.send(Server.people.create_account("Ann's carer", "bo@example.com", :member))
    :has_own_claim => _ = office.sam.send(Server.onboarding.add(details("Bob Chen", "B1", "bo")))
    :had_anns_claim => office.move_claim("bo")
  }

  bo = chose_password("bo", since)
  office.move_claim("ann")
  bo
}

test "however a helper came by their account, they're known by the name that they give" {
  play(() => {
    office = Office()
    help_as(office, bos_account(office, Origin.all[each(0..Origin.all.size)]), "bo")
    expect office.signatures() == ["bo (helper)"] and office.board().helper?.name == "bo"
    expect office.ann.send(Server.preferences.get()).helper?.name == "bo"
    expect office.sam.send(Server.people.list()).filter(it => it.name == "bo").map(it => it.email)
      == ["bo@example.com"]
  })
}

test "a helper's name needs a letter that can be seen, and staff see their address beside it" {
  play(() => {
    (office, bo) = (Office(limit: 1), joined("bo"))
    office.ask(["First?"])
    office.ann.send(Server.helpers.invite(address("bo")))
    tab = bo.open_tab("/")
    for name in ["\u{3164}", "\u{2800}", "\u{ad}", "."] {
      tab.type("Your full name", name)
      tab.click("Help Ann Lee")
      expect office.board().helper is none and tab.is_visible("Enter your name, in letters.")
    }

    expect not office.screen("/claimants/{office.line_id}").contains("bo@example.com")
    tab.type("Your full name", "李明")
    tab.click("Help Ann Lee")
    bo.send(office.reply(1))
    expect office.signatures() == ["李明 (helper)"]
    board = office.sam.open_tab("/claimants/{office.line_id}")
    expect board.texts(css(".helped-by > span")) == ["Helped by 李明", "bo@example.com"]
  })
}
