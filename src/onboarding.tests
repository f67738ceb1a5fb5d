import test_tabs { css }
import server/scenarios { anonymous, checkpoint }
import ./claimants
import ./desk
import ./mailbox { mail_to, mailed_code, wait_for_mail }
import ./main { play }
import ./office { Office }
import ./preferences
import ./reset
import ./samples { details }
import ./users { added, chose_password, joined }

test "staff add a claimant, who is invited by mail" with scenarios, test_tabs {
  play(() => {
    (tab, since) = (added("sam", :staff).0.open_tab("/claimants"), checkpoint())
    expect tab.is_visible("There are no claimants yet.")
    tab.click("Add a claimant")
    tab.type("Full name", "Ann Lee")
    tab.type("Claim reference", "ab 1234")
    tab.type("Email", "ann@example.com")
    tab.click("Add claimant")
    expect tab.is_visible("Claim AB1234, ann@example.com")
    tab.visit("/claimants")
    expect tab.texts(css("tbody td"))[..2] == ["Ann Lee", "AB1234"]

    expect chose_password("ann", since).send(Server.account.me()).name == "Ann Lee"
  })
}

test "a claimant is added once, by staff, and never on a staff account" with scenarios {
  play(() => {
    ((sam, _), ann) = (added("sam", :staff), joined("ann"))
    adding_ann = Server.onboarding.add(details("Ann", "A1", "ann"))
    expect ann.send(adding_ann) fails e and e.kind is :forbidden
    _ = sam.send(adding_ann)

    expect sam.send(Server.onboarding.add(details("Ann", "A2", "ANN"))) fails e
      and e.message == "Another claimant has that address."
    expect sam.send(Server.onboarding.add(details("Bo", "a 1", "bo"))) fails e
      and e.message == "Another claimant has that reference."
    expect sam.send(Server.onboarding.add(details("Sam", "A3", "sam"))) fails e
      and e.message.contains("staff account")
    expect sam.send(Server.claimants.list()).size == 1
  })
}

test "a mistyped address is corrected, and its questions follow" with scenarios, test_tabs {
  play(() => {
    (office, bo) = (Office(), joined("bo"))
    office.ask(["First?"])
    tab = office.sam.open_tab("/claimants/{office.line_id}")
    tab.click("Correct details")
    tab.type("Email", "bo@example.com")
    tab.click("Save details")
    expect office.ann.send(Server.preferences.set_limit(1)) fails e and e.kind is :not_found
    bo.send(Server.preferences.set_limit(1))
    expect office.numbers() == ([1], [])
  })
}

test "once a claimant has started, staff can correct all but their address" with scenarios {
  play(() => {
    office = Office(limit: 1)
    saved = office.board().details
    moved = Edit.of(saved, details("Ann Lee", "A1", "bo"))
    expect office.sam.send(Server.onboarding.correct(office.line_id, moved)) fails e
      and e.message.contains("their address can't be changed")
    renamed = details("Ann Li", "A2", "ann")
    _ = office.sam.send(Server.onboarding.correct(office.line_id, Edit.of(saved, renamed)))
    expect office.board().details == renamed
  })
}

test "correcting an address ends the invitation that went to the wrong one" with scenarios {
  play(() => {
    ((sam, _), since) = (added("sam", :staff), checkpoint())
    mistyped = details("Ann Lee", "A1", "anm")
    line_id = sam.send(Server.onboarding.add(mistyped))
    wrong_code = mailed_code("anm", since)
    _ = sam.send(
      Server.onboarding.correct(line_id, Edit.of(mistyped, details("Ann Lee", "A1", "ann")))
    )
    expect anonymous().send(Server.reset.set_password(wrong_code, "a-password")) fails _
    expect chose_password("ann", since).send(Server.account.me()).is_claimant
  })
}

test "a reference has up to 30 characters, and one has to be visible" with scenarios, test_tabs {
  play(() => {
    tab = added("sam", :staff).0.open_tab("/claimants")
    tab.click("Add a claimant")
    tab.type("Full name", "Dee")
    tab.type("Email", "dee@example.com")
    tab.type("Claim reference", each("D".repeat(31), "\u{200b}"))
    tab.click("Add claimant")
    expect tab.is_visible("Enter a reference of up to 30 characters.")
    tab.type("Claim reference", "D".repeat(30))
    tab.click("Add claimant")
    expect tab.is_visible("Claim {"D".repeat(30)}, dee@example.com")
  })
}

test "correcting a name before the link is used mails a new link, and renames the account"
    with scenarios {
  play(() => {
    ((sam, _), since) = (added("sam", :staff), checkpoint())
    saved = details("Dee", "D1", "dee")
    line_id = sam.send(Server.onboarding.add(saved))
    first_code = mailed_code("dee", since)
    _ = sam.send(
      Server.onboarding.correct(line_id, Edit.of(saved, details("Dee Fox", "D1", "dee")))
    )
    wait_for_mail()
    expect mail_to("dee", since).size == 2
    expect anonymous().send(Server.reset.set_password(first_code, "a-password")) fails _
    expect chose_password("dee", since).send(Server.account.me()).name == "Dee Fox"
  })
}

test "a choice made at the wrong address doesn't tell the claimant how many are waiting"
    with scenarios {
  play(() => {
    (office, bo) = (Office(), joined("bo"))
    office.ask(["1?", "2?", "3?"])
    office.ann.send(Server.preferences.show_count(true))
    office.correct(_ => details("Bo Chan", "A1", "bo"))
    bo.send(Server.preferences.set_limit(1))
    expect bo.send(Server.desk.get(office.line_id)).waiting_count is none
  })
}
