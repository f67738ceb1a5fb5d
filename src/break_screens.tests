// What the pages show before and during a break.
import calls { Seen }
import test_tabs { css }
import server/scenarios { TestClient, becomes_true, wait }
import ../share/wording { Wording }
import ./asking
import ./breaks { Case, on_break }
import ./days { date, march, wait_until }
import ./following
import ./helpers
import ./main { play }
import ./office { Office }
import ./onboarding
import ./pages { texts_at }
import ./preferences
import ./samples { address, details }
import ./users { joined }

with scenarios, test_tabs

test "a claimant sees the new dates before they confirm, and their page then leads with the break" {
  play(() => {
    var case = Case()
    case.go_to(march(13))
    case.office.ann.send(Server.preferences.set_limit(2))
    case.office.ann.send(Server.preferences.set_limit(1))
    case.go_to(march(16))
    tab = case.office.ann.open_tab("/")
    tab.click("Take a break")
    expect tab.is_visible("Any day from Wednesday 17 March to Tuesday 13 April.")
    expect tab.has_text(css("#breaks-left"), "3 breaks are left, counting this one.")
    tab.type("Day back", "2027-04-14")
    expect tab.count(css(".new-date")) == 0
    tab.type("Day back", "2027-03-23")
    expect tab.texts(css(".new-date .muted")) == ["1?", "2?"]
    expect tab.texts(css(".new-date strong")) == ["Tuesday 30 March", "Saturday 3 April"]
    expect case.office.reply_dates() == [march(15), march(27)]

    tab.click("Start the break")
    expect case.office.reply_dates() == [march(30), date(4, 3)]
    expect tab.texts(css("h1")) == ["On a break, back on Tuesday 23 March"]
    expect tab.is_visible("Ann Lee started it.") and not tab.is_visible("1?")
    expect tab.texts(css(".folded > summary")) == [
      "2 open questions can wait until after the break. The next reply date is Tuesday 30 March.",
    ]
    expect not tab.is_visible("Take a break") and tab.count(css("dialog")) == 0
  })
}

test "during a break, a question can be unfolded, given more time and answered" {
  play(() => {
    office = on_break(march(19)).office
    tab = office.ann.open_tab("/")
    tab.click(css(".folded > summary"))
    tab.click("I need more time")
    expect office.reply_dates() == [date(4, 5)]
    tab.type("Your answer", "Yes.")
    tab.click("Send reply")
    expect office.numbers() == ([], [2]) and tab.count(css(".folded")) == 0
    expect not tab.screen().contains("up to date")
  })
}

test "a half-written reply is still there when a break folds its question away, and after it" {
  play(() => {
    case = Case()
    tab = case.office.ann.open_tab("/")
    tab.type("Your answer", "I pay")
    case.bo.send(case.starting(march(8)))
    expect becomes_true(10s, () => tab.is_visible("bo (helper) started it."))
    tab.click(css(".folded > summary"))
    expect tab.value("Your answer") == "I pay"
    case.bo.send(case.ending(march(8)))
    expect becomes_true(10s, () => tab.is_visible("One question to answer"))
    expect tab.value("Your answer") == "I pay"
  })
}

test "a helper makes a break longer, and only the claimant is offered its end" {
  play(() => {
    case = on_break(march(12))
    bo = case.bo.open_tab("/helping/{case.office.line_id}")
    expect bo.is_visible("Ann Lee started it.") and not bo.is_visible("End the break")
    bo.click("Make it longer")
    expect bo.is_visible("Any day from Saturday 13 March to Friday 2 April.")
    expect bo.is_visible("This doesn't count as another break. 2 breaks are left.")
    bo.type("Day back", "2027-04-02")
    expect bo.texts(css(".new-date strong")) == ["Monday 12 April"]
    bo.click("Save this day")
    expect bo.texts(css("h1")) == ["On a break, back on Friday 2 April"]
    expect not bo.is_visible("Make it longer") and bo.count(css("dialog")) == 0

    ann = case.office.ann.open_tab("/")
    ann.click("End the break")
    ann.click("End it now")
    expect ann.texts(css("h1")) == ["One question to answer"]
    expect ann.has_text(css(".reply-date"), "Monday 12 April")
  })
}

test "during staff's break, both see the count and can make it longer, but only she can end it" {
  play(() => {
    case = Case()
    Office { sam, ann, line_id, .. } = case.office
    ann.send(Server.preferences.show_count(true))
    sam.send(case.starting(march(8)))
    for (tab, may_end) in [
      (ann.open_tab("/"), true),
      (case.bo.open_tab("/helping/{line_id}"), false),
    ] {
      expect tab.has_text(css("#waiting-count"), "1 more question is waiting in line")
      expect tab.has_text(css(".folded > summary"), "The next reply date is Monday 22 March.")
      expect tab.is_visible("Make it longer") and tab.is_visible("End the break") == may_end
    }
  })
}

test "with no breaks left, the offer says when there will be another" {
  play(() => {
    case = Case()
    for _ in 0..3 {
      case.bo.send(case.starting(march(2)))
      case.bo.send(case.ending(march(2)))
    }

    tab = case.office.ann.open_tab("/")
    tab.click("Take a break")
    expect tab.has_text(css("dialog"), "another on Tuesday 29 February 2028. The office can give")
    expect not tab.is_visible("Start the break")
  })
}

test "an offer that was left open past midnight shows the dates again before it's taken" {
  play(() => {
    case = Case()
    wait_until(march(1), 23h + 59m)
    tab = case.office.ann.open_tab("/")
    tab.click("Take a break")
    tab.type("Day back", "2027-03-08")
    expect tab.texts(css(".new-date strong")) == ["Monday 22 March"]
    wait(2m)
    tab.click("Start the break")
    expect case.office.reply_dates() == [march(15)]
    expect tab.texts(css(".new-date strong")) == ["Sunday 21 March"]
    tab.click("Start the break")
    expect case.office.reply_dates() == [march(21)]
  })
}

test "a page that's open shows the questions again as the break runs out" {
  play(() => {
    office = on_break(march(6)).office
    wait_until(march(5), 23h + 59m)
    tab = office.ann.open_tab("/")
    expect tab.texts(css("h1")) == ["On a break, back on Saturday 6 March"]
    expect becomes_true(2m, () => tab.texts(css("h1")) == ["One question to answer"])
  })
}

test "a helper's break is signed on every page, even once they've gone, and nothing is overdue" {
  play(() => {
    var case = Case()
    case.go_to(march(20))
    Office { ann, sam, line_id, .. } = case.office
    expect case.office.screen("/claimants").contains("Overdue")
    case.bo.send(case.starting(march(30)))
    expect not case.bo.open_tab("/").screen().contains(" was ")
    ann.send(Server.helpers.remove(address("bo")))
    wait_until(march(29), 22h)

    page = ann.open_tab("/")
    expect page.is_visible("bo (helper) started it.")
    expect page.has_text(css(".folded > summary"), "The next reply date is Tuesday 6 April.")
    board = sam.open_tab("/claimants/{line_id}")
    expect board.texts(css("#on-break > p"))
      == ["On a break, back on Tuesday 30 March. bo (helper) started it."]
    expect board.texts(css("#open .status")) == ["Reply by 6 Apr 2027, 8 days left"]
    expect board.is_visible("Make it longer") and not board.is_visible("End the break")
    expect sam.open_tab("/claimants").texts(css("tbody .badge")) == ["On a break"]
    expect sam.open_tab("/").is_visible("Nothing is overdue.")
  })
}

test "staff start and end a break from the board, which says that a new question will wait" {
  play(() => {
    office = Office()
    tab = office.sam.open_tab("/claimants/{office.line_id}")
    expect not tab.is_visible("Give them a break")
    office.ann.send(Server.preferences.set_limit(1))
    expect becomes_true(10s, () => tab.is_visible("Give them a break"))
    tab.click("Give them a break")
    expect tab.is_visible("Any day from Tuesday 2 March to Sunday 30 May.")
    expect tab.count(css("#breaks-left")) == 0
    tab.type("Day back", "2027-05-30")
    tab.click("Start the break")
    expect tab.texts(css("#forecast")) == ["It will wait while they're on a break."]
    expect not tab.screen().contains("straight away") and not tab.is_visible("Make it longer")
    expect office.ann.open_tab("/").is_visible("sam at the office started it.")

    office.ask(["Rent?"])
    tia = office.tia.open_tab("/claimants/{office.line_id}")
    tia.click("End the break")
    tia.click("End it now")
    expect tia.texts(css("#open h3")) == ["Rent?"] and tia.count(css("#on-break")) == 0
  })
}

test "the table has the day back, with any \"Can't sign in\" beside it, and filters by breaks" {
  play(() => {
    office = on_break(march(19)).office
    _ = joined("cy")
    _ = office.sam.send(Server.onboarding.add(details("Cy", "C1", "cy")))
    is_disabled = each(false, true)
    if is_disabled { office.sam.send(office.disabling("ann")) }
    tab = office.sam.open_tab("/claimants")
    expect tab.texts(css(".back-on")) == ["back on 19 Mar 2027"]
    expect tab.texts(css("tbody .row-link")) == ["Ann Lee", "Cy"]
    tab.click(css("button:not(th button)", text: "Status"))
    tab.click(css("label", showing: "On a break"))
    expect tab.texts(css("tbody .row-link")) == ["Ann Lee"]
    expect tab.texts(css("tbody .badge"))
      == if is_disabled { ["On a break", "Can't sign in"] } else { ["On a break"] }
  })
}

fn away(staff: TestClient) -> List<Text> { texts_at(staff, "/", "#away .entry > *") }

test "an inbox lists those on a break whose answer the team still needs, soonest back first" {
  play(() => {
    Case { office, bo } = on_break(march(19))
    expect away(office.sam) == ["Ann Lee", "Back on 19 Mar 2027"] and away(office.tia).is_empty()
    bo.send(office.reply(1))
    for (name, back_on) in [("cy", 26), ("di", 12)] {
      claimant = joined(name)
      line_id = office.sam.send(Server.onboarding.add(details(name, name, name)))
      claimant.send(Server.preferences.set_limit(1))
      _ = office.sam.send(Server.asking.ask(line_id, Wording { text: "Rent?" }))
      claimant.send(Server.breaks.start(line_id, march(back_on), Seen.of(march(5))))
    }

    expect away(office.sam) == [
      "di",
      "Back on 12 Mar 2027",
      "Ann Lee",
      "Back on 19 Mar 2027",
      "cy",
      "Back on 26 Mar 2027",
    ]
    office.tia.send(Server.following.need_too(office.line_id, Seen.of(office.gist(2))))
    expect away(office.tia) == ["Ann Lee", "Back on 19 Mar 2027"]

    // Ann's reply is still in the inbox, but nothing more is needed from her. Di is back.
    office.sam.send(office.withdrawal(2))
    wait_until(march(12))
    expect away(office.sam) == ["cy", "Back on 26 Mar 2027"] and away(office.tia).is_empty()
  })
}

test "a helper's list says who is on a break, until the day back begins" {
  play(() => {
    Case { office, bo } = on_break(march(19))
    cy = joined("cy")
    line_id = office.sam.send(Server.onboarding.add(details("Cy", "C1", "cy")))
    cy.send(Server.preferences.set_limit(1))
    cy.send(Server.helpers.invite(address("bo")))
    bo.send(Server.helpers.accept(line_id, "bo"))

    wait_until(march(18), 23h + 59m)
    tab = bo.open_tab(each("/", "/helping"))
    expect tab.texts(css(".helped :is(h2, strong)"))
      == ["Ann Lee", "On a break, back on Friday 19 March.", "Cy"]
    expect becomes_true(2m, () => tab.texts(css(".helped :is(h2, strong)")) == ["Ann Lee", "Cy"])
  })
}
