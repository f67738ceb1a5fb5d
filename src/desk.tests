import test_tabs { css }
import server/scenarios { becomes_true, wait }
import ../share/limits { Limit }
import ./asking
import ./main { play }
import ./office { Office }
import ./preferences
import ./users { joined }

with scenarios

test "a claimant's time starts when they choose a limit, and not when staff ask" with test_tabs {
  play(() => {
    office = Office()
    office.ask(["First?", "Second?", "Third?"])
    wait(24h * 20)
    tab = office.ann.open_tab("/")
    expect tab.is_visible("Welcome, Ann Lee") and not tab.has_text(css("body"), "First?")
    tab.click("2")
    tab.click("Start")
    expect tab.is_visible("2 questions to answer")
    expect tab.texts(css(".question h2")) == ["First?", "Second?"]
    expect tab.texts(css(".reply-date p"))[0] == "Please reply by Sunday 4 April (14 days left)."
    expect not tab.has_text(css("body"), "Third?")
  })
}

test "a new question appears without a reload, and the soonest due is first" with test_tabs {
  play(() => {
    office = Office(limit: 2)
    tab = office.ann.open_tab("/")
    expect tab.is_visible("Nothing to answer")
    office.ask(["Slow?"])
    quick = Wording { text: "Quick?", why: "To book a visit.", days: 7 }
    _ = office.tia.send(Server.asking.ask(office.line_id, quick))
    expect becomes_true(10s, () => tab.texts(css(".question h2")) == ["Quick?", "Slow?"])
    expect tab.is_visible("From tia in Health")
    expect tab.is_visible("Why we're asking: To book a visit.")
  })
}

test "a higher limit brings up more, and a lower one folds the rest away" with test_tabs {
  play(() => {
    office = Office(limit: 1)
    office.ask(["First?", "Second?", "Third?", "Fourth?"])
    wait(24h)
    tab = office.ann.open_tab("/settings")
    tab.click("3")
    tab.click("Save limit")
    expect office.numbers() == ([1, 2, 3], [4])

    tab.click("1")
    tab.click("Save limit")
    tab.visit("/")
    expect office.numbers() == ([1, 2, 3], [4])
    expect tab.is_visible("First?") and not tab.is_visible("Second?")
    expect tab.texts(css(".folded > summary"))
      == ["2 more arrived before the limit was lowered. The next reply date is Tuesday 16 March."]
  })
}

test "a claimant is only told how many are waiting if they ask to be" with test_tabs {
  play(() => {
    office = Office(limit: 1)
    office.ask(["First?", "Second?", "Third?"])
    tab = office.ann.open_tab("/")
    expect tab.count(css("#waiting-count")) == 0
    tab.click("Your choices")
    tab.click("Show how many questions are waiting")
    tab.click("Questions")
    expect tab.has_text(css("#waiting-count"), "2 more questions are waiting in line.")
  })
}

test "someone with no claim is told what to do, and has no limit to set" with test_tabs {
  play(() => {
    bo = joined("bo")
    expect bo.open_tab("/").is_visible("Your account is ready")
    expect bo.send(Server.preferences.set_limit(2)) fails e and e.kind is :not_found
  })
}

test "a folded question that's late isn't said to be still to come" with test_tabs {
  play(() => {
    office = Office(limit: 2)
    office.ask(["First?", "Second?"])
    office.ann.send(Server.preferences.set_limit(1))
    wait(24h * 20)
    expect office.ann.open_tab("/").texts(css(".folded > summary")) == [
      "1 more arrived before the limit was lowered. The earliest reply date was Monday 15 March.",
    ]
  })
}

test "every screen of a claimant's or a helper's says whether a reply date has passed"
    with test_tabs {
  play(() => {
    office = Office(limit: 2)
    bo = office.helper("bo")
    office.ask(["First?", "Second?"])
    office.ann.send(Server.preferences.set_limit(each(1, 2)))
    days = each(14, 15)
    wait(24h * days)
    for (client, path) in [(office.ann, "/"), (bo, "/"), (bo, "/helping/{office.line_id}")] {
      screen = client.open_tab(path).screen()
      mentions = screen.split_text("Monday 15 March").list().size - 1
      in_the_past = screen.split_text("was Monday 15 March").list().size - 1
      expect mentions > 0 and in_the_past == if days > 14 { mentions } else { 0 }
    }
  })
}

test "the heading says how many are folded away, and how many of those are late" with test_tabs {
  play(() => {
    office = Office(limit: 3)
    for text in ["First?", "Second?", "Third?"] {
      office.ask([text])
      wait(24h)
    }

    // They're due on March 15, 16 and 17.
    cases: [(Limit, Int, List<Text>)] = [
      (1, 16, ["2 more are folded away below."]),
      (1, 17, ["2 more are folded away below. One of them is late."]),
      (1, 18, ["2 more are folded away below. 2 of them are late."]),
      (2, 17, ["1 more is folded away below."]),
      (2, 18, ["1 more is folded away below. It's late."]),
      (3, 18, []),
    ]

    (limit, day, expected) = cases[each(0..6)]
    office.ann.send(Server.preferences.set_limit(limit))
    wait(24h * (day - 4))
    expect office.ann.open_tab("/").texts(css("hgroup #folded-count")) == expected
  })
}
