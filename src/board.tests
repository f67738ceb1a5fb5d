import tasks
import test_tabs { css }
import server/scenarios { wait }
import ./asking
import ./main { play }
import ./office { Office }
import ./preferences

with scenarios

test "two teams share one limit, and see each other's questions" with test_tabs {
  play(() => {
    office = Office(limit: 2)
    office.ask(["Do you pay rent?"])
    wait(48h)
    tab = office.tia.open_tab("/claimants/{office.line_id}")
    expect tab.texts(css("#forecast")) == ["They have room, so it will reach them straight away."]
    for question in ["Who is your doctor?", "Can you travel?", "Do you cook?"] {
      tab.type("Question", question)
      tab.type("Days to reply", "21")
      tab.click("Add to the line")
    }

    expect tab.texts(css("#open h3")) == ["Do you pay rent?", "Who is your doctor?"]
    expect tab.texts(css("#open .badge")) == ["Payments", "Health"]
    expect tab.texts(css("#open .status"))
      == ["Reply by 15 Mar 2027, 12 days left", "Reply by 24 Mar 2027, 21 days left"]
    expect tab.is_visible("2 open, and their limit is 2")
    expect tab.texts(css("#waiting h3")) == ["Can you travel?", "Do you cook?"]
    expect tab.texts(css("#waiting .status"))
      == ["Next in line, then 21 days to reply", "1 ahead in line, then 21 days to reply"]
    expect tab.has_text(css("#forecast"), "after 3 more replies")
  })
}

test "an open question becomes overdue, and one that's waiting never does" with test_tabs {
  play(() => {
    office = Office(limit: 1)
    office.ask(["First?", "Second?"])
    wait(24h * 14)
    tab = office.sam.open_tab("/claimants/{office.line_id}")
    expect tab.is_visible("Reply by 15 Mar 2027, due today")
      and tab.count(css(".status.danger")) == 0
    tab.close()
    wait(24h * 3)
    expect office.sam.open_tab("/claimants/{office.line_id}").texts(css(".entry .status"))
      == ["Reply by 15 Mar 2027, 3 days overdue", "Next in line, then 14 days to reply"]
  })
}

test "a mistake in a question is explained, and what was typed stays" with test_tabs {
  play(() => {
    office = Office(limit: 1)
    office.ask(["Do you pay rent?"])
    tab = office.tia.open_tab("/claimants/{office.line_id}")
    tab.type("Question", "do you pay RENT? ")
    tab.type("Days to reply", "2")
    tab.click("Add to the line")
    expect tab.is_visible("Give them from 7 to 28 days.")
    tab.type("Days to reply", "7")
    tab.click("Add to the line")
    expect tab.is_visible("Payments has already asked that, as question 1.")
    expect tab.value("Question") == "do you pay RENT? "
  })
}

test "staff who all ask at once don't pass the limit between them" {
  play(() => {
    office = Office(limit: 2)
    simulate(only: [], () => {
      _ = tasks.map_index(6, i => {
        asker = if i % 2 == 0 { office.sam } else { office.tia }
        asker.send(Server.asking.ask(office.line_id, Wording { text: "Question {i}?" }))
      })

      expect office.numbers() == ([1, 2], [3, 4, 5, 6])
    })
  })
}

test "a question is added once, whatever the network does" with test_tabs {
  play(() => {
    office = Office(limit: 1)
    tab = office.sam.open_tab("/claimants/{office.line_id}")
    tab.type("Question", "Do you pay rent?")
    tab.set_network(each(:lost_request(1), :lost_reply(1), :repeat(5s)))
    tab.click("Add to the line")
    wait(45s)
    expect office.numbers() == ([1], []) and tab.value("Question") == ""
  })
}

test "the forecast counts the questions that are open beyond a lowered limit" with test_tabs {
  play(() => {
    office = Office(limit: 3)
    office.ask(["1?", "2?", "3?", "4?"])
    office.ann.send(Server.preferences.set_limit(1))
    tab = office.sam.open_tab("/claimants/{office.line_id}")
    expect tab.has_text(css("#forecast"), "after 4 more replies")
    expect tab.is_visible("3 open, and their limit is 1")
    expect (tab.count(css(".places > .filled")), tab.count(css(".places > .extra"))) == (3, 2)
  })
}

test "the board shows each question's kind of answer, at every stage" with test_tabs {
  play(() => {
    office = Office(limit: 1)
    office.ask(["Closed?"])
    office.ann.send(office.reply(1))
    _ = office.sam.send(Server.asking.ask(office.line_id, Wording {
      text: "Open?",
      kind: :yes_or_no,
    }))

    office.ask(["Waiting?"])
    expect office.tia.open_tab("/claimants/{office.line_id}").texts(css(".entry .kind"))
      == ["· answer yes or no", "· answer in their words", "· answer in their words"]
  })
}
