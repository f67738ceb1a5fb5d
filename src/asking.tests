import test_tabs { css }
import server/scenarios
import ./main { play }
import ./office { Office }

with scenarios

test "an urgent question moves to the front, but still waits for room" with test_tabs {
  play(() => {
    office = Office(limit: 1)
    office.ask(["1?", "2?", "3?", "4?"])
    tab = office.tia.open_tab("/claimants/{office.line_id}")
    tab.click("Move question 4 to the front")
    expect tab.texts(css("#waiting h3")) == ["4?", "2?", "3?"]
    expect tab.texts(css("#open h3")) == ["1?"] and tab.is_visible("Moved up by tia")
    office.ann.send(office.reply(1))
    expect office.numbers() == ([4], [2, 3])
    expect office.tia.send(Server.asking.move_to_front(office.line_id, 4)) fails e
      and e.message.contains("no longer waiting")
  })
}

test "a team rewords its own question, until that reaches the claimant" with test_tabs {
  play(() => {
    office = Office(limit: 1)
    office.ask(["1?", "Domicile?"])
    expect not office.tia.open_tab("/claimants/{office.line_id}").is_visible("Reword question 2")
    change = Edit.of(Wording { text: "Domicile?" }, Wording { text: "Address?" })
    expect office.tia.send(Server.asking.reword(office.line_id, 2, change)) fails e
      and e.message == "Only Payments can reword that question."

    stale_withdrawal = office.withdrawal(2)
    tab = office.sam.open_tab("/claimants/{office.line_id}")
    tab.click("Reword question 2")
    tab.type(css("dialog textarea[required]"), "Where do you live?")
    tab.click("Save wording")
    expect tab.texts(css("#waiting h3")) == ["Where do you live?"]
    expect office.tia.send(stale_withdrawal) fails e and e.code == "changed_elsewhere"

    office.ann.send(office.reply(1))
    expect office.sam.send(Server.asking.reword(office.line_id, 2, change)) fails e
      and e.message.contains("no longer waiting")
  })
}

test "as staff type, they're shown like questions and answers, but not withdrawn ones"
    with test_tabs {
  play(() => {
    office = Office(limit: 1)
    office.ask([
      "How much rent do you pay?",
      "Who is your doctor?",
      "Has your rent gone up?",
      "Rent?",
    ])
    office.ann.send(office.reply(1, "£540"))
    office.sam.send(office.withdrawal(4))
    tab = office.tia.open_tab("/claimants/{office.line_id}")
    expect tab.count(css(".similar-question")) == 0
    tab.type("Question", "What is your rent?")
    expect tab.texts(css(".similar-question > p > strong"))
      == ["Has your rent gone up?", "How much rent do you pay?"]
    expect tab.has_text(css(".similar"), "£540")
  })
}

test "a question has up to 300 characters and its reason 600, however many bytes those take"
    with test_tabs {
  play(() => {
    office = Office(limit: 1)
    tab = office.sam.open_tab("/claimants/{office.line_id}")
    for (text, why, refusal) in [
      (301, 600, "Ask one thing, in up to 300 characters."),
      (300, 601, "Keep this to 600 characters."),
    ] {
      tab.type("Question", "é".repeat(text))
      tab.type("Why we're asking (optional)", "é".repeat(why))
      tab.click("Add to the line")
      expect tab.is_visible(refusal) and office.numbers() == ([], [])
    }

    tab.type("Why we're asking (optional)", "é".repeat(600))
    tab.click("Add to the line")
    expect office.board().open.map(it => it.wording)
      == [Wording { text: "é".repeat(300), why: "é".repeat(600) }]
  })
}
