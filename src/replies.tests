import test_tabs { css }
import server/backend { fake_user }
import server/private_rows { Private }
import server/saved_state { fake_tx }
import server/scenarios { kill, start, wait }
import ../share/wording { Wording }
import ./asking
import ./days { march }
import ./line { Helper }
import ./main { play }
import ./office { Office }
import ./preferences
import ./question { HelperAccount }
import ./samples { address, sample_line }
import ./users { joined }

with scenarios

test "answering one brings up the next, with its full time from that day" with test_tabs {
  play(() => {
    office = Office(limit: 1)
    office.ask(["First?", "Second?"])
    wait(24h * 20)
    tab = office.ann.open_tab("/")
    expect tab.is_visible("The reply date was Monday 15 March. You can still answer.")
    tab.click("Send reply")
    expect tab.is_visible("Write your answer first.")
    tab.type("Your answer", "Since 2019.")
    tab.click("Send reply")
    expect tab.is_visible("Thank you. Your reply has gone to Payments.")
    expect tab.texts(css(".question h2")) == ["Second?"] and tab.value("Your answer") == ""
    expect tab.is_visible("Please reply by Sunday 4 April (14 days left).")
  })
}

test "a yes-or-no question needs a choice, and any question can be sent back" with test_tabs {
  play(() => {
    office = Office(limit: 1)
    rent = Wording { text: "Do you pay rent?", kind: :yes_or_no }
    _ = office.sam.send(Server.asking.ask(office.line_id, rent))
    office.ask(["State your domicile."])
    tab = office.ann.open_tab("/")
    tab.click("Send reply")
    expect tab.has_text(css("form"), "Choose Yes, No or Not sure.")
    tab.click("Not sure")
    tab.click("Send reply")
    tab.click("I don't understand this")
    tab.click("Send it back")
    expect tab.is_visible("Nothing to answer")
    expect office.sam.open_tab("/").texts(css(".reply strong"))
      == ["Not sure", "I don't understand the question"]
  })
}

test "a half-written reply is still there after a reload" with test_tabs {
  play(() => {
    office = Office(limit: 1)
    office.ask(["First?"])
    tab = office.ann.open_tab("/")
    tab.type("Your answer", "On a good day I can")
    wait(5s)
    tab.reload()
    expect tab.value("Your answer") == "On a good day I can"
  })
}

test "after lowering their limit, a claimant gets nothing new until they're under it" {
  play(() => {
    office = Office(limit: 3)
    office.ask(["1?", "2?", "3?", "4?", "5?"])
    office.ann.send(Server.preferences.set_limit(1))
    office.ann.send(office.reply(2))
    office.ann.send(office.reply(1))
    expect office.numbers() == ([3], [4, 5])
    office.ann.send(office.reply(3))
    expect office.numbers() == ([4], [5])
  })
}

test "only an open question can be answered, once, and not by staff or a stranger" {
  play(() => {
    office = Office(limit: 1)
    office.ask(["1?", "2?", "3?"])
    expect office.sam.send(office.reply(1)) fails e and e.kind is :forbidden
    expect joined("mal").send(office.reply(1)) fails e and e.kind is :not_found
    office.ann.send(office.reply(1))
    expect office.ann.send(office.reply(each(1, 3, 99))) fails e
      and e.message.contains("no longer needs a reply")
    expect office.numbers() == ([2], [3])
  })
}

test "a reply brings up just one question, even if the server crashes and it's sent again" {
  play(() => {
    office = Office(limit: 1)
    office.ask(["1?", "2?", "3?"])
    same_call = office.ann.with_header("idempotency-key", "first-reply")
    _ = simulate(() => same_call.post_call(office.reply(1)))
    same_call.send(office.reply(1))
    kill()
    start([])
    expect office.numbers() == ([2], [3])
  })
}

test "a reply from the page is saved once, whatever the network does" with test_tabs {
  play(() => {
    office = Office(limit: 1)
    office.ask(["First?", "Second?", "Third?"])
    tab = office.ann.open_tab("/")
    tab.type("Your answer", "Since 2019.")
    tab.set_network(each(:lost_request(1), :lost_reply(1), :repeat(5s)))
    tab.click("Send reply")
    wait(45s)
    expect office.numbers() == ([2], [3]) and not tab.has_text(css("body"), "no longer needs")
    expect tab.texts(css(".question h2")) == ["Second?"] and tab.value("Your answer") == ""
  })
}

test "what's typed for a question that's then withdrawn doesn't go to the next one" with test_tabs {
  play(() => {
    office = Office(limit: 1)
    office.ask(["First?", "Second?"])
    tab = office.ann.open_tab("/")
    tab.type("Your answer", "About the first")
    wait(5s)
    office.tia.send(office.withdrawal(1))
    wait(10s)
    expect tab.texts(css(".question h2")) == ["Second?"]
    expect tab.value(css(".question textarea")) == ""
    expect tab.has_text(css("body"), "About the first")
  })
}

test "a helper who accepted without a name, under an earlier release, is told why they can't reply" {
  nameless = Helper { email: address("bo"), account: HelperAccount { id: "bo", name: "\u{3164}" } }
  var db = State {}, sender = each("ann", "bo"), tx = fake_tx(sender, march(2).start_of_day())
  db.lines.put("line", Private("line", Line { ..sample_line(1, 1), helper: nameless }))
  reply = NewReply {
    line_id: "line",
    number: 1,
    answer: Answer { text: "Because." },
    files: Uploads { files: [] },
  }

  if sender == "bo" {
    expect reply.save(fake_user(sender), edit db, edit tx, []) fails calls.CallError(e)
      and e.message.contains("invited again")
  } else {
    reply.save(fake_user(sender), edit db, edit tx, [])
    expect db.closed.size() == 1
  }
}

test "an answer has up to 5,000 characters, however many bytes those take" with test_tabs {
  play(() => {
    office = Office(limit: 1)
    office.ask(["Why?"])
    tab = office.ann.open_tab("/")
    tab.paste("Your answer", "é".repeat(5_001))
    tab.click("Send reply")
    expect tab.is_visible("Keep this to 5,000 characters.") and office.numbers() == ([1], [])
    tab.press_in("Your answer", "backspace")
    tab.click("Send reply")
    expect office.board().closed[0].stage is :closed(:replied(reply))
      and reply.answer.text == "é".repeat(5_000)
  })
}
