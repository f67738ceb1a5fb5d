import test_tabs { css }
import server/scenarios { wait }
import ./days { march }
import ./main { play }
import ./office { Office }

with scenarios

test "a claimant can take two more weeks, and after that staff can give more" with test_tabs {
  play(() => {
    office = Office(limit: 1)
    office.ask(["First?"])
    ann = office.ann.open_tab("/")
    ann.click("I need more time")
    expect ann.is_visible("Please reply by Monday 22 March (21 days left).")
    ann.click("I need more time")
    expect ann.is_visible("Please reply by Monday 29 March (28 days left).")
    expect not ann.is_visible("I need more time")
    expect office.ann.send(Server.more_time.add_week(office.line_id, 1, Seen.of(march(29)))) fails e
      and e.message.contains("moved twice")

    sam = office.sam.open_tab("/claimants/{office.line_id}")
    sam.click("Give another week for question 1")
    expect sam.texts(css("#open .status")) == ["Reply by 5 Apr 2027, 35 days left"]
  })
}

test "once the date has passed, the week is counted from today" {
  play(() => {
    office = Office(limit: 1)
    office.ask(["First?"])
    wait(24h * 23)
    expect office.ann.send(Server.more_time.add_week(office.line_id, 1, Seen.of(march(15))))
      == march(31)
  })
}

test "two presses on the same date add one week, and a waiting question has none to move" {
  play(() => {
    office = Office(limit: 1)
    office.ask(["First?", "Second?"])
    first = Server.more_time.add_week(office.line_id, 1, Seen.of(march(15)))
    expect office.helper("bo").send(first) == march(22)
    expect office.ann.send(first) fails e and e.message == "Someone has just moved that reply date."
    expect office.sam.send(Server.more_time.add_week(office.line_id, 2, Seen.of(march(15)))) fails e
      and e.kind is :invalid
  })
}
