import calls { Seen }
import test_tabs { css }
import server/scenarios { TestClient, wait }
import ../share/wording { Wording }
import ./asking
import ./following
import ./main { play }
import ./office { Office }
import ./pages { texts_at }

with scenarios, test_tabs

// What's listed under "To deal with".
fn to_read(staff: TestClient) -> List<Text> { texts_at(staff, "/", "#to-read h3") }

test "a team sees its own replies and overdue questions, and never a waiting one as overdue" {
  play(() => {
    office = Office(limit: 3)
    office.ask(["1?", "2?"])
    _ = office.tia.send(Server.asking.ask(office.line_id, Wording { text: "Health's?" }))
    office.ask(["4?", "5?", "6?", "7?"])
    wait(24h * 16)
    office.ann.send(office.reply(1))

    sam = office.sam.open_tab("/")
    expect sam.texts(css(".stats dd")) == ["1", "2", "1", "3"]
    expect sam.texts(css("#to-read h3")) == ["1?"]
    expect sam.texts(css("#overdue h3")) == ["2?"] and sam.is_visible("2 days overdue")
    expect office.tia.open_tab("/").texts(css(".stats dd")) == ["0", "1", "1", "0"]
    sam.click("Done with question 1 for Ann Lee")
    expect sam.texts(css(".stats dd")) == ["0", "2", "1", "3"]
    expect office.sam.send(Server.following.mark_done(office.line_id, 2)) fails e
      and e.message == "That question hasn't been answered yet."
  })
}

test "a team whose repeat is withdrawn is told, and gets the original's answer" {
  play(() => {
    office = Office(limit: 1)
    office.ask(["Rent?"])
    _ = office.tia.send(Server.asking.ask(office.line_id, Wording { text: "What rent?" }))
    office.sam.send(office.withdrawal(2, repeat_of: 1))
    expect to_read(office.tia) == ["What rent?"]
    wait(1m)
    office.ann.send(office.reply(1))
    office.sam.send(Server.following.mark_done(office.line_id, 1))
    expect to_read(office.tia) == ["What rent?", "Rent?"] and to_read(office.sam).is_empty()
  })
}

test "a team that needs a colleague's question too is told if that's withdrawn" {
  play(() => {
    office = Office(limit: 1)
    office.ask(["Rent?"])
    tia = office.tia.open_tab("/claimants/{office.line_id}")
    tia.click("We need question 1 too")
    expect tia.texts(css(".byline .badge")) == ["Payments", "Health"]
    expect not tia.is_visible("We need question 1 too")
    office.sam.send(office.withdrawal(1))
    expect to_read(office.tia) == ["Rent?"] and to_read(office.sam).is_empty()
    expect office.tia.send(
      Server.following.need_too(office.line_id, Seen.of(office.gist(1)))
    ) fails e and e.message.contains("ask your own")
  })
}

test "the question that's longest overdue is listed first" {
  play(() => {
    office = Office(limit: 2)
    office.ask(["Slow?"])
    _ = office.sam.send(Server.asking.ask(office.line_id, Wording { text: "Quick?", days: 7 }))
    wait(24h * 15)
    expect office.sam.open_tab("/").texts(css("#overdue .status"))
      == ["8 days overdue", "1 day overdue"]
  })
}
