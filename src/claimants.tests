import test_tabs
import server/scenarios { wait }
import ./main { play }
import ./office { Office }
import ./onboarding
import ./pages { texts_at }
import ./preferences
import ./samples { details }

test "the table shows how each claimant's line stands" with scenarios, test_tabs {
  play(() => {
    office = Office(limit: 2)
    _ = (office.helper("bo"), office.sam.send(Server.onboarding.add(details("Cy", "C1", "cy"))))
    expect cells(office)[2..6] == ["Has room", "0 of 2", "0", ""]
    office.ask(["1?"])
    wait(24h)
    office.ask(["2?", "3?", "4?", "5?"])
    expect cells(office)[..7]
      == ["Ann Lee", "A1", "At their limit", "2 of 2", "3", "15 Mar 2027", "bo"]
    expect cells(office)[7..] == ["Cy", "C1", "Not started", "", "0", "", ""]
    wait(24h * 14)
    expect cells(office)[2] == "Overdue"
  })
}

test "the table gives the limit apart when more are open than that" with scenarios, test_tabs {
  play(() => {
    office = Office(limit: 1)
    office.ann.send(Server.preferences.set_limit(3))
    office.ask(["1?", "2?", "3?"])
    office.ann.send(Server.preferences.set_limit(1))
    expect cells(office)[3] == "3 (limit 1)"
    office.ann.send(office.reply(1))
    expect cells(office)[3] == "2 (limit 1)"
    office.ann.send(office.reply(2))
    expect cells(office)[3] == "1 of 1"
  })
}

fn cells(office: Office) -> List<Text> { texts_at(office.tia, "/claimants", "tbody td") }
