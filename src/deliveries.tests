// What staff are told when a notice doesn't go.
import test_tabs { css }
import server/scenarios { Behavior, set_peer, set_peer_behavior, wait }
import ./main { play }
import ./office { Office }

with scenarios, test_tabs

fn warnings(office: Office) -> List<Text> {
  tab = office.sam.open_tab("/claimants/{office.line_id}")
  texts = tab.texts(css(".mail-failure"))
  tab.close()
  texts
}

fn refuse_mail_to(name: Str) {
  set_peer_behavior("smtp", Behavior { response: :status(550), path: "{name}@example.com" })
}

// Bo is Ann's helper, and his invitation has gone.
fn office_with_helper() -> Office {
  office = Office(limit: 5)
  _ = office.helper("bo")
  wait(1m)
  office
}

fn ask_and_wait(office: Office, text: Str) {
  office.ask([text])
  wait(15m)
}

test "the board says whose notice was refused and when, until a later one to them goes" {
  play(() => {
    office = office_with_helper()
    refuse_mail_to("ann")
    ask_and_wait(office, "Rent?")
    wait(24h)
    expect warnings(office) == ["The mail to the claimant failed on 1 Mar 2027."]
    expect office.screen("/claimants/{office.line_id}").contains("Reply by 15 Mar 2027")

    set_peer("smtp", :ok)
    ask_and_wait(office, "Doctor?")
    expect warnings(office).is_empty()
  })
}
