// What staff are told when a notice doesn't go.
import test_tabs { css }
import server/scenarios {
  Behavior, PeerResponse, checkpoint, kill, start, set_peer, set_peer_behavior, wait,
}
import ./helpers
import ./line { address }
import ./main { play }
import ./office { Office }

with scenarios, test_tabs

fn warnings(office: Office) -> List<Text> {
  tab = office.sam.open_tab("/claimants/{office.line_id}")
  texts = tab.texts(css(".mail-failure"))
  tab.close()
  texts
}

fn refuse_mail_to(name: Str) {
  set_peer_behavior("smtp", Behavior { response: :status(550), path: "{name}@example.com" })
}

// Bo is Ann's helper, and his invitation has gone.
fn office_with_helper() -> Office {
  office = Office(limit: 5)
  _ = office.helper("bo")
  wait(1m)
  office
}

fn ask_and_wait(office: Office, text: Str) {
  office.ask([text])
  wait(15m)
}

test "the board says whose notice was refused and when, until a later one to them goes" {
  play(() => {
    office = office_with_helper()
    refuse_mail_to("ann")
    ask_and_wait(office, "Rent?")
    wait(24h)
    expect warnings(office) == ["The mail to the claimant failed on 1 Mar 2027."]
    expect office.screen("/claimants/{office.line_id}").contains("Reply by 15 Mar 2027")

    set_peer("smtp", :ok)
    ask_and_wait(office, "Doctor?")
    expect warnings(office).is_empty()
  })
}

const relay_faults: List<PeerResponse> = [
  :ok, :status(550), :status(554), :status(451), :status(421), :down, :drop, :stall,
]

test "whatever the relay does, each of them gets their notice or the board says that they didn't" {
  set_time_limit(5m)
  play(() => {
    (office, since) = (office_with_helper(), checkpoint())
    set_peer("smtp", relay_faults[each(0..relay_faults.size)], optional: true)
    ask_and_wait(office, "Rent?")
    kill()
    start([])
    if each("lasts", "passes") == "passes" { set_peer("smtp", :ok, optional: true) }
    wait(24h * 4)

    shown = warnings(office)
    for (name, whose) in [("ann", "the claimant"), ("bo", "their helper")] {
      was_taken = not since.outgoing_calls("MAIL {name}@example.com").is_empty()
      expect shown.any(it => it.contains(whose)) != was_taken
    }
  })
}

test "a helper's warning is theirs alone, and leaves with them" {
  play(() => {
    office = office_with_helper()
    refuse_mail_to("bo")
    ask_and_wait(office, "Rent?")
    expect warnings(office) == ["The mail to their helper failed on 1 Mar 2027."]
    office.ann.send(Server.helpers.remove(address("bo")))
    expect warnings(office).is_empty()
    _ = office.helper("cy")
    expect warnings(office).is_empty()
  })
}
