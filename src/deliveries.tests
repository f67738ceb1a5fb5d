// What staff are told when a notice doesn't go.
import test_tabs
import server/scenarios {
  Behavior, PeerResponse, checkpoint, kill, start, set_peer, set_peer_behavior, wait,
}
import ../share/wording { Wording }
import ./asking
import ./board
import ./days { march }
import ./helpers
import ./mailbox { mail_to }
import ./main { play }
import ./office { Office }
import ./onboarding
import ./pages { texts_at }
import ./preferences
import ./samples { address, details }
import ./users { joined }

with scenarios, test_tabs

fn warnings(office: Office) -> List<Text> {
  texts_at(office.sam, "/claimants/{office.line_id}", ".mail-failure")
}

fn refuse_mail_to(name: Str) {
  set_peer_behavior("smtp", Behavior { response: :status(550), path: "{name}@example.com" })
}

// Bo is Ann's helper, and his invitation has gone.
fn office_with_helper() -> Office {
  office = Office(limit: 5)
  _ = office.helper("bo")
  wait(1m)
  office
}

fn ask_and_wait(office: Office, text: Str) {
  office.ask([text])
  wait(15m)
}

test "the board says whose notice was refused and when, until a later one to them goes" {
  play(() => {
    office = office_with_helper()
    refuse_mail_to("ann")
    ask_and_wait(office, "Rent?")
    wait(24h)
    expect warnings(office) == ["The mail to the claimant failed on 1 Mar 2027."]
    expect office.screen("/claimants/{office.line_id}").contains("Reply by 15 Mar 2027")

    set_peer("smtp", :ok)
    ask_and_wait(office, "Doctor?")
    expect warnings(office).is_empty()
  })
}

const relay_faults: List<PeerResponse> = [
  :ok, :status(550), :status(554), :status(451), :status(421), :down, :drop, :stall,
]

test "whatever the relay does, each of them gets their notice or the board says that they didn't" {
  set_time_limit(5m)
  play(() => {
    (office, since) = (office_with_helper(), checkpoint())
    (fault, lasts) = (relay_faults[each(0..relay_faults.size)], each(true, false))
    set_peer("smtp", fault, optional: true)
    ask_and_wait(office, "Rent?")
    kill()
    start([])
    if not lasts { set_peer("smtp", :ok, optional: true) }
    wait(24h * 4)

    // These two relays keep the mail but never say so, which leaves it to be given up.
    is_unconfirmed = lasts and fault is :drop | :stall
    shown = warnings(office)
    for (name, whose) in [("ann", "the claimant"), ("bo", "their helper")] {
      was_taken = not mail_to(name, since).is_empty()
      expect shown.any(it => it.contains(whose)) == (is_unconfirmed or not was_taken)
    }
  })
}

// The queue holds back its other mail while the relay is out, and tries only eight at a time.
test "after a long outage, every claimant's board has its warning" {
  set_time_limit(5m)
  play(() => {
    var line_ids = List<Text>()
    sam = Office().sam
    for i in 0..12 {
      claimant = joined("c{i}")
      line_ids.push(sam.send(Server.onboarding.add(details("C", "C{i}", "c{i}"))))
      claimant.send(Server.preferences.set_limit(1))
    }

    wait(1m)
    set_peer("smtp", each(:down, :stall))
    for id in line_ids {
      _ = sam.send(Server.asking.ask(id, Wording { text: "Rent?" }))
    }

    wait(24h * 4, jumps: 1_000)
    for id in line_ids {
      expect sam.send(Server.board.get(id)).claimants_mail_failed_on is not none
    }
  })
}

test "a helper's warning is theirs alone, and leaves with them" {
  play(() => {
    office = office_with_helper()
    refuse_mail_to("bo")
    ask_and_wait(office, "Rent?")
    expect warnings(office) == ["The mail to their helper failed on 1 Mar 2027."]
    office.ann.send(Server.helpers.remove(address("bo")))
    expect warnings(office).is_empty()
    _ = office.helper("cy")
    expect warnings(office).is_empty()
  })
}

test "a notice that's given up after a later one has gone brings no warning" {
  var db = State {}
  first = Sending { address: address("ann"), queued_at: march(1).start_of_day(), was_taken: false }
  second = Sending { ..first, queued_at: march(2).start_of_day(), was_taken: true }
  record(edit db, "line", second, second.queued_at)
  record(edit db, "line", first, march(4).start_of_day())
  expect failed_on(db, "line", first.address) is none

  third = Sending { ..first, queued_at: march(5).start_of_day() }
  record(edit db, "line", third, march(8).start_of_day())
  expect failed_on(db, "line", first.address) == march(8)
  expect failed_on(db, "another line", first.address) is none
}

test "the board also says when the mail that asks a claimant to start was refused" {
  play(() => {
    (office, _) = (Office(), joined("bo"))
    refuse_mail_to("bo")
    line_id = office.sam.send(Server.onboarding.add(details("Bo", "B1", "bo")))
    wait(1m)
    expect office.sam.send(Server.board.get(line_id)).claimants_mail_failed_on == march(1)
  })
}
