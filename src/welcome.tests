// The mail to someone who could already sign in when a claim was put on their account.
import calls { Edit }
import server/scenarios { Checkpoint, OutgoingCall, checkpoint, wait }
import ./account { joined }
import ./claimants
import ./line { details }
import ./main { play }
import ./office { Office }

with scenarios

// Waits for any mail that's due, and returns what has gone to this person.
fn mail_to(name: Str, since: Checkpoint) -> List<OutgoingCall> {
  wait(15m)
  since.outgoing_calls("MAIL {name}@example.com")
}

test "someone who already has an account is mailed once to choose a limit" {
  play(() => {
    (office, _) = (Office(), joined("bo"))
    (since, saved) = (checkpoint(), details("Bo Chan", "QX77", "bo"))
    line_id = if each("added", "corrected") == "added" {
      office.sam.send(Server.claimants.add(saved))
    } else {
      change = Edit.of(office.board().details, saved)
      _ = office.sam.send(Server.claimants.correct(office.line_id, change))
      office.line_id
    }

    [mail] = mail_to("bo", since) else panic("Bo should get one mail")
    expect mail.body.contains("sign in and choose")
    expect not mail.contains("Chan") and not mail.contains("QX77")

    renaming = Edit.of(saved, details("Bo Chen", "QX77", "bo"))
    _ = office.sam.send(Server.claimants.correct(line_id, renaming))
    expect mail_to("bo", since).size == 1
  })
}
