import server/scenarios { Checkpoint, checkpoint, last_as_reply, wait }
import ./helpers
import ./line { address }
import ./main { play }
import ./office { Office }

with scenarios

// Waits for any mail that's due, and returns how many have gone to Ann and to Bo.
pub fn mail_counts(since: Checkpoint) -> (Int, Int) {
  wait(15m)
  (
    since.outgoing_calls("MAIL ann@example.com").size,
    since.outgoing_calls("MAIL bo@example.com").size,
  )
}

test "questions that arrive together share one mail, and one that waits sends none" {
  play(() => {
    office = Office(limit: 2)
    _ = office.helper("bo")
    wait(1m)
    since = checkpoint()
    office.ask(["Rent?", "Doctor?"])
    expect mail_counts(since) == (1, 1)
    expect last_as_reply(since.outgoing_calls("MAIL ann@example.com")).body.lines() == [
      "When you're ready, sign in to read it and see its reply date.",
      "",
      "https://app.example",
    ]
    office.ask(["Travel?"])
    expect mail_counts(since) == (1, 1)

    // Ann sees the next question come up, so only Bo has to be told.
    office.ann.send(office.reply(1))
    expect mail_counts(since) == (1, 2)
  })
}

test "nobody is mailed about a question that's already gone, and a removed helper isn't at all" {
  play(() => {
    office = Office(limit: 1)
    _ = office.helper("bo")
    wait(1m)
    since = checkpoint()
    office.ask(["Rent?"])
    office.sam.send(office.withdrawal(1))
    expect mail_counts(since) == (0, 0)
    office.ask(["Doctor?"])
    office.ann.send(Server.helpers.remove(address("bo")))
    expect mail_counts(since) == (1, 0)
  })
}

test "someone who is asked to help is mailed that, and nothing else until they accept" {
  play(() => {
    office = Office(limit: 1)
    since = checkpoint()
    office.ann.send(Server.helpers.invite(address("bo")))
    office.ask(["Rent?"])
    expect mail_counts(since) == (1, 1)
    expect last_as_reply(since.outgoing_calls("MAIL bo@example.com")).body.contains("who has asked")
  })
}
