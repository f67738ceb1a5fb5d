import server/scenarios { checkpoint, last_as_reply, wait }
import ./helpers
import ./mailbox { mail_counts, mail_to }
import ./main { play }
import ./office { Office }
import ./samples { address }

with scenarios

test "questions that arrive together share one mail, and one that waits sends none" {
  play(() => {
    office = Office(limit: 2)
    _ = office.helper("bo")
    wait(1m)
    since = checkpoint()
    office.ask(["Rent?", "Doctor?"])
    expect mail_counts(since) == (1, 1)
    expect last_as_reply(mail_to("ann", since)).body.lines() == [
      "When you're ready, sign in to read it and see its reply date.",
      "",
      "https://app.example",
    ]
    office.ask(["Travel?"])
    expect mail_counts(since) == (1, 1)

    // Ann sees the next question come up, so only Bo has to be told.
    office.ann.send(office.reply(1))
    expect mail_counts(since) == (1, 2)
  })
}

test "nobody is mailed about a question that's already gone, and a removed helper isn't at all" {
  play(() => {
    office = Office(limit: 1)
    _ = office.helper("bo")
    wait(1m)
    since = checkpoint()
    office.ask(["Rent?"])
    office.sam.send(office.withdrawal(1))
    expect mail_counts(since) == (0, 0)
    office.ask(["Doctor?"])
    office.ann.send(Server.helpers.remove(address("bo")))
    expect mail_counts(since) == (1, 0)
  })
}

test "someone who is asked to help is mailed that, and nothing else until they accept" {
  play(() => {
    office = Office(limit: 1)
    since = checkpoint()
    office.ann.send(Server.helpers.invite(address("bo")))
    office.ask(["Rent?"])
    expect mail_counts(since) == (1, 1)
    expect last_as_reply(mail_to("bo", since)).body.contains("who has asked")
  })
}
