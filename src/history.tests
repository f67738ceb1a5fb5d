import test_tabs { css }
import server/scenarios { wait }
import ./main { play }
import ./office { Office }

with scenarios

test "the claimant and staff read back the same replies, latest first" with test_tabs {
  play(() => {
    office = Office(limit: 3)
    office.ask(["First?", "Second?", "Third?"])
    expect office.ann.open_tab("/answers").count(css(".entry")) == 0
    office.ann.send(office.reply(2, "Two"))
    wait(48h)
    office.ann.send(office.reply(1, "One"))

    replies: List<Text> = [
      "One",
      "Sent by Ann Lee on 3 Mar 2027",
      "Two",
      "Sent by Ann Lee on 1 Mar 2027",
    ]
    ann = office.ann.open_tab("/answers")
    expect ann.texts(css(".entry h2")) == ["First?", "Second?"]
    expect ann.texts(css(".reply p")) == replies
    tia = office.tia.open_tab("/claimants/{office.line_id}")
    expect tia.texts(css("#closed h3")) == ["First?", "Second?"]
    expect tia.texts(css(".reply p")) == replies
  })
}

test "a reply keeps the name that it was sent under, whatever the claim's name becomes" {
  play(() => {
    office = Office(limit: 1)
    office.ask(["First?", "Second?"])
    office.ann.send(office.reply(1))
    office.rename("Bo (helper)")
    expect office.signatures() == ["Ann Lee"]
    office.rename("Ann Li")
    office.ann.send(office.reply(2))
    expect office.signatures() == ["Ann Li", "Ann Lee"]
  })
}
