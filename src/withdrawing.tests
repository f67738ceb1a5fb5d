import tasks
import test_tabs { css }
import server/scenarios { wait }
import ./history
import ./main { play }
import ./office { Office }

with scenarios

test "another team withdraws an open repeat, which brings up the next" with test_tabs {
  play(() => {
    office = Office(limit: 2)
    office.ask(["Rent?", "What rent?", "Doctor?"])
    wait(24h)
    tab = office.tia.open_tab("/claimants/{office.line_id}")
    tab.click("Withdraw question 2")
    tab.type("Reason", "It repeats 1: Rent?")
    tab.click("Withdraw it")
    expect office.numbers() == ([1, 3], [])
    expect tab.texts(css(".withdrawal"))
      == ["Withdrawn by tia in Health on 2 Mar 2027, as a repeat of question 1."]
    expect office.ann.open_tab("/answers").texts(css(".withdrawal"))
      == ["The office withdrew this on 2 Mar 2027. No reply is needed."]
  })
}

test "a claimant never hears of a question that was withdrawn while it waited" {
  play(() => {
    office = Office(limit: 1)
    office.ask(["1?", "2?", "3?"])
    office.tia.send(office.withdrawal(2))
    expect office.numbers() == ([1], [3]) and office.board().closed.size == 1
    expect office.ann.send(Server.history.mine()).is_empty()
  })
}

test "a claimant isn't sent the number of the waiting question that made theirs a repeat" {
  play(() => {
    office = Office(limit: 1)
    office.ask(["Rent?", "Doctor?", "What rent?"])
    office.tia.send(office.withdrawal(1, repeat_of: 3))
    past = office.ann.send(Server.history.mine())
    expect past[0].ending is :withdrawn(withdrawal) and withdrawal.repeat_of is none
  })
}

test "a withdrawal and a reply can't both happen, and only staff withdraw" {
  play(() => {
    office = Office(limit: 2)
    office.ask(["1?", "2?"])
    (first, second) = (office.withdrawal(1), office.withdrawal(2))
    expect office.ann.send(first) fails e and e.kind is :forbidden
    office.ann.send(office.reply(1))
    expect office.sam.send(first) fails e and e.message.contains("just been answered")
    office.sam.send(second)
    expect office.ann.send(office.reply(2)) fails e
      and e.message.contains("no longer needs a reply")
  })
}

test "of two people who each withdraw one of a pair as the repeat, one is refused" {
  play(() => {
    office = Office(limit: 1)
    office.ask(["Rent?", "What rent?"])
    expect office.sam.send(office.withdrawal(1, repeat_of: each(1, 99))) fails e
      and e.message.contains("still needed")

    (by_sam, by_tia) = (office.withdrawal(1, repeat_of: 2), office.withdrawal(2, repeat_of: 1))
    simulate(only: [], () => {
      _ = tasks.map_index(2, i => {
        if i == 0 { office.sam.post_call(by_sam) } else { office.tia.post_call(by_tia) }
      })

      expect office.board().open.size == 1 and office.board().closed.size == 1
    })
  })
}
