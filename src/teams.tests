import random
import test_tabs { css }
import server/scenarios
import ../share/wording { Wording }
import ./account
import ./asking
import ./home
import ./main { play }
import ./office { Office }
import ./users { added, colleague }

test "new staff are asked for their team, and can change it later" with scenarios, test_tabs {
  play(() => {
    _ = colleague("sam", "Payments")
    (tia, _) = added("tia", :staff)
    tab = tia.open_tab("/")
    expect tab.is_visible("Which team are you in?")
    tab.type("Your team", " payments ")
    tab.click("Save team")
    expect not tab.is_visible("Which team are you in?")
    expect tia.send(Server.teams.list()) == ["Payments"]

    tab.visit("/account")
    tab.type("Your team", "Appeals")
    tab.click("Save team")
    expect tia.send(Server.account.me()).team == "Appeals"
    expect tia.send(Server.teams.list()) == ["Appeals", "Payments"]
  })
}

test "staff with no team can read a board, but not add to it" with scenarios, test_tabs {
  play(() => {
    office = Office(limit: 1)
    office.ask(["Rent?"])
    uma = added("uma", :staff).0.open_tab("/claimants/{office.line_id}")
    expect uma.texts(css("#open h3")) == ["Rent?"] and not uma.is_visible("We need question 1 too")
    uma.type("Question", "Doctor?")
    uma.click("Add to the line")
    expect uma.is_visible("First choose your team, in your account.")
    expect uma.value("Question") == "Doctor?" and office.numbers() == ([1], [])
  })
}

test "someone who moves leaves their questions and the replies with their old team"
    with scenarios, test_tabs {
  play(() => {
    office = Office(limit: 1)
    office.ask(["Rent?", "Doctor?"])
    office.ann.send(office.reply(1))
    office.sam.send(Server.teams.choose("Appeals"))
    tab = office.sam.open_tab("/")
    expect tab.texts(css("h1")) == ["Appeals"] and tab.count(css("#to-read .entry")) == 0
    tab.visit("/claimants/{office.line_id}")
    expect tab.texts(css(".entry .badge")) == ["Payments", "Payments"]
    expect tab.is_visible("We need question 2 too")
  })
}

test "a team's replies are still found after its last member has moved" with scenarios {
  play(() => {
    office = Office(limit: 1)
    office.ask(["Rent?"])
    office.sam.send(Server.teams.choose("Appeals"))
    office.ann.send(office.reply(1))
    uma = colleague("uma", "payments")
    expect uma.send(Server.home.get()) is :staff(inbox) and inbox.to_read.size == 1
  })
}

const spellings: List<TeamName> = ["Appeals", "appeals", "Debt", "DEBT", "Visits", "visits"]

test "however staff move about, each reply is in one listed team's inbox" (seed: u64)
    with scenarios {
  play(() => {
    var dice = random.new(seed), asked = List<Int>()
    office = Office(limit: 1)
    for step in 0..12 {
      staff = if dice.below(2) == 0 { office.sam } else { office.tia }
      if dice.below(2) == 0 {
        staff.send(Server.teams.choose(spellings[dice.below(spellings.size)]))
      } else {
        number = staff.send(Server.asking.ask(office.line_id, Wording { text: "{step}?" }))
        office.ann.send(office.reply(number))
        asked.push(number)
      }
    }

    var found = List<Int>()
    for team in office.sam.send(Server.teams.list()) {
      office.sam.send(Server.teams.choose(team.lower_ascii()))
      :staff(inbox) = office.sam.send(Server.home.get()) else panic("staff have an inbox")
      found.append(inbox.to_read.map(it => it.subject.number))
    }

    expect found.sorted() == asked
  })
}
