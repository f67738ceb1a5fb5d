import test_tabs
import server/scenarios { TestClient }
import ./account
import ./home
import ./main { play }
import ./office { Office }
import ./people { invited }

// Returns a new member of staff who has chosen their team.
pub fn colleague(name: Str, team: TeamName) -> TestClient {
  (client, _) = invited(name, :staff)
  client.send(Server.teams.choose(team))
  client
}

test "new staff are asked for their team, and can change it later" with scenarios, test_tabs {
  play(() => {
    _ = colleague("sam", "Payments")
    (tia, _) = invited("tia", :staff)
    tab = tia.open_tab("/")
    expect tab.is_visible("Which team are you in?")
    tab.type("Your team", " payments ")
    tab.click("Save team")
    expect not tab.is_visible("Which team are you in?")
    expect tia.send(Server.teams.list()) == ["Payments"]

    tab.visit("/account")
    tab.type("Your team", "Appeals")
    tab.click("Save team")
    expect tia.send(Server.account.me()).team == "Appeals"
    expect tia.send(Server.teams.list()) == ["Appeals", "Payments"]
  })
}

test "a team's replies are still found after its last member has moved" with scenarios {
  play(() => {
    office = Office(limit: 1)
    office.ask(["Rent?"])
    office.sam.send(Server.teams.choose("Appeals"))
    office.ann.send(office.reply(1))
    uma = colleague("uma", "payments")
    expect uma.send(Server.home.get()) is :staff(inbox) and inbox.to_read.size == 1
  })
}
